// Everything that moves. It's drawn afresh for each frame, on a canvas in front of the scenery.
// The clock is in seconds, and drives only the motion that's there for show.
import ../aim { Aim }
import ../crossing { Crossing }
import ../flight { climb }
import ../forest { hand }
import ../monkeys { Species }
import ../replay { Replay }
import ../tableau { Newcomers, Tableau }
import ../troop { Monkey, troop_size, waiting }
import ./animals { draw_monkey }
import ./brush { Brush }
import ./color { palette_of }
import ./crew { draw_waiting_crew, draw_working_crew }
import ./ladder { draw_bridge, draw_weak_limb }
import ./rigging { draw_cord, draw_guide, draw_last_flight, draw_tug_mark, draw_weight }
import ./traffic { draw_traffic }
import ./weather { draw_debris, draw_weather }

pub fn draw_aiming(brush: Brush, crossing: Crossing, aim: Aim, last_throw: Replay?, clock: F64) {
  draw_weather(brush, crossing, clock)
  draw_traffic(brush, palette_of(crossing.sky), open_for: none)
  draw_troop(brush, crossing.species, List.filled_by(troop_size, waiting), clock)
  draw_waiting_crew(brush)
  if last_throw is some(replay) { draw_last_flight(brush, replay.attempt) }
  draw_guide(brush, climb(crossing.forest, aim))
  draw_weight(brush, aim.weight, hand)
}

pub fn draw_throw(brush: Brush, crossing: Crossing, tableau: Tableau, clock: F64) {
  (replay, seconds) = (tableau.replay, tableau.seconds)
  draw_weather(brush, crossing, clock)
  draw_traffic(brush, palette_of(crossing.sky), tableau.road_open_for)
  draw_working_crew(brush, replay, seconds)
  if tableau.shows_last_flight { draw_last_flight(brush, replay.attempt) }
  draw_cord(brush, replay, seconds)
  if tableau.ladder is some(ladder) { draw_bridge(brush, ladder.span, ladder.hauled) }
  if tableau.refused_limb is some(limb) { draw_weak_limb(brush, limb, clock) }
  if tableau.neighbors is some(neighbors) { draw_neighbors(brush, neighbors, clock) }
  draw_troop(brush, crossing.species, tableau.troop, clock)
  if tableau.bend_to_tug is some(bend) { draw_tug_mark(brush, bend) }
  draw_debris(brush, replay, seconds)
  draw_weight(brush, replay.weight(seconds), replay.weight_place(seconds))
}

fn draw_neighbors(brush: Brush, neighbors: Newcomers, clock: F64) {
  brush.see_through(neighbors.arrived, () => {
    // Their clock runs ahead, so that the two troops don't fidget in step.
    draw_troop(brush, neighbors.species, neighbors.monkeys, clock + 5.1)
  })
}

fn draw_troop(brush: Brush, species: Species, monkeys: [Monkey], clock: F64) {
  for member, monkey in reverse monkeys {
    draw_monkey(brush, species, monkey, clock + 1.7 * F64(member), has_baby: member == 1)
  }
}
