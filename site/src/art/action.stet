// Everything that moves. It's drawn afresh for each frame, on a canvas in front of the scenery.
// The clock is in seconds, and drives only the motion that's there for show.
import ../aim { Aim }
import ../crossing { Crossing }
import ../flight { climb }
import ../forest { hand }
import ../monkeys { Species }
import ../neighbors { Neighbors }
import ../point { at }
import ../replay { Replay, eased }
import ../troop { Monkey, monkey_at, roomy_seats, troop_size, waiting }
import ./animals { draw_monkey }
import ./brush { Brush }
import ./color { palette_of }
import ./crew { draw_waiting_crew, draw_working_crew }
import ./ladder { draw_bridge, draw_weak_limb }
import ./rigging { draw_cord, draw_guide, draw_last_flight, draw_tug_mark, draw_weight }
import ./traffic { draw_traffic }
import ./weather { draw_debris, draw_weather }

// The neighbors drop onto the perch from this many meters above it, in this many seconds.
const drop_height = 1.5
const drop_seconds = 0.5

pub fn draw_aiming(brush: Brush, crossing: Crossing, aim: Aim, last_throw: Replay?, clock: F64) {
  draw_weather(brush, crossing, clock)
  draw_traffic(brush, palette_of(crossing.sky), open_for: none)
  draw_troop(brush, crossing.species, clock, waiting)
  draw_waiting_crew(brush)
  if last_throw is some(replay) { draw_last_flight(brush, replay.attempt) }
  draw_guide(brush, climb(crossing.forest, aim))
  draw_weight(brush, aim.weight, hand)
}

pub fn draw_throw(
  brush: Brush,
  crossing: Crossing,
  replay: Replay,
  neighbors: Neighbors?,
  seconds: F64,
  clock: F64,
) {
  is_over = replay.stage(seconds) == :over
  is_open = is_over and replay.attempt.is_crossed()
  draw_weather(brush, crossing, clock)
  draw_traffic(
    brush,
    palette_of(crossing.sky),
    if is_open { some(seconds - replay.ends_at) } else { none },
  )
  draw_working_crew(brush, replay, seconds)
  if is_over and not is_open { draw_last_flight(brush, replay.attempt) }
  draw_cord(brush, replay, seconds)
  if replay.span is some(span) and seconds > replay.stops_at {
    draw_bridge(brush, span, eased(seconds, replay.stops_at, replay.raised_at))
    if is_over { draw_weak_limb(brush, span.bridge, clock) }
    age = replay.bridge_age(seconds)
    if neighbors is some(called) { draw_neighbors(brush, called, age, clock) }
    seats = neighbors.map(called => called.first_troops_seats(age)) else roomy_seats
    draw_troop(brush, crossing.species, clock, member => monkey_at(span, member, age, seats: seats))
  } else if replay.old_bridge is some(lowered) and seconds < replay.hangs_at {
    if seconds < replay.lowered_at {
      draw_bridge(brush, lowered.span, 1.0 - eased(seconds, 0.0, replay.lowered_at))
    }

    draw_troop(
      brush,
      crossing.species,
      clock,
      member => monkey_at(lowered.span, member, lowered.age_at_tug + seconds),
    )
  } else {
    draw_troop(brush, crossing.species, clock, waiting)
  }

  if is_over and replay.attempt.can_be_tugged() {
    draw_tug_mark(brush, replay.attempt.bends[replay.attempt.bends.size - 1])
  }

  draw_debris(brush, replay, seconds)
  draw_weight(brush, replay.weight(seconds), replay.weight_place(seconds))
}

fn draw_neighbors(brush: Brush, neighbors: Neighbors, bridge_age: F64, clock: F64) {
  if neighbors.have_finished(bridge_age) { draw_weak_limb(brush, neighbors.span.bridge, clock) }
  arrived = eased(bridge_age, neighbors.called_at, neighbors.called_at + drop_seconds)
  brush.see_through(arrived, () => {
    // Their clock runs ahead, so that the two troops don't fidget in step.
    draw_troop(brush, neighbors.species, clock + 5.1, member => {
      monkey = neighbors.monkey(member, bridge_age)
      Monkey { ..monkey, place: monkey.place + at(0.0, drop_height * (1.0 - arrived)) }
    })
  })
}

fn draw_troop(brush: Brush, species: Species, clock: F64, find: fn(Int) -> Monkey) {
  for member in reverse 0..troop_size {
    draw_monkey(brush, species, find(member), clock + 1.7 * F64(member), has_baby: member == 1)
  }
}
