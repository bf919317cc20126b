// Everything that moves. It's drawn afresh for each frame, on a canvas in front of the scenery.
import ../aim { Aim }
import ../crossing { Crossing }
import ../flight { climb }
import ../forest { hand }
import ../monkeys { Species }
import ../replay { Replay, eased }
import ../span { Span }
import ../troop { monkey_at, troop_size, waiting }
import ./animals { draw_monkey }
import ./ladder { draw_bridge, draw_weak_limb }
import ./brush { Brush }
import ./rigging { draw_cord, draw_guide, draw_last_flight, draw_weight }

pub fn draw_aiming(brush: Brush, crossing: Crossing, aim: Aim) {
  draw_guide(brush, climb(crossing.forest, aim))
  draw_weight(brush, aim.weight, hand)
}

pub fn draw_throw(brush: Brush, replay: Replay, seconds: F64) {
  if seconds >= replay.ends_at and not replay.attempt.is_crossed() {
    draw_last_flight(brush, replay)
  }

  draw_cord(brush, replay, seconds)
  if replay.span is some(span) and seconds > replay.stops_at {
    draw_bridge(brush, span, eased(seconds, replay.stops_at, replay.raised_at))
    if seconds >= replay.ends_at { draw_weak_limb(brush, span.bridge, seconds) }
  }

  draw_weight(brush, replay.attempt.aim.weight, replay.weight_place(seconds))
}

// The monkeys wait on their perch until there's a bridge to try.
pub fn draw_troop(brush: Brush, species: Species, span: Span?, seconds: F64, clock: F64) {
  for member in reverse 0..troop_size {
    monkey = if span is some(raised) { monkey_at(raised, member, seconds) } else { waiting(member) }
    draw_monkey(brush, species, monkey, clock + 1.7 * F64(member), has_baby: member == 1)
  }
}
