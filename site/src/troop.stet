// Where each monkey is, and what it's doing, so many seconds after a bridge has been raised.
import ./path { length_of, point_along }
import ./point { Point }
import ./span { Span, home_perch }

pub const troop_size = 3

// These are in meters and seconds. The monkeys sit close together, but run well apart.
const running_speed = 7.0
const sitting_gap = 1.55
const starting_gap = 0.6
const looking_seconds = 1.0

// A running monkey has a heading, and a distance that sets where its legs are.
pub type Pose = sitting | running(heading: F64, distance: F64) | alarmed | puzzled | feasting

pub data Monkey { place: Point, pose: Pose }

// How far from the tip of the perch each one sits. The leader, who is 0, is nearest the trunk.
fn seat_of(member: Int) -> F64 { 1.2 + sitting_gap * F64(troop_size - 1 - member) }

pub fn waiting(member: Int) -> Monkey {
  Monkey { place: point_along(home_perch(), seat_of(member)), pose: :sitting }
}

// How long it takes until it's plain what they think of the bridge.
pub fn seconds_to_decide(span: Span) -> F64 {
  climb = (length_of(span.trail) - seat_of(0)) / running_speed
  if span.bridge.verdict == :crossed { climb - 1.0 } else { climb + 0.3 }
}

pub fn monkey_at(span: Span, member: Int, seconds: F64) -> Monkey {
  if seconds <= 0.0 { return waiting(member) }
  match span.bridge.verdict {
    :crossed => crossing(span.trail, member, seconds - starting_gap * F64(member))
    :refused(_) if member == 0 => inspecting(span.trail, seconds, :alarmed)
    :leads_nowhere if member == 0 => inspecting(span.trail, seconds, :puzzled)
    else => waiting(member)
  }
}

fn crossing(trail: [Point], member: Int, seconds: F64) -> Monkey {
  if seconds <= 0.0 { return waiting(member) }
  distance = seat_of(member) + running_speed * seconds
  new_seat = length_of(trail) - 1.2 - sitting_gap * F64(member)
  if distance < new_seat { return running(trail, distance, 1.0) }
  Monkey { place: point_along(trail, new_seat), pose: :feasting }
}

// The leader goes to the end of the trail, doesn't like what it sees, and comes back.
fn inspecting(trail: [Point], seconds: F64, take opinion: Pose) -> Monkey {
  length = length_of(trail)
  out = seat_of(0) + running_speed * seconds
  back = 2.0 * length + running_speed * looking_seconds - out
  if out < length { return running(trail, out, 1.0) }
  if back >= length {
    return Monkey { place: point_along(trail, length), pose: opinion }
  }

  if back > seat_of(0) { return running(trail, back, -1.0) }
  Monkey { ..waiting(0), pose: opinion }
}

fn running(trail: [Point], distance: F64, direction: F64) -> Monkey {
  ahead = point_along(trail, distance + 0.5 * direction)
  behind = point_along(trail, distance - 0.5 * direction)
  Monkey {
    place: point_along(trail, distance),
    pose: :running((ahead - behind).heading(), distance),
  }
}
