// Where each monkey is, and what it's doing, when a bridge has been up for `bridge_age` seconds.
import ./path { length_of, point_along }
import ./point { Point }
import ./span { Span, home_perch }

part spacing

pub const troop_size = 3

// These are in meters and seconds. The monkeys sit close together, but run well apart.
// spacing.stet proves that they do, and says how that depends on these figures.
const running_speed = 7.0
const sitting_gap = 1.55
const starting_gap = 1.25

// The leader of a second troop sits further forward than the last of the first did, so it waits
// this much longer.
const extra_gap = 0.7

// A troop sits this many meters in from the thin tip of its bough.
const tip_room = 1.2

// A leader that doesn't trust a bridge looks at it for this long. The outcome is told a little way
// into that, so that its opinion is seen first.
const looking_seconds = 1.0
const reacting_seconds = 0.3

// A win isn't kept waiting while the last monkey climbs down. It's told this many seconds sooner,
// which at any crossing is once that one is past the middle of the road.
const climbing_down_seconds = 2.2

// A wait for the one before to get across is in whole seconds. The shortest is the first that's
// over starting_gap. No footpath is near the 7 km of the longest, but the proofs need some bound.
const shortest_wait = 2
const longest_wait = 1000

// A running monkey has a heading, and a distance that sets where its legs are.
pub type Pose = sitting | running(heading: F64, distance: F64) | alarmed | puzzled | feasting

pub data Monkey { place: Point, pose: Pose }

// Where a troop sits at the figs: how far its leader is from the tip of the bough, and how far each
// of the others is from the one before.
pub data Seats { first: F64, gap: F64 }

pub const roomy_seats = Seats { first: tip_room, gap: sitting_gap }

// How far from the tip of the perch each one sits. The leader, who is 0, is nearest the trunk.
fn seat_of(member: Int) -> F64 { tip_room + sitting_gap * F64(troop_size - 1 - member) }

pub fn waiting(member: Int) -> Monkey {
  Monkey { place: point_along(home_perch(), seat_of(member)), pose: :sitting }
}

// How long it takes until it's plain what they think of the bridge.
pub fn seconds_to_decide(span: Span) -> F64 {
  climb = (length_of(span.footpath) - seat_of(0)) / running_speed
  if span.bridge.verdict != :crossed { return climb + reacting_seconds }
  climb + seconds_apart(span) * F64(troop_size - 1) - climbing_down_seconds
}

// If a bridge comes back to a limb, two could meet there however far apart they ran. So each then
// waits until the one before is across.
fn seconds_apart(span: Span) -> F64 {
  claim starting_gap <= result <= 1000.0

  bends = span.bridge.bends
  comes_back = bends.any(bend => bends.count(other => other.limb == bend.limb) > 1)
  if not comes_back { return starting_gap }
  whole_run = length_of(span.footpath) / running_speed
  F64(whole_run.ceil().to_int_clamped(shortest_wait, longest_wait))
}

// By then, another troop may follow as closely as these follow each other.
pub fn seconds_to_make_way(span: Span) -> F64 { seconds_apart(span) * F64(troop_size) + extra_gap }

pub fn monkey_at(span: Span, member: Int, bridge_age: F64, seats: Seats = roomy_seats) -> Monkey {
  // A monkey that runs is on the footpath, as far along it as its pose says.
  claim if result.pose is :running(_, distance) {
    identical(result.place, point_along(span.footpath, distance))
  }

  // On a bridge that they trust, one that isn't running is in its seat at one end or the other.
  claim if span.bridge.verdict == :crossed and result.pose is not :running(_, _) {
    identical(result, waiting(member)) or identical(result, feasting(span.footpath, member, seats))
  }

  // If they don't trust it, only the leader stirs, and none gets to the figs.
  claim if span.bridge.verdict != :crossed {
    result.pose is not :feasting and (member == 0 or identical(result, waiting(member)))
  }

  if bridge_age <= 0.0 { return waiting(member) }
  match span.bridge.verdict {
    :crossed =>
      running_across(span.footpath, member, bridge_age - seconds_apart(span) * F64(member), seats)
    :refused(_) if member == 0 => inspecting(span.footpath, bridge_age, :alarmed)
    :leads_nowhere if member == 0 => inspecting(span.footpath, bridge_age, :puzzled)
    else => waiting(member)
  }
}

fn running_across(footpath: [Point], member: Int, time_away: F64, seats: Seats) -> Monkey {
  if time_away <= 0.0 { return waiting(member) }
  distance = distance_run(member, time_away)
  if distance < new_seat_of(footpath, member, seats) { return running(footpath, distance, 1.0) }
  feasting(footpath, member, seats)
}

// How far along the footpath one is, once it has been away from its seat for so many seconds.
fn distance_run(member: Int, time_away: F64) -> F64 { seat_of(member) + running_speed * time_away }

fn new_seat_of(footpath: [Point], member: Int, seats: Seats) -> F64 {
  length_of(footpath) - seats.first - seats.gap * F64(member)
}

fn feasting(footpath: [Point], member: Int, seats: Seats) -> Monkey {
  Monkey { place: point_along(footpath, new_seat_of(footpath, member, seats)), pose: :feasting }
}

// The leader goes to the end of the footpath, doesn't like what it sees, and comes back.
fn inspecting(footpath: [Point], time_away: F64, take opinion: Pose) -> Monkey {
  length = length_of(footpath)
  out = distance_run(0, time_away)
  back = 2.0 * length + running_speed * looking_seconds - out
  if out < length { return running(footpath, out, 1.0) }
  if back >= length {
    return Monkey { place: point_along(footpath, length), pose: opinion }
  }

  if back > seat_of(0) { return running(footpath, back, -1.0) }
  Monkey { ..waiting(0), pose: opinion }
}

fn running(footpath: [Point], distance: F64, direction: F64) -> Monkey {
  ahead = point_along(footpath, distance + 0.5 * direction)
  behind = point_along(footpath, distance - 0.5 * direction)
  Monkey {
    place: point_along(footpath, distance),
    pose: :running((ahead - behind).heading(), distance),
  }
}
