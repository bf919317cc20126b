// Where each monkey is, and what it's doing, when a bridge has been up for `bridge_age` seconds.
import ./path { length_of, point_along }
import ./point { Point }
import ./span { Span, home_perch }

pub const troop_size = 3

// These are in meters and seconds. The monkeys sit close together, but run well apart.
const running_speed = 7.0
const sitting_gap = 1.55
const starting_gap = 1.25
const looking_seconds = 1.0

// The leader of a second troop sits further forward than the last of the first did, so it waits
// this much longer.
const extra_gap = 0.7

// No monkey runs further than this on one limb, from the root of its bough until it's clear.
pub const longest_limb = 10.0

// A running monkey has a heading, and a distance that sets where its legs are.
pub type Pose = sitting | running(heading: F64, distance: F64) | alarmed | puzzled | feasting

pub data Monkey { place: Point, pose: Pose }

// Where a troop sits at the figs: how far its leader is from the tip of the bough, and how far each
// of the others is from the one before.
pub data Seats { first: F64, gap: F64 }

pub const roomy_seats = Seats { first: 1.2, gap: sitting_gap }

// How far from the tip of the perch each one sits. The leader, who is 0, is nearest the trunk.
fn seat_of(member: Int) -> F64 { 1.2 + sitting_gap * F64(troop_size - 1 - member) }

pub fn waiting(member: Int) -> Monkey {
  Monkey { place: point_along(home_perch(), seat_of(member)), pose: :sitting }
}

// How long it takes until it's plain what they think of the bridge.
pub fn seconds_to_decide(span: Span) -> F64 {
  climb = (length_of(span.footpath) - seat_of(0)) / running_speed
  if span.bridge.verdict != :crossed { return climb + 0.3 }

  // By then, the last of them is past the middle of the road.
  climb + seconds_apart(span) * F64(troop_size - 1) - 2.2
}

// If a bridge comes back to a limb, two could meet there however far apart they ran. So each then
// waits until the one before is across.
fn seconds_apart(span: Span) -> F64 {
  claim starting_gap <= result <= 1000.0

  bends = span.bridge.bends
  comes_back = bends.any(bend => bends.count(other => other.limb == bend.limb) > 1)
  if not comes_back { return starting_gap }
  F64((length_of(span.footpath) / running_speed).ceil().to_int_clamped(2, 1000))
}

// By then, another troop may follow as closely as these follow each other.
pub fn seconds_to_make_way(span: Span) -> F64 { seconds_apart(span) * F64(troop_size) + extra_gap }

pub fn monkey_at(span: Span, member: Int, bridge_age: F64, seats: Seats = roomy_seats) -> Monkey {
  // A monkey that runs is on the footpath, as far along it as its pose says.
  claim if result.pose is :running(_, distance) {
    identical(result.place, point_along(span.footpath, distance))
  }

  // On a bridge that they trust, one that isn't running is in its seat at one end or the other.
  claim if span.bridge.verdict == :crossed and result.pose is not :running(_, _) {
    identical(result, waiting(member)) or identical(result, feasting(span.footpath, member, seats))
  }

  // If they don't trust it, only the leader stirs, and none gets to the figs.
  claim if span.bridge.verdict != :crossed {
    result.pose is not :feasting and (member == 0 or identical(result, waiting(member)))
  }

  if bridge_age <= 0.0 { return waiting(member) }
  match span.bridge.verdict {
    :crossed =>
      running_across(span.footpath, member, bridge_age - seconds_apart(span) * F64(member), seats)
    :refused(_) if member == 0 => inspecting(span.footpath, bridge_age, :alarmed)
    :leads_nowhere if member == 0 => inspecting(span.footpath, bridge_age, :puzzled)
    else => waiting(member)
  }
}

fn running_across(footpath: [Point], member: Int, time_away: F64, seats: Seats) -> Monkey {
  if time_away <= 0.0 { return waiting(member) }
  distance = distance_run(member, time_away)
  if distance < new_seat_of(footpath, member, seats) { return running(footpath, distance, 1.0) }
  feasting(footpath, member, seats)
}

// How far along the footpath one is, once it has been away from its seat for so many seconds.
fn distance_run(member: Int, time_away: F64) -> F64 { seat_of(member) + running_speed * time_away }

fn new_seat_of(footpath: [Point], member: Int, seats: Seats) -> F64 {
  length_of(footpath) - seats.first - seats.gap * F64(member)
}

fn feasting(footpath: [Point], member: Int, seats: Seats) -> Monkey {
  Monkey { place: point_along(footpath, new_seat_of(footpath, member, seats)), pose: :feasting }
}

// The leader goes to the end of the footpath, doesn't like what it sees, and comes back.
fn inspecting(footpath: [Point], time_away: F64, take opinion: Pose) -> Monkey {
  length = length_of(footpath)
  out = distance_run(0, time_away)
  back = 2.0 * length + running_speed * looking_seconds - out
  if out < length { return running(footpath, out, 1.0) }
  if back >= length {
    return Monkey { place: point_along(footpath, length), pose: opinion }
  }

  if back > seat_of(0) { return running(footpath, back, -1.0) }
  Monkey { ..waiting(0), pose: opinion }
}

fn running(footpath: [Point], distance: F64, direction: F64) -> Monkey {
  ahead = point_along(footpath, distance + 0.5 * direction)
  behind = point_along(footpath, distance - 0.5 * direction)
  Monkey {
    place: point_along(footpath, distance),
    pose: :running((ahead - behind).heading(), distance),
  }
}

// Two that are running at once are more than a limb's length apart, so it need only hold one. A
// million seconds is over eleven days.
pub proof fn run_well_apart(span: Span, ahead: Int, behind: Int, bridge_age: F64, seats: Seats) {
  require 0 <= ahead < behind < troop_size and bridge_age <= 1e6
  claim if monkey_at(span, ahead, bridge_age, seats: seats).pose is :running(_, further)
      and monkey_at(span, behind, bridge_age, seats: seats).pose is :running(_, nearer) {
    further - nearer > longest_limb
  }

  if span.bridge.verdict == :crossed and bridge_age > 0.0 {
    gap = seconds_apart(span)
    lead_is_kept(ahead, behind, gap, bridge_age)
  }
}

proof fn lead_is_kept(ahead: Int, behind: Int, gap: F64, bridge_age: F64) {
  require 0 <= ahead < behind < troop_size
    and 0.0 < bridge_age <= 1e6
    and starting_gap <= gap <= 1000.0
  claim distance_run(ahead, bridge_age - gap * F64(ahead))
      - distance_run(behind, bridge_age - gap * F64(behind))
    > longest_limb
}

// So it is between a troop and another that sets off once the first has made way.
pub proof fn followers_keep_apart(
  span: Span,
  followers_span: Span,
  ahead: Int,
  behind: Int,
  bridge_age: F64,
  start: F64,
  seats: Seats,
  followers_seats: Seats,
) {
  require span.bridge.verdict == :crossed and followers_span.bridge.verdict == :crossed
  require start >= seconds_to_make_way(span)
  require 0 <= ahead < troop_size and 0 <= behind < troop_size and bridge_age <= 1e6
  claim if monkey_at(span, ahead, bridge_age, seats: seats).pose is :running(_, further)
      and monkey_at(followers_span, behind, bridge_age - start, seats: followers_seats).pose
        is :running(_, nearer) {
    further - nearer > longest_limb
  }

  if bridge_age - start > 0.0 {
    way_is_made(
      ahead,
      behind,
      seconds_apart(span),
      seconds_apart(followers_span),
      bridge_age,
      start,
    )
  }
}

proof fn way_is_made(
  ahead: Int,
  behind: Int,
  gap: F64,
  followers_gap: F64,
  bridge_age: F64,
  start: F64,
) {
  require 0 <= ahead < troop_size
    and 0 <= behind < troop_size
    and starting_gap <= gap <= 1000.0
    and starting_gap <= followers_gap <= 1000.0
    and start >= gap * F64(troop_size) + extra_gap
    and bridge_age - start > 0.0
    and bridge_age <= 1e6
  claim distance_run(ahead, bridge_age - gap * F64(ahead))
      - distance_run(behind, bridge_age - start - followers_gap * F64(behind))
    > longest_limb

  prove 0.0 <= gap * F64(ahead) <= gap * 2.0
  prove followers_gap * F64(behind) >= 0.0
  prove bridge_age - start - followers_gap * F64(behind) <= bridge_age - start
  prove (bridge_age - gap * F64(ahead)) - (bridge_age - start) > 1.94
}
