// The proofs that running monkeys keep more than a limb's length apart, so that a limb need only
// hold one. There are two promises, and each comes down to a sum about distance_run:
//
// - Within a troop, run_well_apart rests on lead_is_kept. One that follows starts at least
//   starting_gap later and sitting_gap further back. That's 7 × 1.25 + 1.55, or 10.3 m.
// - Between troops, keep_behind_first_troop rests on followers_keep_apart, and that on way_is_made.
//   The neighbors' leader starts at least starting_gap and extra_gap after the last of the first
//   troop, but two seats further forward. That's 7 × (1.25 + 0.7) - 2 × 1.55, or 10.55 m.
//
// The 7 is running_speed. What's over 10 m has to cover the rounding of times, which grows with
// them. So the proofs are for a bridge of up to a million seconds' age, which is over eleven days,
// and for gaps of up to the 1000 seconds that seconds_apart claims.
part of troop

import ./neighbors { Neighbors, inner_seats }

// No monkey runs further than this on one limb, from the root of its bough until it's clear.
const longest_limb = 10.0

// Two that are running at once are more than a limb's length apart.
pub proof fn run_well_apart(span: Span, ahead: Int, behind: Int, bridge_age: F64, seats: Seats) {
  require 0 <= ahead < behind < troop_size and bridge_age <= 1e6
  claim if monkey_at(span, ahead, bridge_age, seats: seats).pose is :running(_, further)
      and monkey_at(span, behind, bridge_age, seats: seats).pose is :running(_, nearer) {
    further - nearer > longest_limb
  }

  if span.bridge.verdict == :crossed and bridge_age > 0.0 {
    gap = seconds_apart(span)
    lead_is_kept(ahead, behind, gap, bridge_age)
  }
}

proof fn lead_is_kept(ahead: Int, behind: Int, gap: F64, bridge_age: F64) {
  require 0 <= ahead < behind < troop_size
    and 0.0 < bridge_age <= 1e6
    and starting_gap <= gap <= 1000.0
  claim distance_run(ahead, bridge_age - gap * F64(ahead))
      - distance_run(behind, bridge_age - gap * F64(behind))
    > longest_limb
}

// However soon they're called, a neighbor runs more than a limb's length behind any of the first
// troop that's still running.
pub proof fn keep_behind_first_troop(
  neighbors: Neighbors,
  won: Span,
  ahead: Int,
  behind: Int,
  bridge_age: F64,
) {
  require won.bridge.verdict == :crossed and neighbors.span.bridge.verdict == :crossed
  require neighbors.sets_off_at >= seconds_to_make_way(won)
  require 0 <= ahead < troop_size and 0 <= behind < troop_size and bridge_age <= 1e6
  claim if monkey_at(won, ahead, bridge_age, seats: neighbors.first_troops_seats(bridge_age)).pose
        is :running(_, further)
      and neighbors.monkey(behind, bridge_age).pose is :running(_, nearer) {
    further - nearer > longest_limb
  }

  followers_keep_apart(
    won,
    neighbors.span,
    ahead,
    behind,
    bridge_age,
    neighbors.sets_off_at,
    neighbors.first_troops_seats(bridge_age),
    inner_seats,
  )
}

// So it is for any troop that sets off once the first has made way, wherever the two will sit.
pub proof fn followers_keep_apart(
  span: Span,
  followers_span: Span,
  ahead: Int,
  behind: Int,
  bridge_age: F64,
  start: F64,
  seats: Seats,
  followers_seats: Seats,
) {
  require span.bridge.verdict == :crossed and followers_span.bridge.verdict == :crossed
  require start >= seconds_to_make_way(span)
  require 0 <= ahead < troop_size and 0 <= behind < troop_size and bridge_age <= 1e6
  claim if monkey_at(span, ahead, bridge_age, seats: seats).pose is :running(_, further)
      and monkey_at(followers_span, behind, bridge_age - start, seats: followers_seats).pose
        is :running(_, nearer) {
    further - nearer > longest_limb
  }

  if bridge_age - start > 0.0 {
    way_is_made(
      ahead,
      behind,
      seconds_apart(span),
      seconds_apart(followers_span),
      bridge_age,
      start,
    )
  }
}

proof fn way_is_made(
  ahead: Int,
  behind: Int,
  gap: F64,
  followers_gap: F64,
  bridge_age: F64,
  start: F64,
) {
  require 0 <= ahead < troop_size
    and 0 <= behind < troop_size
    and starting_gap <= gap <= 1000.0
    and starting_gap <= followers_gap <= 1000.0
    and start >= gap * F64(troop_size) + extra_gap
    and bridge_age - start > 0.0
    and bridge_age <= 1e6
  claim distance_run(ahead, bridge_age - gap * F64(ahead))
      - distance_run(behind, bridge_age - start - followers_gap * F64(behind))
    > longest_limb

  prove 0.0 <= gap * F64(ahead) <= gap * 2.0
  prove followers_gap * F64(behind) >= 0.0
  prove bridge_age - start - followers_gap * F64(behind) <= bridge_age - start

  // The one ahead has had both gaps as a head start, less a hundredth of a second for rounding.
  prove (bridge_age - gap * F64(ahead)) - (bridge_age - start) > starting_gap + extra_gap - 0.01
}
