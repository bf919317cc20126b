// What there is to see at one moment of a replay: which bridge is up, which limbs are marked, and
// where each monkey is. The painter only draws this.
import ./attempt { Bridge }
import ./limb { Bend, Limb }
import ./monkeys { Species }
import ./neighbors { Neighbors }
import ./point { at }
import ./replay { Replay, eased }
import ./span { Span }
import ./troop { Monkey, monkey_at, roomy_seats, troop_size, waiting }

// The neighbors drop onto the perch from this many meters above it, in this many seconds.
const drop_height = 1.5
const drop_seconds = 0.5

// `hauled` goes from 0 to 1 as the bridge goes up, and back as it's lowered.
pub data Ladder { span: read Span, hauled: F64 }

// `arrived` goes from 0 to 1 as they drop in.
pub data Newcomers { species: Species, monkeys: List<Monkey>, arrived: F64 }

pub data Tableau {
  replay: read Replay,
  seconds: F64,
  ladder: Ladder?,
  troop: List<Monkey>,
  neighbors: Newcomers?,
  // The limb that either troop has objected to.
  refused_limb: Limb?,
  // The bend that a tug would undo.
  bend_to_tug: Bend?,
  // A win opens the road, and a miss leaves the throw's flight in the air.
  road_open_for: F64?,
  shows_last_flight: Bool,
}

pub fn Tableau.new(replay: Replay, neighbors: Neighbors?, seconds: F64) -> Tableau {
  (attempt, bridge_age) = (replay.attempt, replay.bridge_age(seconds))
  is_over = replay.stage(seconds) == :over
  is_won = is_over and attempt.is_crossed()
  Tableau {
    replay,
    seconds,
    ladder: ladder_at(replay, seconds),
    troop: List.filled_by(troop_size, member => troop_member(replay, neighbors, member, seconds)),
    neighbors: if neighbors is some(called) { newcomers(called, bridge_age) } else { none },
    refused_limb: if is_over { refused_limb(replay, neighbors, bridge_age) } else { none },
    bend_to_tug: if is_over and attempt.can_be_tugged() { attempt.bends.last() } else { none },
    road_open_for: if is_won { seconds - replay.ends_at } else { none },
    shows_last_flight: is_over and not is_won,
  }
}

fn ladder_at(replay: Replay, seconds: F64) -> Ladder? {
  if replay.span is some(span) and seconds > replay.stops_at {
    return Ladder { span, hauled: eased(seconds, replay.stops_at, replay.raised_at) }
  }

  if replay.old_bridge is some(lowered) and seconds < replay.lowered_at {
    return Ladder { span: lowered.span, hauled: 1.0 - eased(seconds, 0.0, replay.lowered_at) }
  }

  none
}

fn troop_member(replay: Replay, neighbors: Neighbors?, member: Int, seconds: F64) -> Monkey {
  if replay.span is some(span) and seconds > replay.stops_at {
    bridge_age = replay.bridge_age(seconds)
    seats = neighbors.map(called => called.first_troops_seats(bridge_age)) else roomy_seats
    return monkey_at(span, member, bridge_age, seats: seats)
  }

  // A leader that went to look at the old bridge finds its own way home.
  if replay.old_bridge is some(lowered) and seconds < replay.hangs_at {
    return monkey_at(lowered.span, member, lowered.age_at_tug + seconds)
  }

  waiting(member)
}

fn newcomers(neighbors: Neighbors, bridge_age: F64) -> Newcomers {
  arrived = eased(bridge_age, neighbors.called_at, neighbors.called_at + drop_seconds)
  monkeys = List.filled_by(troop_size, member => {
    monkey = neighbors.monkey(member, bridge_age)
    Monkey { ..monkey, place: monkey.place + at(0.0, drop_height * (1.0 - arrived)) }
  })

  Newcomers { species: neighbors.species, monkeys, arrived }
}

// Neighbors come only to a bridge that the first troop has accepted.
fn refused_limb(replay: Replay, neighbors: Neighbors?, bridge_age: F64) -> Limb? {
  if neighbors is some(called) and called.have_finished(bridge_age) {
    return weak_limb_of(called.span.bridge)
  }

  weak_limb_of(try replay.attempt.bridge)
}

fn weak_limb_of(bridge: Bridge) -> Limb? {
  :refused(position) = bridge.verdict else return none
  bridge.bends[position].limb
}
