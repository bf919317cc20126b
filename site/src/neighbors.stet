// A second troop, which is called to a bridge that has been won. Each moment here is in seconds
// since that bridge was raised.
import ./attempt { Bridge }
import ./monkeys { Species, try_bridge }
import ./replay { eased }
import ./span { Span }
import ./troop {
  Monkey, Seats, monkey_at, roomy_seats, seconds_to_decide, seconds_to_make_way, troop_size,
}

// They sit on the perch for this long before they set off, while the first troop makes room.
const settling_seconds = 1.5

// Six just fit on the fig bough, with the first troop out toward its tip.
const outer_seats = Seats { first: 0.15, gap: 1.07 }

const inner_seats = Seats {
  ..outer_seats,
  first: outer_seats.first + outer_seats.gap * F64(troop_size),
}

pub type Neighbors {
  pub readonly species: Species,
  // The bridge that was won, with their own verdict on it, and the trail that follows from that.
  pub readonly span: Span,
  pub readonly called_at: F64,
  sets_off_at: F64,
}

pub fn Neighbors.new(species: Species, won: Span, called_at: F64) -> Neighbors {
  bends = won.bridge.bends
  span = Span(Bridge { bends, verdict: try_bridge(species, bends) })
  sets_off_at = max(called_at + settling_seconds, seconds_to_make_way(span))
  Neighbors { species, span, called_at, sets_off_at }
}

pub fn Neighbors.monkey(self, member: Int, seconds: F64) -> Monkey {
  monkey_at(@span, member, seconds - @sets_off_at, seats: inner_seats)
}

// Whether they're all over, or else it's plain that they won't go.
pub fn Neighbors.have_finished(self, seconds: F64) -> Bool {
  if @span.bridge.verdict != :crossed { return seconds - @sets_off_at >= seconds_to_decide(@span) }
  for member in 0..troop_size {
    if @monkey(member, seconds).pose != :feasting { return false }
  }

  true
}

// The first troop makes room whatever the neighbors will decide, and so gives nothing away.
pub fn Neighbors.first_troops_seats(self, seconds: F64) -> Seats {
  moved = eased(seconds, @called_at, @called_at + settling_seconds)
  Seats {
    first: roomy_seats.first + (outer_seats.first - roomy_seats.first) * moved,
    gap: roomy_seats.gap + (outer_seats.gap - roomy_seats.gap) * moved,
  }
}
