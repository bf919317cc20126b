// A second troop, which is called to a bridge that has been won. Each moment here is an age of
// that bridge, in seconds.
import ./attempt { Bridge }
import ./monkeys { Species, spans_road, try_bridge }
import ./replay { eased }
import ./span { Span }
import ./troop {
  Monkey, Seats, monkey_at, roomy_seats, seconds_to_decide, seconds_to_make_way, troop_size,
  waiting,
}

// They sit on the perch for this long before they set off, while the first troop makes room.
const settling_seconds = 1.5

// Six just fit on the fig bough, with the first troop out toward its tip.
const outer_seats = Seats { first: 0.15, gap: 1.07 }

pub const inner_seats = Seats {
  ..outer_seats,
  first: outer_seats.first + outer_seats.gap * F64(troop_size),
}

pub type Neighbors {
  pub readonly species: Species,
  // The bridge that was won, with their own verdict on it, and the footpath that follows from that.
  pub readonly span: Span,
  pub readonly called_at: F64,
  pub readonly sets_off_at: F64,
}
  // They go by their own weight, and cross exactly when every limb will hold one of them.
  claim (@span.bridge.verdict == :crossed)
    == every bend in @span.bridge.bends { bend.limb.holds >= @species.kilograms }

  // Otherwise they refuse, and the limb that they name is one that's too weak.
  claim if @span.bridge.verdict != :crossed {
    @span.bridge.verdict is :refused(position)
      and 0 <= position < @span.bridge.bends.size
      and @span.bridge.bends[position].limb.holds < @species.kilograms
  }

pub fn Neighbors.new(species: Species, won: Span, called_at: F64) -> Neighbors {
  require won.bridge.verdict == :crossed and spans_road(won.bridge.bends) and called_at >= 0.0
  claim result.species == species and identical(result.span.bridge.bends, won.bridge.bends)
  claim result.sets_off_at >= seconds_to_make_way(won)

  bends = won.bridge.bends
  span = Span(Bridge { bends, verdict: try_bridge(species, bends) })
  sets_off_at = max(called_at + settling_seconds, seconds_to_make_way(won))
  Neighbors { species, span, called_at, sets_off_at }
}

pub fn Neighbors.monkey(self, member: Int, bridge_age: F64) -> Monkey {
  // If any limb is too weak for them, none gets to the figs, and only the leader stirs.
  claim if any bend in @span.bridge.bends { bend.limb.holds < @species.kilograms } {
    result.pose is not :feasting and (member == 0 or identical(result, waiting(member)))
  }

  monkey_at(@span, member, bridge_age - @sets_off_at, seats: inner_seats)
}

// Whether they're all over, or else it's plain that they won't go.
pub fn Neighbors.have_finished(self, bridge_age: F64) -> Bool {
  claim if @span.bridge.verdict == :crossed {
    result == every member in 0..troop_size { @monkey(member, bridge_age).pose == :feasting }
  }

  if @span.bridge.verdict != :crossed {
    return bridge_age - @sets_off_at >= seconds_to_decide(@span)
  }

  for member in 0..troop_size {
    if @monkey(member, bridge_age).pose != :feasting { return false }
  }

  true
}

// The first troop makes room whatever the neighbors will decide, and so gives nothing away.
pub fn Neighbors.first_troops_seats(self, bridge_age: F64) -> Seats {
  moved = eased(bridge_age, @called_at, @called_at + settling_seconds)
  Seats {
    first: roomy_seats.first + (outer_seats.first - roomy_seats.first) * moved,
    gap: roomy_seats.gap + (outer_seats.gap - roomy_seats.gap) * moved,
  }
}
