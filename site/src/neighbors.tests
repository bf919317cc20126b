import ./attempt { Attempt }
import ./checks { is_on }
import ./lessons { lessons }
import ./monkeys { Verdict }
import ./samples { sound_limb, trusted }
import ./trail { trail }
import ./wild { crossing_at }

fn span_of(attempt: Attempt) -> Span {
  expect attempt.is_crossed()
  Span(attempt.bridge else panic("the throw raised no bridge"))
}

fn chiefs_span(position: Size) -> Span {
  crossing = crossing_at(position)
  span_of(crossing.attempt(crossing.solution))
}

// The first troop, and then the neighbors.
fn all_six(won: Span, neighbors: Neighbors, bridge_age: F64) -> List<Monkey> {
  seats = neighbors.first_troops_seats(bridge_age)
  List.filled_by(3, member => monkey_at(won, member, bridge_age, seats: seats))
    + List.filled_by(3, member => neighbors.monkey(member, bridge_age))
}

// Calls them so long after the win is shown, and watches all six until nothing more happens.
fn expect_neighbors_cross_or_stay(won: Span, species: Species, delay: F64) {
  called_at = seconds_to_decide(won) + delay
  neighbors = Neighbors(species, won, called_at)
  limbs = won.bridge.bends.map(bend => bend.limb)
  is_sound = limbs.all(limb => limb.holds >= species.kilograms)
  expect neighbors.span.line == won.line

  // The call moves nobody, and the neighbors begin in the seats where any troop waits.
  var six = all_six(won, neighbors, called_at), borne = Set<(Int, Int)>(), has_finished = false
  expect six == List.filled_by(3, i => monkey_at(won, i, called_at)) + List.filled_by(3, waiting)
  for tick in 1..900 {
    bridge_age = called_at + F64(tick) / 20.0
    before = replace(edit six, all_six(won, neighbors, bridge_age))
    for i, monkey in six { expect monkey.place.distance_to(before[i].place) < 0.36 }
    for position, limb in limbs {
      aboard = [0, 1, 2, 3, 4, 5].filter(i => is_on(limb, six[i].place, won))
      expect aboard.size <= 1
      for i in aboard.filter(it => it >= 3) { borne.add((position, i)) }
    }

    expect neighbors.have_finished(bridge_age) or not has_finished
    has_finished = neighbors.have_finished(bridge_age)
    if is_sound {
      expect has_finished == six.all(monkey => monkey.pose == :feasting)
    }
  }

  expect has_finished and borne.size == if is_sound { 3 * limbs.size } else { 0 }
  if is_sound {
    // They sit in a row on the fig bough, which runs from the trunk at 30 m out to 36 m.
    for i, monkey in six {
      expect 30.4 < monkey.place.x < 36.0 and 4.9 < monkey.place.y < 5.8
      expect i == 0 or six[i - 1].place.x - monkey.place.x > 0.95
    }
  } else {
    expect six[3..] == [Monkey { ..waiting(0), pose: :alarmed }, waiting(1), waiting(2)]
  }
}

test "at each crossing, any kind of neighbors cross one to a limb or stay home, early or late" {
  set_time_limit(120s)
  expect_neighbors_cross_or_stay(
    chiefs_span(each(0..trail.size)),
    each(Species.all),
    each(0.0, 60.0),
  )
}

test "neighbors take a bridge that a tug raised" {
  lesson = lessons[each(0..lessons.size)]
  weight = lesson.then_tug else panic("the chief has no tug")
  expect_neighbors_cross_or_stay(
    span_of(lesson.attempt(lesson.solution).tugged(weight)),
    :howler,
    0.0,
  )
}

test "the next troop refuses the chief's bridge at The Two Forks and Night Shift, and no other" {
  verdicts = List.filled_by(trail.size, position => {
    Neighbors(crossing_at(position + 1).species, chiefs_span(position), 10.0).span.bridge.verdict
  })

  // Moss Hollow has a limb that holds exactly one howler.
  expect verdicts == [
    Verdict.crossed,
    :crossed,
    :crossed,
    :refused(0),
    :crossed,
    :crossed,
    :crossed,
    :refused(0),
    :crossed,
  ]
}

test "on a bridge that comes back to a limb, they wait until the first troop is across" {
  (first, turning, last) = (sound_limb(13.0, 12.0), sound_limb(17.0, 11.0), sound_limb(25.0, 15.0))
  won = trusted([first, turning, first, last], [61, 180, 152, 104])
  expect_neighbors_cross_or_stay(won, :muriqui, 0.0)

  neighbors = Neighbors(:muriqui, won, seconds_to_decide(won))
  for tick in 0..900 {
    six = all_six(won, neighbors, F64(tick) / 20.0)
    expect six.count(monkey => monkey.pose is :running(_, _)) <= 1
  }
}

test "in any wild crossing, any neighbors cross one to a limb or stay home, whenever they're called" (
  beyond: u16,
  species: Species,
  tenths: u8,
) {
  set_time_limit(120s)
  expect_neighbors_cross_or_stay(chiefs_span(trail.size + Int(beyond)), species, F64(tenths) / 10.0)
}
