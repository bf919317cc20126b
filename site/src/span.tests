import ./aim { Aim }
import ./attempt { Attempt, journey_of }
import ./limb { Turn }
import ./path { point_along, spaced_along }
import ./plain_cord { expect_bends, limbs_passed_over, stays_clear }
import ./trail { trail }

// The checks that the line of every bridge has to pass.
pub fn expect_sound_line(span: Span, attempt: Attempt) {
  limbs = attempt.forest.limbs
  flown = journey_of(attempt)
  expect limbs_passed_over(span.line, limbs) == limbs_passed_over(flown, limbs)
  expect stays_clear(span.line, limbs)
  expect_bends(span.line, attempt.bends, limbs)

  if attempt.is_crossed() {
    expect_no_weak_limb_beneath(span.rope, limbs, attempt.species.kilograms)
  }

  // It comes down where the weight did, and its deck runs from the first limb to the last.
  expect span.line.last() == some(at(attempt.flight.cord().end.x, 0.0))
  (first, last) = (attempt.bends[0].limb, attempt.bends[attempt.bends.size - 1].limb)
  for (distance, limb) in [(span.deck_start, first), (span.deck_end, last)] {
    expect point_along(span.line, distance).distance_to(limb.center).is_near(limb.radius(), 1e-6)
  }
}

// Ropes and limbs are outlined, so they're drawn touching when they're 14 cm apart. This expects
// that no part of a deck is that close above a limb that's too weak for the troop.
pub fn expect_no_weak_limb_beneath(rope: Cord, limbs: [Limb], kilograms: Int) {
  line = rope.points()
  deck = spaced_along(line[1..line.size - 1], 0.01)
  for limb in limbs.filter(it => it.holds < kilograms) {
    var nearest = deck[0]
    for place in deck {
      if place.distance_to(limb.center) < nearest.distance_to(limb.center) { nearest = place }
    }

    // Beside an upright deck, the nearest of these places may be up to one step higher.
    is_beneath = limb.center.y < nearest.y - 0.01
    expect not is_beneath or nearest.distance_to(limb.center) > limb.radius() + 0.14
  }
}

test "a weight that bounces back over a limb raises a bridge that hangs from its left" {
  attempt = trail[8].attempt(Aim { weight: :pebble, angle: 74, power: 100 })
  span = Span(attempt.bridge else panic("the throw raised no bridge"))

  // The line rises at 73.3 degrees toward (6.5, 15), and 1.6 less to pass on the limb's right.
  // Turning left from there until it points straight down takes 270 - 71.7 degrees.
  expect attempt.bends.map(bend => (bend.limb.center, bend.turn, Int(bend.degrees)))
    == [(at(6.5, 15.0), Turn.counterclockwise, 198)]
  expect span.line[span.line.size - 1].x.is_near(6.13, 1e-9) and span.bridge.verdict == :refused(0)
  expect_sound_line(span, attempt)
}
