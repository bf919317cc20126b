import ./aim { Aim }
import ./attempt { Attempt }
import ./checks { expect_bridge_hung_and_tried, expect_one_at_a_time, track }
import ./forest { Forest, Thicket }
import ./limb { Kilograms, Limb, Turn }
import ./plain_cord { expect_bends }
import ./point { at }
import ./samples { sound_limb, trusted, two_limbs_too_far }
import ./trail { trail }
import ./wild { crossing_at }

test "over a bridge that they trust, each monkey runs by every limb in order, and reaches the figs" {
  crossing = trail[each(0..trail.size)]
  attempt = crossing.attempt(crossing.solution)
  expect attempt.is_crossed()
  expect_bridge_hung_and_tried(attempt)
}

test "no monkey goes near a bridge that they refuse" {
  attempt = trail[2].attempt(two_limbs_too_far)
  expect attempt.bridge?.verdict is some(:refused(_))
  expect_bridge_hung_and_tried(attempt)
}

test "nobody climbs the trunk to look at a bridge that begins in the right tree" {
  attempt = trail[0].attempt(Aim { weight: :lime, angle: 42, power: 95 })
  span = Span(attempt.bridge else panic("the throw raised no bridge"))
  expect track(span, each(0..troop_size)).all(place => place.y < 5.7)
}

// About one wild crossing in a hundred has such a throw. These were found by a search of 400.
test "they cross a bridge that bends counterclockwise" {
  (position, aim) = each(
    (158, Aim { weight: :pebble, angle: 38, power: 90 }),
    (362, Aim { weight: :lime, angle: 56, power: 97 }),
    (380, Aim { weight: :mango, angle: 61, power: 98 }),
  )
  attempt = crossing_at(position).attempt(aim)
  expect attempt.is_crossed() and attempt.bends.any(bend => bend.turn == :counterclockwise)
  expect_bridge_hung_and_tried(attempt)
}

test "they cross a bridge that curls back under its last limb" {
  limbs = [
    (16.96, 16.5, 11), (23.78, 13.39, 9), (24.62, 10.13, 8), (27.11, 14.76, 3), (23.78, 17.59, 1),
    (16.96, 20.7, 6), (27.47, 19.01, 8), (5.08, 17.15, 1), (15.09, 10.37, 3), (32.7, 11.18, 3),
  ].map(((x, y, holds)) => Limb { ..sound_limb(x, y), holds: Kilograms(holds) })
  forest = Forest { limbs, thickets: [Thicket { center: at(13.1, 15.26), radius: 1.88 }] }
  aim = each(
    Aim { weight: :pebble, angle: 81, power: 97 },
    Aim { weight: :mango, angle: 60, power: 99 },
  )
  attempt = Attempt(forest, :howler, aim)
  expect attempt.is_crossed()
  expect attempt.bends.map(bend => bend.turn) == [Turn.clockwise, :clockwise, :counterclockwise]
  expect_bridge_hung_and_tried(attempt)
}

// No limb grows more than 7.5 m from its trunk, or holds more than 20 kg.
test "even the longest and thickest boughs never bear two monkeys" {
  y = each(9.0, 12.0, 15.0, 18.0, 21.0)
  expect_one_at_a_time(trusted([sound_limb(17.5, y), sound_limb(each(22.5, 37.5), y)], [30, 90]))
}

test "a bridge may pass in front of its own last bough, while a monkey climbs down that" {
  attempt = crossing_at(155).attempt(Aim { weight: :pebble, angle: 47, power: 97 })
  expect attempt.is_crossed()
  expect_bridge_hung_and_tried(attempt)
}

test "a monkey may climb down the trunk past the root of a bough that the next is crossing" {
  attempt = crossing_at(98).attempt(Aim { weight: :mango, angle: 55, power: 100 }).tugged(:coconut)
  expect attempt.is_crossed()
  expect_bridge_hung_and_tried(attempt)
}

test "over a bridge that comes back to a limb, they follow it round, and still never meet there" {
  (first, turning, last) = (sound_limb(13.0, 12.0), sound_limb(17.0, 11.0), sound_limb(25.0, 15.0))
  span = trusted([first, turning, first, last], [61, 180, 152, 104])
  expect_bends(span.line, span.bridge.bends, [first, turning, last])
  expect track(span, 0).any(place => place.distance_to(at(12.3, 12.0)) < 0.1)
  expect_one_at_a_time(span)
}

type Position = Int where 0 <= it < 20

test "whatever the throw, its bridge lies over the limbs that the weight did, and monkeys never jump" (
  position: Position,
  aim: Aim,
) {
  set_time_limit(120s)
  attempt = crossing_at(position).attempt(aim)
  if attempt.bridge is not none { expect_bridge_hung_and_tried(attempt) }
}

type Slip = Int where -2 <= it <= 2

// Few aims win, but most of those that are close to a crossing's solution do.
test "in any wild crossing, a throw near the chief's raises a sound bridge or none" (
  beyond: u16,
  degrees: Slip,
  percent: Slip,
) {
  set_time_limit(120s)
  crossing = crossing_at(trail.size + Int(beyond))
  attempt = crossing.attempt(crossing.solution.nudged(degrees: degrees, percent: percent))
  if attempt.bridge is not none { expect_bridge_hung_and_tried(attempt) }
  if degrees.abs() + percent.abs() <= 1 { expect attempt.is_crossed() }
}
