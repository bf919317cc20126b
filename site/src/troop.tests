import ./aim { Aim }
import ./attempt { Attempt, Bridge }
import ./boughs { bough_to, on_trunk }
import ./crossing { road_middle }
import ./forest { Forest, Thicket }
import ./limb { Bend, Kilograms, Limb, Turn }
import ./plain_cord { expect_bends }
import ./point { at }
import ./samples { two_limbs_too_far }
import ./span { expect_sound_line }
import ./trail { trail }
import ./wild { crossing_at }

// The places that a monkey passes through in a quarter of a minute.
fn track(span: Span, member: Int) -> List<Point> {
  List.filled_by(900, frame => monkey_at(span, member, F64(frame) / 60.0).place)
}

// Whether a monkey is within half a meter of the round limb, or stands on the bough that carries
// it. One that's on the rope is only passing in front of the bough, and one that's within 10 cm of
// the middle of the trunk is only passing its root.
pub fn is_on(limb: Limb, place: Point, span: Span) -> Bool {
  place.distance_to(limb.center) < limb.radius() + 0.5
    or (distance_to_path(place - at(0.0, limb.radius()), bough_to(limb)) < 0.02
      and distance_to_path(place, span.line) > 1e-6
      and place.distance_to(on_trunk(limb.side, place.y)) > 0.1)
}

fn distance_to_path(place: Point, path: [Point]) -> F64 {
  var least = place.distance_to(path[0])
  for i in 1..path.size {
    least = min(least, place.distance_to_segment(path[i - 1], path[i]))
  }

  least
}

// Each limb of a bridge that they cross bears every monkey, but never two at once.
fn expect_one_at_a_time(span: Span) {
  for bend in span.bridge.bends {
    var borne = Set<Int>()
    for frame in 0..900 {
      aboard = [0, 1, 2].filter(
        member => is_on(bend.limb, monkey_at(span, member, F64(frame) / 20.0).place, span)
      )
      expect aboard.size <= 1
      for member in aboard { borne.add(member) }
    }

    expect borne.size == troop_size
  }
}

// Each monkey runs by every limb in order, along the line, and reaches the figs.
fn expect_crossing(span: Span) {
  bends = span.bridge.bends
  for member in 0..troop_size {
    places = track(span, member)
    visits = bends.map(bend => {
      places.find_where(place => place.distance_to(bend.limb.center) < bend.limb.radius() + 0.1)
        else panic("a monkey missed a limb")
    })

    expect visits == visits.sorted()

    // It's on the line all the way, but for climbing over the limb at each end.
    ends = [bends[0].limb, bends[bends.size - 1].limb]
    for place in places[visits[0]..visits[visits.size - 1]] {
      expect distance_to_path(place, span.line) < 1e-6
        or ends.any(limb => place.distance_to(limb.center) < limb.radius() + 0.1)
    }

    expect monkey_at(span, member, 15.0).pose == :feasting and places[899].x > 31.0

    // They aren't said to be across while one is still on the near half of the road.
    expect monkey_at(span, member, seconds_to_decide(span)).place.x > road_middle
  }

  expect_one_at_a_time(span)
}

// No monkey goes near the bridge, and all of them end up where they began.
fn expect_staying_home(span: Span) {
  for member in 0..troop_size {
    for place in track(span, member) {
      expect span.bridge.bends.all(bend => place.distance_to(bend.limb.center) > 2.0)
    }

    expect monkey_at(span, member, 15.0).place == waiting(member).place
  }

  opinion: Pose = if span.bridge.verdict is :refused(_) { :alarmed } else { :puzzled }
  expect monkey_at(span, 0, seconds_to_decide(span)).pose == opinion
}

// The checks that a throw has to pass if it raises a bridge, whatever the monkeys think of it.
pub fn expect_sound_bridge(attempt: Attempt) {
  span = Span(attempt.bridge else panic("the throw raised no bridge"))
  expect_sound_line(span, attempt)
  for member in 0..troop_size {
    places = track(span, member)
    for i in 1..places.size { expect places[i].distance_to(places[i - 1]) < 0.12 }
  }

  if attempt.is_crossed() { expect_crossing(span) } else { expect_staying_home(span) }
}

test "over a bridge that they trust, each monkey runs by every limb in order, and reaches the figs" {
  crossing = trail[each(0..trail.size)]
  attempt = crossing.attempt(crossing.solution)
  expect attempt.is_crossed()
  expect_sound_bridge(attempt)
}

test "no monkey goes near a bridge that they refuse" {
  attempt = trail[2].attempt(two_limbs_too_far)
  expect attempt.bridge?.verdict is some(:refused(_))
  expect_sound_bridge(attempt)
}

test "nobody climbs the trunk to look at a bridge that begins in the right tree" {
  attempt = trail[0].attempt(Aim { weight: :lime, angle: 42, power: 95 })
  span = Span(attempt.bridge else panic("the throw raised no bridge"))
  expect track(span, each(0..troop_size)).all(place => place.y < 5.7)
}

// About one wild crossing in a hundred has such a throw. These were found by a search of 400.
test "they cross a bridge that bends counterclockwise" {
  (position, aim) = each(
    (158, Aim { weight: :pebble, angle: 38, power: 90 }),
    (362, Aim { weight: :lime, angle: 56, power: 97 }),
    (380, Aim { weight: :mango, angle: 61, power: 98 }),
  )
  attempt = crossing_at(position).attempt(aim)
  expect attempt.is_crossed() and attempt.bends.any(bend => bend.turn == :counterclockwise)
  expect_sound_bridge(attempt)
}

pub fn sound_limb(x: F64, y: F64) -> Limb {
  Limb { center: at(x, y), holds: 20, bark: :smooth, side: if x < 20.0 { :near } else { :far } }
}

test "they cross a bridge that curls back under its last limb" {
  limbs = [
    (16.96, 16.5, 11), (23.78, 13.39, 9), (24.62, 10.13, 8), (27.11, 14.76, 3), (23.78, 17.59, 1),
    (16.96, 20.7, 6), (27.47, 19.01, 8), (5.08, 17.15, 1), (15.09, 10.37, 3), (32.7, 11.18, 3),
  ].map(((x, y, holds)) => Limb { ..sound_limb(x, y), holds: Kilograms(holds) })
  forest = Forest { limbs, thickets: [Thicket { center: at(13.1, 15.26), radius: 1.88 }] }
  aim = each(
    Aim { weight: :pebble, angle: 81, power: 97 },
    Aim { weight: :mango, angle: 60, power: 99 },
  )
  attempt = Attempt(forest, :howler, aim)
  expect attempt.is_crossed()
  expect attempt.bends.map(bend => bend.turn) == [Turn.clockwise, :clockwise, :counterclockwise]
  expect_sound_bridge(attempt)
}

pub fn trusted(limbs: [Limb], degrees: [u16]) -> Span {
  bends =
    List.filled_by(limbs.size, i => Bend { limb: limbs[i], turn: :clockwise, degrees: degrees[i] })
  Span(Bridge { bends, verdict: :crossed })
}

// No limb grows more than 7.5 m from its trunk, or holds more than 20 kg.
test "even the longest and thickest boughs never bear two monkeys" {
  y = each(9.0, 12.0, 15.0, 18.0, 21.0)
  expect_one_at_a_time(trusted([sound_limb(17.5, y), sound_limb(each(22.5, 37.5), y)], [30, 90]))
}

test "a bridge may pass in front of its own last bough, while a monkey climbs down that" {
  attempt = crossing_at(155).attempt(Aim { weight: :pebble, angle: 47, power: 97 })
  expect attempt.is_crossed()
  expect_sound_bridge(attempt)
}

test "a monkey may climb down the trunk past the root of a bough that the next is crossing" {
  attempt = crossing_at(98).attempt(Aim { weight: :mango, angle: 55, power: 100 }).tugged(:coconut)
  expect attempt.is_crossed()
  expect_sound_bridge(attempt)
}

test "over a bridge that comes back to a limb, they follow it round, and still never meet there" {
  (first, turning, last) = (sound_limb(13.0, 12.0), sound_limb(17.0, 11.0), sound_limb(25.0, 15.0))
  span = trusted([first, turning, first, last], [61, 180, 152, 104])
  expect_bends(span.line, span.bridge.bends, [first, turning, last])
  expect track(span, 0).any(place => place.distance_to(at(12.3, 12.0)) < 0.1)
  expect_one_at_a_time(span)
}

type Position = Int where 0 <= it < 20

test "whatever the throw, its bridge lies over the limbs that the weight did, and monkeys never jump" (
  position: Position,
  aim: Aim,
) {
  set_time_limit(120s)
  attempt = crossing_at(position).attempt(aim)
  if attempt.bridge is not none { expect_sound_bridge(attempt) }
}

type Slip = Int where -2 <= it <= 2

// Few aims win, but most of those that are close to a crossing's solution do.
test "in any wild crossing, a throw near the chief's raises a sound bridge or none" (
  beyond: u16,
  degrees: Slip,
  percent: Slip,
) {
  set_time_limit(120s)
  crossing = crossing_at(trail.size + Int(beyond))
  attempt = crossing.attempt(crossing.solution.nudged(degrees: degrees, percent: percent))
  if attempt.bridge is not none { expect_sound_bridge(attempt) }
  if degrees.abs() + percent.abs() <= 1 { expect attempt.is_crossed() }
}
