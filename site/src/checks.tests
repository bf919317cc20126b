// The checks that the tests of several modules share. They go from a flight, through a tug and a
// bridge, to all that can follow a throw. The plain model that they go by is in plain_cord.tests.
import ./aim { Aim, highest_angle, least_power, lowest_angle }
import ./attempt { Attempt }
import ./boughs { bough_to, on_trunk }
import ./cord { Cord, draped }
import ./crossing { Crossing, road_middle }
import ./flight { Flight, bag_radius, most_frames }
import ./forest { Forest, hand }
import ./limb { Limb }
import ./path { length_of, point_along, spaced_along }
import ./plain_cord { expect_bends, limbs_passed_over, stays_clear }
import ./point { Point, at }
import ./span { Span }
import ./troop { Pose, monkey_at, seconds_to_decide, troop_size, waiting }
import ./weight { Weight }

pub fn places_of(flight: Flight) -> List<Point> { flight.frames.map(frame => frame.cord.end) }

// Everywhere that the weight has been, from the thrower's hand and through every tug.
fn journey_of(attempt: Attempt) -> List<Point> {
  before = attempt.before else return places_of(attempt.flight)
  journey_of(before.value) + places_of(attempt.flight)
}

// Whatever the weight hits on the way, it comes to rest, and the taut cord passes over just the
// limbs that it did. For a tug, `earlier` is the weight's journey until then.
pub fn expect_cord_follows_weight(
  flight: Flight,
  forest: Forest,
  frame_limit: Int = most_frames / 2,
  earlier: [Point] = [],
) {
  cord = flight.cord()
  flown = earlier + places_of(flight)
  expect flight.frames.size < frame_limit
  expect limbs_passed_over(cord.points(), forest.limbs) == limbs_passed_over(flown, forest.limbs)
  expect stays_clear(cord.points(), forest.limbs)
  expect_bends(cord.points(), cord.bends(), forest.limbs)

  // The height and the degrees are checked on every throw, and these keep them from failing.
  expect 0.0 <= cord.end.y <= 100.0 and cord.wraps.all(wrap => -1e-9 <= wrap.swept <= 1000.0)

  // A bridge that's laid out from the bends alone lies just where the cord did.
  bridge = draped(hand, cord.bends(), cord.end).points()
  expect limbs_passed_over(bridge, forest.limbs) == limbs_passed_over(flown, forest.limbs)
  expect length_of(bridge).is_near(length_of(cord.points()), 0.01)
  expect_bends(bridge, cord.bends(), forest.limbs)

  if cord.wraps.is_empty() {
    expect cord.end.y == bag_radius
  } else {
    expect cord.end.x == cord.plumb_line()
    expect stays_clear([cord.end, at(cord.end.x, 0.0)], forest.limbs)

    // It hangs above the crew's 2.2 m, so no bridge is raised unless it beats the friction.
    expect cord.end.y >= 2.21
  }
}

// A tug takes the weight up the cord and over the last limb, never faster than the crew can pull,
// and lets it go from rest within 10 cm of that limb's other side.
pub fn expect_drawn_over(flight: Flight, hanging: Cord) {
  limb = hanging.wraps[hanging.wraps.size - 1].limb
  places = places_of(flight)
  release = flight.frames.count(frame => frame.motion == :drawn)
  for i in 1..=release {
    expect places[i].distance_to(places[i - 1]) < 0.12
    gap = places[i].distance_to(limb.center) - limb.radius() - bag_radius
    expect gap > 0.0 and (gap < 0.1 or places[i].x.is_near(hanging.end.x, 1e-9))
  }

  is_rightward = hanging.end.x < limb.center.x
  expect limbs_passed_over(places[..=release], [limb]) == [(0, is_rightward)]
  expect places[release].y.is_near(limb.center.y, 1e-9)
  expect places[release + 1].distance_to(places[release]) < 0.003
}

// A tug starts from the cord and the weight as they were left, and adds to the same journey.
pub fn expect_tug_carries_on(attempt: Attempt) {
  before = attempt.before else panic("it's a throw")
  start = attempt.flight.frames[0].cord
  expect start.bends() == before.bends
  expect (100.0 * start.end.y).is_near(F64(before.height - before.slid), 0.501)
  expect_drawn_over(attempt.flight, before.flight.cord())
  expect_cord_follows_weight(attempt.flight, attempt.forest, earlier: journey_of(before.value))
}

// A bridge's line passes over just the limbs that the weight did, and takes the cord's bends.
pub fn expect_line_lies_where_cord_did(span: Span, attempt: Attempt) {
  limbs = attempt.forest.limbs
  flown = journey_of(attempt)
  expect limbs_passed_over(span.line, limbs) == limbs_passed_over(flown, limbs)
  expect stays_clear(span.line, limbs)
  expect_bends(span.line, attempt.bends, limbs)

  if attempt.is_crossed() {
    expect_no_weak_limb_beneath(span.rope, limbs, attempt.species.kilograms)
  }

  // It comes down where the weight did, and its deck runs from the first limb to the last.
  expect span.line.last() == some(at(attempt.flight.cord().end.x, 0.0))
  (first, last) = (attempt.bends[0].limb, attempt.bends[attempt.bends.size - 1].limb)
  for (distance, limb) in [(span.deck_start, first), (span.deck_end, last)] {
    expect point_along(span.line, distance).distance_to(limb.center).is_near(limb.radius(), 1e-6)
  }
}

// Ropes and limbs are outlined, so they're drawn touching when they're 14 cm apart. This expects
// that no part of a deck is that close above a limb that's too weak for the troop.
pub fn expect_no_weak_limb_beneath(rope: Cord, limbs: [Limb], kilograms: Int) {
  line = rope.points()
  deck = spaced_along(line[1..line.size - 1], 0.01)
  for limb in limbs.filter(it => it.holds < kilograms) {
    var nearest = deck[0]
    for place in deck {
      if place.distance_to(limb.center) < nearest.distance_to(limb.center) { nearest = place }
    }

    // Beside an upright deck, the nearest of these places may be up to one step higher.
    is_beneath = limb.center.y < nearest.y - 0.01
    expect not is_beneath or nearest.distance_to(limb.center) > limb.radius() + 0.14
  }
}

// The places that a monkey passes through in a quarter of a minute.
pub fn track(span: Span, member: Int) -> List<Point> {
  List.filled_by(900, frame => monkey_at(span, member, F64(frame) / 60.0).place)
}

// Whether a monkey is within half a meter of the round limb, or stands on the bough that carries
// it. One that's on the rope is only passing in front of the bough, and one that's within 10 cm of
// the middle of the trunk is only passing its root.
pub fn is_on(limb: Limb, place: Point, span: Span) -> Bool {
  place.distance_to(limb.center) < limb.radius() + 0.5
    or (distance_to_path(place - at(0.0, limb.radius()), bough_to(limb)) < 0.02
      and distance_to_path(place, span.line) > 1e-6
      and place.distance_to(on_trunk(limb.side, place.y)) > 0.1)
}

fn distance_to_path(place: Point, path: [Point]) -> F64 {
  var least = place.distance_to(path[0])
  for i in 1..path.size {
    least = min(least, place.distance_to_segment(path[i - 1], path[i]))
  }

  least
}

// Each limb of a bridge that they cross bears every monkey, but never two at once.
pub fn expect_one_at_a_time(span: Span) {
  for bend in span.bridge.bends {
    var borne = Set<Int>()
    for frame in 0..900 {
      aboard = [0, 1, 2].filter(
        member => is_on(bend.limb, monkey_at(span, member, F64(frame) / 20.0).place, span)
      )
      expect aboard.size <= 1
      for member in aboard { borne.add(member) }
    }

    expect borne.size == troop_size
  }
}

// Each monkey runs by every limb in order, along the line, and reaches the figs.
fn expect_running_across(span: Span) {
  bends = span.bridge.bends
  for member in 0..troop_size {
    places = track(span, member)
    visits = bends.map(bend => {
      places.find_where(place => place.distance_to(bend.limb.center) < bend.limb.radius() + 0.1)
        else panic("a monkey missed a limb")
    })

    expect visits == visits.sorted()

    // It's on the line all the way, but for climbing over the limb at each end.
    ends = [bends[0].limb, bends[bends.size - 1].limb]
    for place in places[visits[0]..visits[visits.size - 1]] {
      expect distance_to_path(place, span.line) < 1e-6
        or ends.any(limb => place.distance_to(limb.center) < limb.radius() + 0.1)
    }

    expect monkey_at(span, member, 15.0).pose == :feasting and places[899].x > 31.0

    // They aren't said to be across while one is still on the near half of the road.
    expect monkey_at(span, member, seconds_to_decide(span)).place.x > road_middle
  }

  expect_one_at_a_time(span)
}

// No monkey goes near the bridge, and all of them end up where they began.
fn expect_staying_home(span: Span) {
  for member in 0..troop_size {
    for place in track(span, member) {
      expect span.bridge.bends.all(bend => place.distance_to(bend.limb.center) > 2.0)
    }

    expect monkey_at(span, member, 15.0).place == waiting(member).place
  }

  opinion: Pose = if span.bridge.verdict is :refused(_) { :alarmed } else { :puzzled }
  expect monkey_at(span, 0, seconds_to_decide(span)).pose == opinion
}

// The bridge lies where the cord did. The monkeys run across it or stay home, and never jump.
pub fn expect_bridge_hung_and_tried(attempt: Attempt) {
  span = Span(attempt.bridge else panic("the throw raised no bridge"))
  expect_line_lies_where_cord_did(span, attempt)
  for member in 0..troop_size {
    places = track(span, member)
    for i in 1..places.size { expect places[i].distance_to(places[i - 1]) < 0.12 }
  }

  if attempt.is_crossed() { expect_running_across(span) } else { expect_staying_home(span) }
}

// A win depends on which tree a limb is said to be in, and the monkeys' spacing on its length.
pub fn expect_limbs_on_their_trees(crossing: Crossing) {
  for limb in crossing.forest.limbs {
    trunk = if limb.side == :near { 10.0 } else { 30.0 }
    expect (limb.center.x - trunk).abs() <= 7.5
  }
}

pub fn route_of(attempt: Attempt) -> Text {
  attempt.bends
    .map(bend => {
      "{bend.limb.center.x} {bend.limb.center.y} {bend.turn.name} {bend.degrees}"
    })
    .join(", ")
}

// Every aim that a player can take.
pub fn every_aim() -> List<Aim> {
  var aims = List<Aim>()
  for weight in Weight.all {
    for angle in 30..=85 {
      for power in 40..=100 { aims.push(Aim { weight, angle, power }) }
    }
  }

  aims
}

expect (lowest_angle, highest_angle, least_power) == (30, 85, 40) and every_aim().size == 13_664

// What has been checked at one crossing. Throws with the same bends raise the same bridge, and a
// tug's outcome depends only on the bends and the weight that goes up. So each is checked once.
pub data Checked { bridges: Set<Text> = Set(), tugs: Set<Text> = Set() }

// Makes the checks above of a throw, of any bridge that it raises, and of every run of tugs.
pub fn check_throw_and_tugs(thrown: Attempt, edit checked: Checked) {
  expect_cord_follows_weight(thrown.flight, thrown.forest)
  if thrown.bridge is not none and checked.bridges.add(route_of(thrown)) {
    expect_bridge_hung_and_tried(thrown)
  }

  check_every_run_of_tugs(thrown, edit checked)
}

// Follows every run of tugs, with every weight that could go up.
pub fn check_every_run_of_tugs(attempt: Attempt, edit checked: Checked) {
  if not attempt.can_be_tugged() { return }
  for chosen in Weight.all {
    if not checked.tugs.add("{attempt.weight_to_tug(chosen).name} {route_of(attempt)}") { continue }
    next = attempt.tugged(chosen)
    expect_tug_carries_on(next)
    if next.bridge is not none { expect_bridge_hung_and_tried(next) }
    check_every_run_of_tugs(next, edit checked)
  }
}
