import ./plain_cord { expect_bends, limbs_passed_over, stays_clear }
import ./cord { draped }
import ./path { length_of }
import ./forest { Thicket }
import ./weight { Weight }

fn limb_at(x: F64, y: F64) -> Limb {
  Limb { center: at(x, y), holds: 9, bark: :rough, side: :near }
}

fn landing(forest: Forest, aim: Aim) -> F64 { fly(forest, aim).cord().end.x }

const open_air = Forest { limbs: [] }

// Each of these leaves the hand at 19.8 m/s, to within a quarter of a percent.
const light_lob = Aim { weight: :pebble, angle: 70, power: 81 }
const heavy_lob = Aim { weight: :coconut, angle: 70, power: 100 }

test "in open air, a weight follows the textbook parabola" {
  // It rises at 18.61 m/s for 1.90 s, and falls for 1.99 s, while it moves across at 6.77 m/s.
  peak = climb(open_air, heavy_lob).last() else panic("the climb is empty")
  expect peak.distance_to(at(15.46, 19.66)) < 0.15
  expect landing(open_air, heavy_lob).is_near(28.95, 0.1)
}

test "at full power, each weight flies lower than the one before" {
  peaks = Weight.all.map(weight => climb(open_air, Aim { ..heavy_lob, weight }).last()?.y else 0.0)
  for i in 1..peaks.size { expect peaks[i] < peaks[i - 1] - 2.0 }
}

test "leaves and wind hold a light weight back more than a heavy one" {
  leafy = Forest { limbs: [], thickets: [Thicket { center: at(7.0, 12.0), radius: 2.5 }] }
  for forest in [leafy, Forest { limbs: [], wind: -15 }] {
    expect landing(forest, heavy_lob) < landing(open_air, heavy_lob) - 2.0
    expect landing(forest, light_lob) < landing(forest, heavy_lob) - 2.0
  }
}

test "the weight ends up hanging beneath the last limb that it flew over" {
  forest = Forest { limbs: [limb_at(10.0, 12.0), limb_at(20.0, 13.0), limb_at(30.0, 14.0)] }
  cord = fly(forest, heavy_lob).cord()
  expect cord.bends().map(bend => bend.limb.center.x) == [10.0, 20.0]
  expect cord.end.x.is_near(20.458, 1e-9) and 10.0 < cord.end.y < 11.8
}

test "a weight that strikes a limb from below drops back without its cord catching" {
  forest = Forest { limbs: [limb_at(6.8, 12.0)] }
  flight = fly(forest, heavy_lob)
  expect flight.frames.count(frame => frame.has_knocked) == 1
  expect flight.cord().bends().is_empty() and flight.cord().end.y == bag_radius
  expect climb(forest, heavy_lob).all(place => place.y < 12.0)
}

fn tugged(forest: Forest, weight: Weight, flight: Flight) -> Flight {
  tug(forest, weight, flight.cord(), flight.cord().end)
}

test "each tug takes the cord off its last limb, until the weight falls to the ground" {
  forest = Forest { limbs: [limb_at(10.0, 12.0), limb_at(20.0, 13.0)] }
  once = tugged(forest, :coconut, fly(forest, heavy_lob))
  expect once.cord().bends().map(bend => bend.limb.center.x) == [10.0]
  expect once.cord().end.x.is_near(10.458, 1e-9)

  // It drops straight down from 5 cm clear of the limb, whose radius is 45.8 cm.
  twice = tugged(forest, :coconut, once)
  expect twice.cord().wraps.is_empty() and twice.cord().end.distance_to(at(9.292, 0.2)) < 1e-9
}

test "a weight that's let go is blown as a thrown one is, and a light one further" {
  limbs = [limb_at(10.0, 12.0)]
  thrown = fly(Forest { limbs }, heavy_lob)

  // It falls for 1.55 s, while the wind speeds it up by 140 m/s² over its grams.
  (weight, drift) = each((Weight.pebble, 1.124), (Weight.coconut, 0.337))
  expect tugged(Forest { limbs, wind: -10 }, weight, thrown)
    .cord().end.x
    .is_near(9.292 - drift, 0.01)
}

pub fn places_of(flight: Flight) -> List<Point> { flight.frames.map(frame => frame.cord.end) }

pub fn expect_sound_flight(forest: Forest, aim: Aim) { expect_sound(fly(forest, aim), forest) }

// The checks that every throw has to pass, whatever it hits on the way.
// For a tug, `earlier` is the weight's journey until then.
pub fn expect_sound(
  flight: Flight,
  forest: Forest,
  frame_limit: Int = most_frames / 2,
  earlier: [Point] = [],
) {
  cord = flight.cord()
  flown = earlier + places_of(flight)
  expect flight.frames.size < frame_limit
  expect limbs_passed_over(cord.points(), forest.limbs) == limbs_passed_over(flown, forest.limbs)
  expect stays_clear(cord.points(), forest.limbs)
  expect_bends(cord.points(), cord.bends(), forest.limbs)

  // The height and the degrees are checked on every throw, and these keep them from failing.
  expect 0.0 <= cord.end.y <= 100.0 and cord.wraps.all(wrap => -1e-9 <= wrap.swept <= 1000.0)

  // A bridge that's laid out from the bends alone lies just where the cord did.
  bridge = draped(hand, cord.bends(), cord.end).points()
  expect limbs_passed_over(bridge, forest.limbs) == limbs_passed_over(flown, forest.limbs)
  expect length_of(bridge).is_near(length_of(cord.points()), 0.01)
  expect_bends(bridge, cord.bends(), forest.limbs)

  if cord.wraps.is_empty() {
    expect cord.end.y == bag_radius
  } else {
    expect cord.end.x == cord.plumb_line()
    expect stays_clear([cord.end, at(cord.end.x, 0.0)], forest.limbs)

    // It hangs above the crew's 2.2 m, so no bridge is raised unless it beats the friction.
    expect cord.end.y >= 2.21
  }
}

type Wind = Int where -20 <= it <= 20

// These limbs can be closer together than any crossing's, so a weight may bounce among them for
// longer. It still has to come to rest before the flight is cut off.
fn expect_sound_in_canopy(spots: [(u8, u8)], wind: Wind, aim: Aim) {
  var limbs = List<Limb>()
  for (across, up) in spots {
    limb = limb_at(5.0 + F64(across % 64) / 2.1, 8.0 + F64(up % 32) / 2.5)
    if limbs.all(other => other.center.distance_to(limb.center) > 1.8) { limbs.push(limb) }
  }

  forest = Forest { limbs, wind }
  var flight = fly(forest, aim), journey = List<Point>()
  expect_sound(flight, forest, frame_limit: most_frames)

  // Some cords can be tugged to and fro over one limb for ever.
  for _ in 0..6 {
    hanging = copy flight.cord()
    if hanging.wraps.is_empty() { return }
    journey.extend(places_of(flight))
    flight = tug(forest, aim.weight, hanging, at(hanging.end.x, 2.2))
    expect_drawn_over(flight, hanging)
    expect_sound(flight, forest, frame_limit: most_frames, earlier: journey)
  }
}

// A tug takes the weight up the cord and over the last limb, never faster than the crew can pull,
// and lets it go from rest within 10 cm of that limb's other side.
pub fn expect_drawn_over(flight: Flight, hanging: Cord) {
  limb = hanging.wraps[hanging.wraps.size - 1].limb
  places = places_of(flight)
  release = flight.frames.count(frame => frame.motion == :drawn)
  for i in 1..=release {
    expect places[i].distance_to(places[i - 1]) < 0.12
    gap = places[i].distance_to(limb.center) - limb.radius() - bag_radius
    expect gap > 0.0 and (gap < 0.1 or places[i].x.is_near(hanging.end.x, 1e-9))
  }

  is_rightward = hanging.end.x < limb.center.x
  expect limbs_passed_over(places[..=release], [limb]) == [(0, is_rightward)]
  expect places[release].y.is_near(limb.center.y, 1e-9)
  expect places[release + 1].distance_to(places[release]) < 0.003
}

test "in any canopy, the cord follows the weight through a throw and its tugs, to a clear drop" (
  spots: List<(u8, u8)>,
  wind: Wind,
  aim: Aim,
) {
  expect_sound_in_canopy(spots, wind, aim)
}

test "a weight that bounces down through seven limbs, for over ten seconds, comes to rest" {
  spots: List<(u8, u8)> = [(18, 30), (84, 22), (33, 22), (26, 9), (29, 0), (27, 21), (30, 15)]
  expect_sound_in_canopy(spots, 1, Aim { weight: :pebble, angle: 68, power: 92 })
}

test "the weight still hangs plumb if its last nudge changes the last limb" {
  limbs = [
    limb_at(5.0 + 5.0 / 2.1, 9.6),
    limb_at(5.0 + 3.0 / 2.1, 8.0),
    limb_at(5.0 + 1.0 / 2.1, 10.4),
  ]
  expect_sound_flight(Forest { limbs }, Aim { weight: :pebble, angle: 85, power: 64 })
}

test "a limb that's exactly in line between two others is grazed, with a bend of no degrees" {
  limbs = [(0.0, 15.0), (2.0, 21.0), (4.0, 27.0)].map(
    ((across, up)) => limb_at(5.0 + across / 2.1, 8.0 + up / 2.5)
  )
  (forest, aim) = (Forest { limbs, wind: 1 }, Aim { weight: :pebble, angle: 84, power: 93 })
  expect fly(forest, aim).cord().bends().map(bend => Int(bend.degrees)) == [12, 0, 158]
  expect_sound_flight(forest, aim)
}
