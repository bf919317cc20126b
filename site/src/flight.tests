import ./checks { expect_cord_follows_weight, expect_drawn_over, places_of }
import ./forest { Thicket }
import ./samples { heavy_lob, light_lob }
import ./weight { Weight }

// Its radius is 0.458 m.
fn stout_limb_at(x: F64, y: F64) -> Limb {
  Limb { center: at(x, y), holds: 9, bark: :rough, side: :near }
}

fn landing(forest: Forest, aim: Aim) -> F64 { fly(forest, aim).cord().end.x }

const open_air = Forest { limbs: [] }

test "in open air, a weight follows the textbook parabola" {
  // It rises at 18.61 m/s for 1.90 s, and falls for 1.99 s, while it moves across at 6.77 m/s.
  peak = climb(open_air, heavy_lob).last() else panic("the climb is empty")
  expect peak.distance_to(at(15.46, 19.66)) < 0.15
  expect landing(open_air, heavy_lob).is_near(28.95, 0.1)
}

test "at full power, each weight flies lower than the one before" {
  peaks = Weight.all.map(weight => climb(open_air, Aim { ..heavy_lob, weight }).last()?.y else 0.0)
  for i in 1..peaks.size { expect peaks[i] < peaks[i - 1] - 2.0 }
}

test "leaves and wind hold a light weight back more than a heavy one" {
  leafy = Forest { limbs: [], thickets: [Thicket { center: at(7.0, 12.0), radius: 2.5 }] }
  for forest in [leafy, Forest { limbs: [], wind: -15 }] {
    expect landing(forest, heavy_lob) < landing(open_air, heavy_lob) - 2.0
    expect landing(forest, light_lob) < landing(forest, heavy_lob) - 2.0
  }
}

test "the weight ends up hanging beneath the last limb that it flew over" {
  forest = Forest {
    limbs: [stout_limb_at(10.0, 12.0), stout_limb_at(20.0, 13.0), stout_limb_at(30.0, 14.0)],
  }

  cord = fly(forest, heavy_lob).cord()
  expect cord.bends().map(bend => bend.limb.center.x) == [10.0, 20.0]
  expect cord.end.x.is_near(20.458, 1e-9) and 10.0 < cord.end.y < 11.8
}

test "a weight that strikes a limb from below drops back without its cord catching" {
  forest = Forest { limbs: [stout_limb_at(6.8, 12.0)] }
  flight = fly(forest, heavy_lob)
  expect flight.frames.count(frame => frame.has_knocked) == 1
  expect flight.cord().bends().is_empty() and flight.cord().end.y == bag_radius
  expect climb(forest, heavy_lob).all(place => place.y < 12.0)
}

fn tugged(forest: Forest, weight: Weight, flight: Flight) -> Flight {
  tug(forest, weight, flight.cord(), flight.cord().end)
}

test "each tug takes the cord off its last limb, until the weight falls to the ground" {
  forest = Forest { limbs: [stout_limb_at(10.0, 12.0), stout_limb_at(20.0, 13.0)] }
  once = tugged(forest, :coconut, fly(forest, heavy_lob))
  expect once.cord().bends().map(bend => bend.limb.center.x) == [10.0]
  expect once.cord().end.x.is_near(10.458, 1e-9)

  // It drops straight down from 5 cm clear of the limb, whose radius is 45.8 cm.
  twice = tugged(forest, :coconut, once)
  expect twice.cord().wraps.is_empty() and twice.cord().end.distance_to(at(9.292, 0.2)) < 1e-9
}

test "a weight that's let go is blown as a thrown one is, and a light one further" {
  limbs = [stout_limb_at(10.0, 12.0)]
  thrown = fly(Forest { limbs }, heavy_lob)

  // It falls for 1.55 s, while the wind speeds it up by 140 m/s² over its grams.
  (weight, drift) = each((Weight.pebble, 1.124), (Weight.coconut, 0.337))
  expect tugged(Forest { limbs, wind: -10 }, weight, thrown)
    .cord().end.x
    .is_near(9.292 - drift, 0.01)
}

type Wind = Int where -20 <= it <= 20

// These limbs can be closer together than any crossing's, so a weight may bounce among them for
// longer. It still has to come to rest before the flight is cut off.
fn throw_and_tug_in_canopy(spots: [(u8, u8)], wind: Wind, aim: Aim) {
  var limbs = List<Limb>()
  for (across, up) in spots {
    limb = stout_limb_at(5.0 + F64(across % 64) / 2.1, 8.0 + F64(up % 32) / 2.5)
    if limbs.all(other => other.center.distance_to(limb.center) > 1.8) { limbs.push(limb) }
  }

  forest = Forest { limbs, wind }
  var flight = fly(forest, aim), journey = List<Point>()
  expect_cord_follows_weight(flight, forest, frame_limit: most_frames)

  // Some cords can be tugged to and fro over one limb for ever.
  for _ in 0..6 {
    hanging = copy flight.cord()
    if hanging.wraps.is_empty() { return }
    journey.extend(places_of(flight))
    flight = tug(forest, aim.weight, hanging, at(hanging.end.x, 2.2))
    expect_drawn_over(flight, hanging)
    expect_cord_follows_weight(flight, forest, frame_limit: most_frames, earlier: journey)
  }
}

test "in any canopy, the cord follows the weight through a throw and its tugs, to a clear drop" (
  spots: List<(u8, u8)>,
  wind: Wind,
  aim: Aim,
) {
  throw_and_tug_in_canopy(spots, wind, aim)
}

test "a weight that bounces down through seven limbs, for over ten seconds, comes to rest" {
  spots: List<(u8, u8)> = [(18, 30), (84, 22), (33, 22), (26, 9), (29, 0), (27, 21), (30, 15)]
  throw_and_tug_in_canopy(spots, 1, Aim { weight: :pebble, angle: 68, power: 92 })
}

test "the weight still hangs plumb if its last nudge changes the last limb" {
  limbs = [
    stout_limb_at(5.0 + 5.0 / 2.1, 9.6),
    stout_limb_at(5.0 + 3.0 / 2.1, 8.0),
    stout_limb_at(5.0 + 1.0 / 2.1, 10.4),
  ]
  (forest, aim) = (Forest { limbs }, Aim { weight: :pebble, angle: 85, power: 64 })
  expect_cord_follows_weight(fly(forest, aim), forest)
}

test "a limb that's exactly in line between two others is grazed, with a bend of no degrees" {
  limbs = [(0.0, 15.0), (2.0, 21.0), (4.0, 27.0)].map(
    ((across, up)) => stout_limb_at(5.0 + across / 2.1, 8.0 + up / 2.5)
  )
  (forest, aim) = (Forest { limbs, wind: 1 }, Aim { weight: :pebble, angle: 84, power: 93 })
  expect fly(forest, aim).cord().bends().map(bend => Int(bend.degrees)) == [12, 0, 158]
  expect_cord_follows_weight(fly(forest, aim), forest)
}
