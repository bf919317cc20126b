import ./plain_cord { expect_bends, limbs_passed_over, stays_clear }
import ./point { at }

// Its radius is 0.304 m.
fn thin_limb_at(x: F64, y: F64) -> Limb {
  Limb { center: at(x, y), holds: 2, bark: :rough, side: :near }
}

// Carries the cord's end in small steps from one corner to the next.
fn led_through(corners: [Point], limbs: [Limb]) -> Cord {
  var cord = Cord(corners[0])
  for i in 1..corners.size {
    for step in 1..=400 {
      cord.follow(corners[i - 1].mixed_with(corners[i], F64(step) / 400.0), limbs)
    }
  }

  cord
}

fn summary(cord: Cord) -> List<Text> {
  cord.bends().map(bend => "{bend.limb.center.x.to_fixed(0)} {bend.turn.name} {bend.degrees}")
}

test "a cord that's carried over two limbs bends around each, in order" {
  limbs = [thin_limb_at(20.0, 10.0), thin_limb_at(10.0, 10.0)]
  cord = led_through([at(0.0, 0.0), at(5.0, 15.0), at(25.0, 15.0), at(20.304, 5.0)], limbs)

  // It rises at 45 degrees, and 1.2 more to clear the limb's thickness. Then it's level, then
  // plumb.
  expect summary(cord) == ["10 clockwise 46", "20 clockwise 90"]
  expect cord.plumb_line().is_near(20.304, 1e-9)
}

test "a cord spans a low limb between two high ones, and passes beneath a higher one" {
  limbs = [
    thin_limb_at(10.0, 10.0), thin_limb_at(15.0, 8.0), thin_limb_at(16.0, 18.0),
    thin_limb_at(20.0, 10.0),
  ]
  cord = led_through([at(0.0, 0.0), at(5.0, 15.0), at(25.0, 15.0), at(20.304, 5.0)], limbs)
  expect summary(cord) == ["10 clockwise 46", "20 clockwise 90"]
}

test "a cord that's led under a limb and then upward bends the other way" {
  cord = led_through([at(0.0, 10.0), at(15.0, 5.0), at(10.304, 20.0)], [thin_limb_at(10.0, 10.0)])
  expect summary(cord) == ["10 counterclockwise 92"]
}

test "a cord that's carried back the way it came is straight again" {
  there = [at(0.0, 0.0), at(5.0, 15.0), at(25.0, 15.0), at(21.0, 5.0)]
  cord = led_through(there + there.reversed(), [thin_limb_at(10.0, 10.0), thin_limb_at(20.0, 10.0)])
  expect cord.bends().is_empty()
}

test "a cord that's wound around a limb counts the whole turn" {
  around = [at(5.0, 15.0), at(15.0, 15.0), at(15.0, 5.0), at(5.0, 5.0)]
  cord = led_through([at(0.0, 10.304)] + around + around[..2] + [at(10.304, 5.0)], [
    thin_limb_at(10.0, 10.0),
  ])
  expect summary(cord) == ["10 clockwise 450"]
}

type Lane = Int where 0 <= it <= 4

// The limbs stand roughly in a grid, and the cord's end wanders along the lanes between them.
test "however it's led, a taut cord passes over the limbs that its end did" (
  turns: List<(Lane, Lane)>,
) {
  var limbs = List<Limb>()
  for i in 0..16 {
    limbs.push(
      thin_limb_at(
        2.0 + 4.0 * F64(i % 4) + F64(i % 3) * 0.4,
        2.0 + 4.0 * F64(i / 4) - F64(i % 5) * 0.2,
      )
    )
  }

  var corners: List<Point> = [at(0.0, 0.0)]
  for (column, row) in turns[..min(turns.size, 8)] {
    corners.push(at(4.0 * F64(column), corners[corners.size - 1].y))
    corners.push(at(4.0 * F64(column), 4.0 * F64(row)))
  }

  cord = led_through(corners, limbs)
  taut = cord.points()
  expect_bends(taut, cord.bends(), limbs)
  expect limbs_passed_over(taut, limbs) == limbs_passed_over(corners, limbs)
  expect stays_clear(taut, limbs)
}

// A limb just above or below the line y = 10, which it misses by this many millimeters.
data Gate { is_above: Bool, millimeters: Clearance }
type Clearance = Int where -40 <= it <= 40
type Gates = List<Gate> where 2 <= it.size <= 6
type Stride = Int where 1 <= it <= 25

// The limbs are nearly in line with the cord, so one step of its end may lift it off some and catch
// it on others. There's just one taut line that passes each on the side that the end did.
test "when several limbs are met and left in one step, the cord is still the taut one" (
  gates: Gates,
  centimeters_a_step: Stride,
) {
  var limbs = List<Limb>(), way: List<Point> = [at(0.0, 10.0)]
  for i, gate in gates {
    (x, upward) = (4.0 * F64(i + 1), if gate.is_above { 1.0 } else { -1.0 })
    limbs.push(thin_limb_at(x, 10.0 + upward * (0.304 + F64(gate.millimeters) / 1000.0)))
    way.push(at(x, 10.0 - 0.5 * upward))
  }

  way.push(at(4.0 * F64(gates.size + 1), 10.0))
  var cord = led_through(way, limbs)
  for (direction, steps) in [(1.0, 6), (-1.0, 12), (1.0, 12)] {
    for _ in 0..steps {
      end = cord.end + at(0.0, direction * F64(centimeters_a_step) / 100.0)
      cord.follow(end, limbs)
      taut = cord.points()
      expect stays_clear(taut, limbs) and cord.wraps.all(wrap => wrap.swept >= -1e-9)
      expect limbs_passed_over(taut, limbs) == limbs_passed_over(way, limbs)
      expect_bends(taut, cord.bends(), limbs)
    }
  }
}
