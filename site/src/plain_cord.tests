// A slow, plain account of which limbs a path has passed over. It only measures lists of points,
// and knows nothing of tangents, so the tests can hold a taut cord against it.
import ./limb { Bend, Limb, Turn }
import ./point { Point }

// Each time that the path crosses the sky above a limb, in order. Crossing and at once crossing
// back cancel out. One path can be pulled into the shape of another, without going through a limb,
// exactly when their lists are the same.
pub fn limbs_passed_over(path: [Point], limbs: [Limb]) -> List<(Int, Bool)> {
  var passed = List<(Int, Bool)>()
  for i in 1..path.size {
    for pass in passes(path[i - 1], path[i], limbs) {
      if passed.last() == some((pass.0, not pass.1)) { _ = passed.pop() } else { passed.push(pass) }
    }
  }

  passed
}

// The limbs that one straight step passes over, each with whether it's going to the right.
fn passes(from: Point, to: Point, limbs: [Limb]) -> List<(Int, Bool)> {
  var found = List<(F64, Int)>()
  for index, limb in limbs {
    // The nudge keeps two limbs, one above the other, from being crossed at the same moment.
    x = limb.center.x + 1e-7 * F64(index + 1)
    if (from.x < x) == (to.x < x) { continue }
    share = (x - from.x) / (to.x - from.x)
    if from.y + share * (to.y - from.y) > limb.center.y { found.push((share, index)) }
  }

  found.sort_with((a, b) => a.0 < b.0)
  found.map(((_, index)) => (index, from.x < to.x))
}

// Whether the path stays out of every limb, to within two microns. It may only cut the corners of
// a curve around that limb, and then by no more than a centimeter.
pub fn stays_clear(path: [Point], limbs: [Limb]) -> Bool {
  for i in 1..path.size {
    (from, to) = (path[i - 1], path[i])
    for limb in limbs {
      depth = limb.radius() - limb.center.distance_to_segment(from, to)
      if depth <= 2e-6 { continue }
      if depth > 0.01 or not is_on_rim(from, limb) or not is_on_rim(to, limb) { return false }
    }
  }

  true
}

fn is_on_rim(point: Point, limb: Limb) -> Bool {
  limb.center.distance_to(point).is_near(limb.radius(), 1e-9)
}

// Expects that the path is straight but for these bends, as a protractor would find them: around
// the same limbs, in the same order, on the same sides, and to the nearest degree.
pub fn expect_bends(path: [Point], bends: [Bend], limbs: [Limb]) {
  measured = measure_bends(path, limbs)
  expect measured.map(it => (it.limb, it.turn)) == bends.map(it => (it.limb, it.turn))
  for i, bend in bends { expect measured[i].degrees.is_near(F64(bend.degrees), 0.501) }
}

data MeasuredBend { limb: Limb, turn: Turn, degrees: F64 = 0.0 }

fn measure_bends(path: [Point], limbs: [Limb]) -> List<MeasuredBend> {
  var found = List<MeasuredBend>(), before = path[0]
  for i in 1..path.size - 1 {
    corner = path[i]
    if corner == path[i + 1] { continue }
    (inward, onward) = (corner - before, path[i + 1] - corner)
    before = corner
    limb =
      limbs.first_where(it => is_on_rim(corner, it)) else panic("the path has a corner in midair")

    if found.last()?.limb != some(limb) {
      is_on_right = degrees_left(inward, limb.center - corner) < 0.0
      found.push(MeasuredBend {
        limb,
        turn: if is_on_right { :clockwise } else { :counterclockwise },
      })
    }

    // Turning away from the limb counts against the bend, since a taut cord never does.
    edit bend = found[found.size - 1]
    bend.degrees += degrees_left(inward, onward)
      * (if bend.turn == :clockwise { -1.0 } else { 1.0 })
  }

  found
}

fn degrees_left(from: Point, to: Point) -> F64 {
  (from.x * to.y - from.y * to.x).atan2(from.x * to.x + from.y * to.y).to_degrees()
}
