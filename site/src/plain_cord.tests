// A slow, plain account of which limbs a path has passed over. It knows nothing of tangents or
// turns, so the tests can hold a taut cord against it.
import ./limb { Limb }
import ./point { Point }

// Each time that the path crosses the sky above a limb, in order. Crossing and at once crossing
// back cancel out. One path can be pulled into the shape of another, without going through a limb,
// exactly when their lists are the same.
pub fn limbs_passed_over(path: [Point], limbs: [Limb]) -> List<(Int, Bool)> {
  var passed = List<(Int, Bool)>()
  for i in 1..path.size {
    for crossing in crossings(path[i - 1], path[i], limbs) {
      if passed.last() == some((crossing.0, not crossing.1)) {
        _ = passed.pop()
      } else {
        passed.push(crossing)
      }
    }
  }

  passed
}

// The limbs that one straight step passes over, each with whether it's going to the right.
fn crossings(from: Point, to: Point, limbs: [Limb]) -> List<(Int, Bool)> {
  var found = List<(F64, Int)>()
  for index, limb in limbs {
    // The nudge keeps two limbs, one above the other, from being crossed at the same moment.
    x = limb.center.x + 1e-7 * F64(index + 1)
    if (from.x < x) == (to.x < x) { continue }
    share = (x - from.x) / (to.x - from.x)
    if from.y + share * (to.y - from.y) > limb.center.y { found.push((share, index)) }
  }

  found.sort_with((a, b) => a.0 < b.0)
  found.map(((_, index)) => (index, from.x < to.x))
}

// Whether the path stays out of every limb, apart from cutting the corners of a curve.
pub fn stays_clear(path: [Point], limbs: [Limb]) -> Bool {
  for i in 1..path.size {
    if limbs.any(
      limb => limb.center.distance_to_segment(path[i - 1], path[i]) < limb.radius() - 0.01
    ) {
      return false
    }
  }

  true
}
