// The shape of the two great trees. The weight flies in front of their trunks and boughs, so only
// the painter and the monkeys need this.
import ./crossing { trunk_x }
import ./limb { Limb, Side }
import ./path { curve }
import ./point { Point, at }

// The middle of a trunk, which sways a little on its way up.
pub fn on_trunk(side: Side, y: F64) -> Point {
  at(trunk_x(side) + 0.3 * (0.3 * y + trunk_x(side)).sin(), y)
}

// The bough that carries a limb, from the trunk outward.
pub fn bough_to(limb: Limb) -> List<Point> {
  reach = (limb.center.x - trunk_x(limb.side)).abs()
  root = on_trunk(limb.side, limb.center.y - 1.0 - 0.35 * reach)
  curve(root, at(root.x + 0.4 * (limb.center.x - root.x), limb.center.y - 0.5), limb.center)
}

// The low bough where the monkeys wait, or where the figs grow.
pub fn perch_on(side: Side) -> List<Point> {
  root = on_trunk(side, 4.4)
  curve(root, root + at(1.0, 1.1), root + at(6.0, 1.0))
}
