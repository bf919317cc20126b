// The limbs that a cord can catch on. Each points at the viewer, so it's a circle in the picture.
import ./point { Point }

pub type Kilograms = Int where 1 <= it <= 20

// A bark's grip is the grams of friction that it gives for each ten degrees of a bend.
pub table Bark | label: Str | grip: Int {
  smooth       | "Smooth"   | 4
  rough        | "Rough"    | 8
  mossy        | "Mossy"    | 14
}

// The monkeys live in the tree on the near side of the road, and the figs are on the far side.
pub type Side = near | far

pub data Limb { center: Point, holds: Kilograms, bark: Bark, side: Side }

// A stronger limb is thicker.
pub fn Limb.radius(self) -> F64 { 0.26 + 0.022 * F64(@holds) }

pub spec fn is_among(limb: Limb, limbs: [Limb]) -> Bool {
  any other in limbs { identical(other, limb) }
}

// A cord that runs to the right over the top of a limb turns clockwise.
pub type Turn = clockwise | counterclockwise

// A figure that's worked out for a clockwise bend is mirrored for the other kind by this.
pub fn Turn.sign(self) -> F64 {
  if self == :clockwise { 1.0 } else { -1.0 }
}

// A place where a taut cord bends around a limb. It's more than 360 degrees if it's wound around.
pub data Bend { limb: Limb, turn: Turn, degrees: u16 }
