// Everything that a flying weight can meet.
import ./limb { Limb }
import ./point { Point, at }

pub const forest_width = 40.0

// Where the weight leaves the thrower's hand.
pub const hand = at(2.6, 2.0)

// A ball of leaves, which slows a weight but doesn't hold the cord.
pub data Thicket { center: Point, radius: F64 }

// The wind is in kilometers an hour, and blows to the right if it's positive.
pub data Forest { limbs: List<Limb>, thickets: List<Thicket> = [], wind: Int = 0 }

pub fn Forest.has_leaves_at(self, place: Point) -> Bool {
  @thickets.any(thicket => thicket.center.distance_to(place) < thicket.radius)
}
