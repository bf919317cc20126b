// How the player throws: the angle above the ground, and the share of their strength.
import ./forest { hand }
import ./point { Point, at, toward }
import ./weight { Weight }

pub const gravity = 9.8

pub const lowest_angle = 30
pub const highest_angle = 85
pub const least_power = 40

pub type Angle = Int where lowest_angle <= it <= highest_angle
pub type Power = Int where least_power <= it <= 100

pub data Aim { weight: Weight, angle: Angle, power: Power }

pub fn Aim.velocity(self) -> Point {
  toward(F64(@angle).to_radians()) * (@weight.top_speed * F64(@power) / 100.0)
}

// The aim whose arc peaks nearest to `peak` in still, open air. If the weight is too heavy to get
// there, it's thrown that way at full power.
pub fn aim_at(peak: Point, weight: Weight) -> Aim {
  rise = max(peak.y - hand.y, 0.1)
  upward = (2.0 * gravity * rise).sqrt()
  velocity = at((peak.x - hand.x) * gravity / upward, upward)
  Aim {
    weight,
    angle: velocity.heading().to_degrees().round().to_int_clamped(lowest_angle, highest_angle),
    power: (100.0 * velocity.length() / weight.top_speed).round().to_int_clamped(least_power, 100),
  }
}

pub fn Aim.nudged(self, degrees: Int = 0, percent: Int = 0) -> Aim {
  Aim {
    weight: @weight,
    angle: (@angle + degrees).clamp(lowest_angle, highest_angle),
    power: (@power + percent).clamp(least_power, 100),
  }
}

// To peak 20 m across and 10 m up takes 14 m/s each way, which is 19.8 m/s at 45 degrees.
expect aim_at(at(22.6, 12.0), :coconut) == Aim { weight: :coconut, angle: 45, power: 100 }
expect aim_at(at(22.6, 12.0), :pebble) == Aim { weight: :pebble, angle: 45, power: 81 }
expect aim_at(at(-5.0, -5.0), :lime) == Aim { weight: :lime, angle: 85, power: 100 }
