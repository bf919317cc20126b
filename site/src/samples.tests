// The throws that several files of tests share.
import ./aim { Aim }

// This falls short of every limb.
pub const feeble = Aim { weight: :lime, angle: 30, power: 40 }

// First Light has limbs at (14.5, 11.5), (25, 11) and (34, 9.5). One throw is 13.7, 14.3 and 7.4 m
// up as it passes them, and the other is still 13.4 m up at the third.
pub const over_two = Aim { weight: :lime, angle: 56, power: 85 }
pub const over_three = Aim { weight: :lime, angle: 56, power: 92 }

// The howlers at Deadwood Bend refuse these. One tug mends the first, and two the second.
pub const a_limb_too_far = Aim { weight: :lime, angle: 60, power: 96 }
pub const two_limbs_too_far = Aim { weight: :lime, angle: 62, power: 100 }

// They refuse this too, and a tug leaves the Pebble dangling.
pub const light_and_far = Aim { weight: :pebble, angle: 62, power: 96 }

// This wins The Two Forks, by a bridge that the neighbors refuse.
pub const through_both_forks = Aim { weight: :mango, angle: 59, power: 91 }

// The caption at Deadwood Bend, while the cord is a limb too far.
pub const refusing_limb_3: List<Text> = [
  "The howler monkeys won't set foot on it.",
  "Limb 3 holds 2 kg, and they weigh 7 kg each.",
]
