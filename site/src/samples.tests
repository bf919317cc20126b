// The throws and bridges that several files of tests share.
import ./aim { Aim }
import ./attempt { Bridge }
import ./limb { Bend, Limb }
import ./point { at }
import ./span { Span }

// This falls short of every limb.
pub const feeble = Aim { weight: :lime, angle: 30, power: 40 }

// These two fly the same arc. Each leaves the hand at 19.8 m/s, to within a quarter of a percent.
pub const light_lob = Aim { weight: :pebble, angle: 70, power: 81 }
pub const heavy_lob = Aim { weight: :coconut, angle: 70, power: 100 }

// First Light has limbs at (14.5, 11.5), (25, 11) and (34, 9.5). One throw is 13.7, 14.3 and 7.4 m
// up as it passes them, and the other is still 13.4 m up at the third.
pub const over_two = Aim { weight: :lime, angle: 56, power: 85 }
pub const over_three = Aim { weight: :lime, angle: 56, power: 92 }

// The howlers at Deadwood Bend refuse these. One tug mends the first, and two the second.
pub const a_limb_too_far = Aim { weight: :lime, angle: 60, power: 96 }
pub const two_limbs_too_far = Aim { weight: :lime, angle: 62, power: 100 }

// They refuse this too, and a tug leaves the Pebble dangling.
pub const light_and_far = Aim { weight: :pebble, angle: 62, power: 96 }

// This wins The Two Forks, by a bridge that the neighbors refuse.
pub const through_both_forks = Aim { weight: :mango, angle: 59, power: 91 }

// The caption at Deadwood Bend, while the cord is a limb too far.
pub const refusing_limb_3: List<Text> = [
  "The howler monkeys won't set foot on it.",
  "Limb 3 holds 2 kg, and they weigh 7 kg each.",
]

pub fn sound_limb(x: F64, y: F64) -> Limb {
  Limb { center: at(x, y), holds: 20, bark: :smooth, side: if x < 20.0 { :near } else { :far } }
}

// A bridge that goes clockwise around these limbs, and that the monkeys accept.
pub fn trusted(limbs: [Limb], degrees: [u16]) -> Span {
  bends =
    List.filled_by(limbs.size, i => Bend { limb: limbs[i], turn: :clockwise, degrees: degrees[i] })
  Span(Bridge { bends, verdict: :crossed })
}
