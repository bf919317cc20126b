// How far a hanging weight slides. Forces are in grams and lengths in centimeters, all whole, so
// that the rule is exact.
import ./limb { Bend }
import ./weight { Weight }

pub type Centimeters = Int where 0 <= it <= 10_000

// The crew can catch a weight that's this far above the ground.
pub const reach = 220

// Even a limb that barely turns the cord rubs as much as a bend of this many degrees.
const rubbing_degrees = 25

// A running cord saws into the bark, and its friction has doubled once this much has run.
const doubling_run = 2000

pub fn friction_of(bend: Bend) -> Int {
  claim result > 0

  // It's 0.4, 0.8 or 1.4 g for each degree and for 25 more, rounded down to a whole gram.
  spec tenths = (bend.degrees + 25) * match bend.limb.bark {
    :smooth => 4
    :rough => 8
    :mossy => 14
  }

  claim 10 * result <= tenths < 10 * (result + 1)

  bend.limb.bark.grip * (Int(bend.degrees) + rubbing_degrees) / 10
}

// The friction of all the bends, once `run` centimeters of cord have slid over them.
pub fn friction(bends: [Bend], run: Centimeters) -> Int {
  // It grows by a twentieth for each 100 cm, and is rounded down again.
  claim result == bends.sum(friction_of) * (20 * 100 + run) / (20 * 100)

  unworn = bends.sum(friction_of)
  unworn + unworn * run / doubling_run
}

// The slide and the report's bar both ask this, so they can't disagree about a tie.
pub fn beats_friction(weight: Weight, bends: [Bend], run: Centimeters) -> Bool {
  claim result == (weight.grams > friction(bends, run))

  friction(bends, run) < weight.grams
}

// How far a weight that hangs at `height` slides, before it stalls or the crew catches it.
pub fn slide(weight: Weight, bends: [Bend], height: Centimeters) -> Centimeters {
  // It moves each centimeter only if its pull exceeds the friction there.
  claim every run in 0..result { weight.grams > friction(bends, run) }

  // It stops short of the crew only where its pull no longer does.
  claim height - result <= reach or weight.grams <= friction(bends, result)

  // It never slides past the crew's hands.
  claim result == 0 or height - result >= reach

  var run: Centimeters = 0
  while height - run > reach and beats_friction(weight, bends, run) { run += 1 }
  run
}

pub proof fn every_limb_adds_friction(bends: [Bend], more: [Bend], run: Centimeters) {
  require more.size == bends.size + 1 and identical(more[..bends.size], bends)
  claim friction(more, run) > friction(bends, run)
}

// A player who brings a heavier weight to the same cord is never worse off for it.
pub proof fn heavier_slides_as_far(
  light: Weight,
  heavy: Weight,
  bends: [Bend],
  height: Centimeters,
) {
  require light.grams <= heavy.grams
  claim slide(heavy, bends, height) >= slide(light, bends, height)
}

// A weight that has stalled couldn't have gone on from any lower down.
pub proof fn sliding_never_eases_friction(bends: [Bend], run: Centimeters, further: Centimeters) {
  require run <= further
  claim friction(bends, run) <= friction(bends, further)
}
