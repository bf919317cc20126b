// The monkeys, and what they make of a bridge.
import ./limb { Bend, Limb }

// Their weights are rounded up. They cross well apart, so a limb only has to hold one of them at a
// time (`run_well_apart`, in spacing.stet).
pub table Species | label: Str             | kilograms: Int {
  tamarin         | "golden lion tamarins" | 1
  night_monkey    | "night monkeys"        | 2
  capuchin        | "capuchins"            | 4
  howler          | "howler monkeys"       | 7
  spider_monkey   | "spider monkeys"       | 9
  muriqui         | "muriquis"             | 12
}

// The monkeys, the tags, the report and the painter all ask this, so they can't disagree.
pub fn Species.is_too_heavy_for(self, limb: Limb) -> Bool {
  claim result == (limb.holds < @kilograms)

  @kilograms > limb.holds
}

// A refusal has the position, along the bridge, of the first limb that's too weak.
pub type Verdict = crossed | refused(Int) | leads_nowhere

// Whether a bridge with these bends leads from the monkeys' tree to the fig tree.
pub fn spans_road(bends: [Bend]) -> Bool {
  bends.size >= 2 and bends[0].limb.side == :near and bends[bends.size - 1].limb.side == :far
}

pub fn try_bridge(species: Species, bends: [Bend]) -> Verdict {
  spec is_sound = every bend in bends { bend.limb.holds >= species.kilograms }
  claim (result is :refused(_)) == not is_sound
  claim (result == :crossed) == (is_sound and spans_road(bends))
  claim if result is :refused(position) {
    0 <= position < bends.size
      and bends[position].limb.holds < species.kilograms
      and every earlier in 0..position { bends[earlier].limb.holds >= species.kilograms }
  }

  if bends.find_where(bend => species.is_too_heavy_for(bend.limb)) is some(position) {
    return :refused(position)
  }

  if spans_road(bends) { :crossed } else { :leads_nowhere }
}

// A player who keeps the cord off the limbs that are marked as weak is never refused, and no limb
// is marked that the monkeys would have trusted.
pub proof fn marks_are_honest(species: Species, bends: [Bend]) {
  claim (try_bridge(species, bends) is :refused(_))
    == any bend in bends { species.is_too_heavy_for(bend.limb) }
}
