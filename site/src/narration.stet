// The words that go with each moment of a throw or a tug.
import ./aim { Aim }
import ./attempt { Attempt, Bridge }
import ./friction { friction, reach }
import ./monkeys { Species }
import ./neighbors { Neighbors }
import ./replay { Stage }
import ./weight { Weight }

pub type Mood = calm | glad | sorry

pub data Caption { headline: Text, detail: Text = "", mood: Mood = :calm }

pub const aiming = Caption {
  headline: "Drag to place the top of your arc. Let go to throw.",
  detail: "The cord has to come down over a round limb in each tree. A tag says what its limb can hold.",
}

const open_road = "The road is open again, and the figs don't stand a chance."

pub fn caption_for(attempt: Attempt, stage: Stage) -> Caption {
  // It's glad of just those throws that the monkeys cross, and gives no ending away early.
  claim (result.mood == :glad) == (stage == :over and attempt.is_crossed())
  claim (result.mood == :calm) == (stage != :over)

  weight = attempt.weight
  match stage {
    :lowering => Caption { headline: "The crew lowers the bridge." }
    :tying => Caption { headline: "The crew ties on the {weight.label}." }
    :drawing => Caption { headline: "The crew draws the {weight.label} back over the limb…" }
    :flying if attempt.before is not none => Caption { headline: "The {weight.label} drops…" }
    :flying => Caption { headline: "The {weight.label} is away…" }
    :sliding => Caption {
      headline: "The cord is around {attempt.bends.size.with_noun("limb", "limbs")}.",
      detail: "Is {weight.grams} g enough to drag it down?",
    }
    :hauling => Caption { headline: "Caught it!", detail: "The crew hauls up the bridge." }
    :trying => Caption { headline: "The {attempt.species.label} take a look…" }
    :over => outcome_of(attempt)
  }
}

fn outcome_of(attempt: Attempt) -> Caption {
  if attempt.bridge is some(bridge) { return verdict_on(bridge, attempt.species) }
  if attempt.bends.is_empty() {
    if attempt.before is not none {
      return sorry("The cord came free.", "It isn't on any limb now, so it has to be thrown again.")
    }

    return sorry(
      "The cord caught nothing.",
      "The weight has to pass above a limb and drop beyond it.",
    )
  }

  weight = attempt.weight
  remedy = if weight == :coconut { "Try" } else { "Try a heavier weight, or" }
  sorry(
    "The {weight.label} dangles {distance(attempt.height - attempt.slid - reach)} out of reach.",
    "Its {weight.grams} g can't beat {friction(attempt.bends, attempt.slid)} g of friction. {remedy} fewer and smoother limbs.",
  )
}

fn verdict_on(bridge: Bridge, species: Species) -> Caption {
  match bridge.verdict {
    :crossed => Caption {
      headline: "The {species.label} are across!",
      detail: open_road,
      mood: :glad,
    }
    :refused(position) => sorry(
      "The {species.label} won't set foot on it.",
      "Limb {position + 1} holds {bridge.bends[position].limb.holds} kg, and they weigh {species.kilograms} kg each.",
    )
    :leads_nowhere => sorry(
      "That bridge doesn't lead to the figs.",
      "It has to begin in the left tree and end in the right one.",
    )
  }
}

pub fn caption_for_neighbors(neighbors: Neighbors, have_finished: Bool) -> Caption {
  claim (result.mood == :glad) == (have_finished and neighbors.span.bridge.verdict == :crossed)
  claim (result.mood == :calm) == not have_finished

  (species, bridge) = (neighbors.species, neighbors.span.bridge)
  if not have_finished {
    return Caption {
      headline: "The {species.label} have come to see the bridge…",
      detail: open_road,
    }
  }

  if bridge.verdict == :crossed {
    return Caption {
      headline: "The {species.label} are using it too!",
      detail: open_road,
      mood: :glad,
    }
  }

  refusal = verdict_on(bridge, species)
  Caption { ..refusal, detail: "{refusal.detail} Your win stands." }
}

// What a tug would do, now that the player has chosen this weight.
pub fn tug_plan(miss: Attempt, chosen: Weight) -> Caption {
  rising = miss.weight_to_tug(chosen)
  detail = if rising != chosen {
    "It's out of reach, so the {chosen.label} has to wait."
  } else if rising != miss.weight {
    "The crew will tie it on in place of the {miss.weight.label}."
  } else if miss.bridge is none {
    "It's out of reach, so it can't be changed."
  } else {
    "The crew has it, so you can choose another."
  }

  Caption { headline: "The {rising.label} will go up, over limb {miss.bends.size}.", detail }
}

// The chief can set the aim, but has to tell the player about the tug that follows it.
pub fn advice(aim: Aim, then_tug: Weight) -> Text {
  verb = if then_tug == aim.weight { "keep" } else { "choose" }
  "The chief says: throw the {aim.weight.label} at {aim.angle}° and {aim.power}%. Then {verb} the {then_tug.label}, and tug back."
}

fn sorry(take headline: Text, take detail: Text) -> Caption {
  Caption { headline, detail, mood: :sorry }
}

pub fn distance(centimeters: Int) -> Text {
  if centimeters < 100 { "{centimeters} cm" } else { "{(F64(centimeters) / 100.0).to_fixed(1)} m" }
}

pub fn wind_report(wind: Int) -> Text {
  if wind < 0 { "← {-wind} km/h headwind" } else { "{wind} km/h tailwind →" }
}

expect distance(4) == "4 cm" and distance(100) == "1.0 m" and distance(437) == "4.4 m"
expect wind_report(-16) == "← 16 km/h headwind" and wind_report(10) == "10 km/h tailwind →"
