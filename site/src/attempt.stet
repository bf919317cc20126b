// One throw or tug, and all that follows from it. The page works this out at once, and then plays
// it back, so the claims on this type hold for every one that a player sees.
import ./aim { Aim }
import ./flight { Flight, fly, tug }
import ./forest { Forest, hand }
import ./friction { Centimeters, friction, reach, slide }
import ./limb { Bend, is_among }
import ./monkeys { Species, Verdict, try_bridge }
import ./point { Point, at }
import ./weight { Weight }

pub data Bridge { bends: List<Bend>, verdict: Verdict }

pub type Attempt {
  pub readonly forest: Forest,
  // How the cord was thrown, however often it has been tugged since.
  pub readonly aim: Aim,
  pub readonly species: Species,
  // The attempt that this one was tugged back from. It's none for a throw.
  pub readonly before: Frozen<Attempt>?,
  // The weight that's on the cord.
  pub readonly weight: Weight,
  pub readonly flight: Flight,
  pub readonly bends: List<Bend>,
  // How high the weight hung before it began to slide, and how far it slid.
  pub readonly height: Centimeters,
  pub readonly slid: Centimeters,
  pub readonly bridge: Bridge?,
}
  // A throw's flight is the one that its aim makes in this forest.
  claim if @before is none {
    identical(@flight, fly(@forest, @aim)) and @weight == @aim.weight
  }

  // A tug carries on from a miss, with the cord and the weight just where that left them. So the
  // flights join up into one journey, all the way back to the throw.
  claim if @before is some(before) {
    identical(before.forest, @forest)
      and before.species == @species
      and before.aim == @aim
      and before.flight.cord().wraps.size > 0
      and before.bridge?.verdict != some(Verdict.crossed)
      and identical(
        @flight,
        tug(
          @forest,
          @weight,
          before.flight.cord(),
          before.flight.cord().end - at(0.0, F64(before.slid) / 100.0),
        ),
      )
  }

  // Nobody unties a weight that they can't reach.
  claim if @before is some(before) and before.weight != @weight {
    before.height - before.slid <= 220
  }

  // The cord still runs from the thrower's hand, and every limb is one of the forest's.
  claim identical(@flight.cord().start, hand) and @flight.cord().touches_only(@forest.limbs)
  claim every bend in @bends { is_among(bend.limb, @forest.limbs) }

  // The slide begins where the flight left the weight, to the nearest centimeter.
  claim (F64(@height) - 100.0 * @flight.cord().end.y).abs() <= 0.5 + 1e-9

  // The friction comes from the bends that the cord was left with, and the bridge takes just those.
  claim identical(@bends, @flight.cord().bends()) and @flight.cord().takes(@bends)
  claim if @bridge is some(bridge) { identical(bridge.bends, @bends) }

  // The weight descends only while its pull exceeds that friction, and it doesn't stop any sooner.
  claim every run in 0..@slid { @weight.grams > friction(@bends, run) }
  claim @height - @slid <= reach or @weight.grams <= friction(@bends, @slid)

  // It never slides past the crew's hands, and so never into the ground.
  claim @slid == 0 or @height - @slid >= reach

  // There's a bridge exactly when the cord is over a limb and the crew can reach its end.
  claim (@bridge is not none) == (@bends.size > 0 and @height - @slid <= reach)

  // The monkeys refuse exactly those bridges that rest on a limb that's too weak for them.
  claim if @bridge is some(bridge) {
    (bridge.verdict is :refused(_))
      == any bend in bridge.bends { bend.limb.holds < @species.kilograms }
  }

  // They cross exactly those others that begin in their own tree and end in the fig tree.
  claim if @bridge is some(bridge) and bridge.verdict is not :refused(_) {
    (bridge.verdict == :crossed)
      == (@bends[0].limb.side == :near and @bends[@bends.size - 1].limb.side == :far)
  }

pub fn Attempt.new(forest: Forest, species: Species, aim: Aim) -> Attempt {
  claim identical(result.forest, forest) and result.aim == aim and result.species == species
  claim result.before is none

  work_out(forest, species, aim, none, aim.weight)
}

// The crew draws the weight back over the last limb, having tied on the chosen one if it can.
pub fn Attempt.tugged(self, chosen: Weight) -> Attempt {
  require @can_be_tugged()
  claim result.before is some(before) and identical(before.value, self)
  claim result.weight == if @height - @slid <= reach { chosen } else { @weight }

  work_out(@forest, @species, @aim, Frozen.of(self), chosen)
}

fn work_out(
  forest: Forest,
  species: Species,
  aim: Aim,
  take before: Frozen<Attempt>?,
  chosen: Weight,
) -> Attempt {
  proved require match before {
    none => chosen == aim.weight
    some(miss) => miss.can_be_tugged()
      and identical(miss.forest, forest)
      and miss.species == species
      and miss.aim == aim
  }

  weight = if before is some(miss) { miss.weight_to_tug(chosen) } else { chosen }
  flight = match before {
    none => fly(forest, aim)
    some(miss) => tug(forest, weight, miss.flight.cord(), miss.resting_place())
  }

  bends = flight.cord().bends()
  height = to_centimeters(flight.cord().end.y)
  slid = slide(weight, bends, height)
  is_retrieved = bends.size > 0 and height - slid <= reach
  bridge = if is_retrieved {
    some(Bridge { bends, verdict: try_bridge(species, bends) })
  } else {
    none
  }

  Attempt { forest, aim, species, before, weight, flight, bends, height, slid, bridge }
}

fn to_centimeters(meters: F64) -> Centimeters {
  claim (F64(result) - 100.0 * meters).abs() <= 0.5 + 1e-9

  Centimeters((meters * 100.0).round().to_int() else panic("a weight has a height"))
}

pub fn Attempt.can_be_tugged(self) -> Bool {
  claim result == (@flight.cord().wraps.size > 0 and not @is_crossed())

  not @flight.cord().wraps.is_empty() and not @is_crossed()
}

// The tug and the page both ask this, so they can't disagree about which weight will go up.
pub fn Attempt.weight_to_tug(self, chosen: Weight) -> Weight {
  if @bridge is none { @weight } else { chosen }
}

// Where the weight is once it has slid.
pub fn Attempt.resting_place(self) -> Point { @flight.cord().end - at(0.0, F64(@slid) / 100.0) }

pub fn Attempt.is_crossed(self) -> Bool {
  claim result == (@bridge?.verdict == some(Verdict.crossed))

  // No monkey ever trusts its weight to a limb that can't hold it.
  claim if result {
    every wrap in @flight.cord().wraps { wrap.limb.holds >= @species.kilograms }
  }

  @bridge is some(bridge) and bridge.verdict == :crossed
}
