// One throw and all that follows from it. The page works this out at once, and then plays it back,
// so the claims on this type hold for every throw that a player sees.
import ./aim { Aim }
import ./flight { Flight, fly }
import ./forest { Forest }
import ./friction { Centimeters, friction, reach, slide }
import ./limb { Bend, is_among }
import ./monkeys { Species, Verdict, try_bridge }

pub data Bridge { bends: List<Bend>, verdict: Verdict }

pub type Attempt {
  pub readonly forest: Forest,
  pub readonly aim: Aim,
  pub readonly species: Species,
  pub readonly flight: Flight,
  pub readonly bends: List<Bend>,
  // How high the weight hung before it began to slide, and how far it slid.
  pub readonly height: Centimeters,
  pub readonly slid: Centimeters,
  pub readonly bridge: Bridge?,
}
  // The flight is the one that this aim makes in this forest, and every limb is one of the
  // forest's.
  claim identical(@flight, fly(@forest, @aim))
  claim every bend in @bends { is_among(bend.limb, @forest.limbs) }

  // The slide begins where the flight left the weight, to the nearest centimeter.
  claim (F64(@height) - 100.0 * @flight.cord().end.y).abs() <= 0.5 + 1e-9

  // The friction comes from the bends that the cord was left with, and the bridge takes just those.
  claim identical(@bends, @flight.cord().bends())
  claim if @bridge is some(bridge) { identical(bridge.bends, @bends) }

  // The weight descends only while its pull exceeds that friction, and it doesn't stop any sooner.
  claim every run in 0..@slid { @aim.weight.grams > friction(@bends, run) }
  claim @height - @slid <= reach or @aim.weight.grams <= friction(@bends, @slid)

  // It never slides past the crew's hands, and so never into the ground.
  claim @slid == 0 or @height - @slid >= reach

  // There's a bridge exactly when the cord is over a limb and the crew can reach its end.
  claim (@bridge is not none) == (@bends.size > 0 and @height - @slid <= reach)

  // The monkeys refuse exactly those bridges that rest on a limb that's too weak for them.
  claim if @bridge is some(bridge) {
    (bridge.verdict is :refused(_))
      == any bend in bridge.bends { bend.limb.holds < @species.kilograms }
  }

  // They cross exactly those others that begin in their own tree and end in the fig tree.
  claim if @bridge is some(bridge) and bridge.verdict is not :refused(_) {
    (bridge.verdict == :crossed)
      == (@bends[0].limb.side == :near and @bends[@bends.size - 1].limb.side == :far)
  }

pub fn Attempt.new(forest: Forest, species: Species, aim: Aim) -> Attempt {
  claim identical(result.forest, forest) and result.aim == aim and result.species == species

  flight = fly(forest, aim)
  bends = flight.cord().bends()
  height =
    Centimeters((flight.cord().end.y * 100.0).round().to_int() else panic("a weight has a height"))
  slid = slide(aim.weight, bends, height)
  is_retrieved = bends.size > 0 and height - slid <= reach
  bridge = if is_retrieved {
    some(Bridge { bends, verdict: try_bridge(species, bends) })
  } else {
    none
  }

  Attempt { forest, aim, species, flight, bends, height, slid, bridge }
}

pub fn Attempt.is_crossed(self) -> Bool {
  claim result == (@bridge?.verdict == some(Verdict.crossed))

  // No monkey ever trusts its weight to a limb that can't hold it.
  claim if result {
    every wrap in @flight.cord().wraps { wrap.limb.holds >= @species.kilograms }
  }

  @bridge is some(bridge) and bridge.verdict == :crossed
}
