import ./limb { Bark, Limb }
import ./point { at }

fn two_limbs(bark: Bark) -> Forest {
  Forest {
    limbs: [
      Limb { center: at(20.0, 13.0), holds: 5, bark, side: :far },
      Limb { center: at(10.0, 12.0), holds: 9, bark, side: :near },
    ],
  }
}

// These two fly the same arc, over both limbs.
const light_lob = Aim { weight: :pebble, angle: 70, power: 81 }
const heavy_lob = Aim { weight: :coconut, angle: 70, power: 100 }

test "a retrieved cord raises a bridge over its own limbs, in the order it met them" {
  attempt = Attempt(two_limbs(:smooth), :capuchin, light_lob)
  bridge = attempt.bridge else panic("there's no bridge")
  expect bridge.bends.map(bend => bend.limb.holds) == [9, 5]
  expect attempt.height - attempt.slid == reach and attempt.is_crossed()
}

test "on mossy limbs a light weight dangles, and a heavy one comes down" {
  light = Attempt(two_limbs(:mossy), :capuchin, light_lob)
  expect light.bends.size == 2 and light.slid == 0
  expect light.bridge is none and not light.is_crossed()
  expect Attempt(two_limbs(:mossy), :capuchin, heavy_lob).is_crossed()
}

test "heavier monkeys refuse the same bridge" {
  attempt = Attempt(two_limbs(:smooth), :howler, light_lob)
  expect attempt.bridge?.verdict == some(:refused(1)) and not attempt.is_crossed()
}

test "a cord that caught nothing raises no bridge" {
  attempt = Attempt(two_limbs(:smooth), :capuchin, Aim { weight: :lime, angle: 30, power: 40 })
  expect attempt.bends.is_empty() and attempt.slid == 0 and attempt.bridge is none
}
