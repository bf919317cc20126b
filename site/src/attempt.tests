import ./checks { expect_tug_carries_on }
import ./limb { Bark, Limb }
import ./samples { feeble, heavy_lob, light_and_far, light_lob, two_limbs_too_far }
import ./trail { trail }

// Either lob flies over both.
fn two_limbs(bark: Bark) -> Forest {
  Forest {
    limbs: [
      Limb { center: at(20.0, 13.0), holds: 5, bark, side: :far },
      Limb { center: at(10.0, 12.0), holds: 9, bark, side: :near },
    ],
  }
}

test "a retrieved cord raises a bridge over its own limbs, in the order it met them" {
  attempt = Attempt(two_limbs(:smooth), :capuchin, light_lob)
  bridge = attempt.bridge else panic("there's no bridge")
  expect bridge.bends.map(bend => bend.limb.holds) == [9, 5]
  expect attempt.height - attempt.slid == reach and attempt.is_crossed()
}

test "on mossy limbs a light weight dangles, and a heavy one comes down" {
  light = Attempt(two_limbs(:mossy), :capuchin, light_lob)
  expect light.bends.size == 2 and light.slid == 0
  expect light.bridge is none and not light.is_crossed()
  expect Attempt(two_limbs(:mossy), :capuchin, heavy_lob).is_crossed()
}

test "heavier monkeys refuse the same bridge" {
  attempt = Attempt(two_limbs(:smooth), :howler, light_lob)
  expect attempt.bridge?.verdict == some(:refused(1)) and not attempt.is_crossed()
}

test "a cord that caught nothing raises no bridge" {
  attempt = Attempt(two_limbs(:smooth), :capuchin, feeble)
  expect attempt.bends.is_empty() and attempt.slid == 0 and attempt.bridge is none
}

fn bends_of(attempt: Attempt) -> List<Text> {
  attempt.bends.map(bend => "{bend.limb.holds} kg {bend.degrees}°")
}

test "a tugged cord settles on limbs that it had spanned, and can be tugged off the weak one" {
  thrown = trail[2].attempt(two_limbs_too_far)
  expect thrown.bends.map(bend => bend.limb.holds) == [11, 3]

  once = thrown.tugged(:lime)
  expect bends_of(once) == ["11 kg 46°", "9 kg 16°", "2 kg 74°"]
  expect once.bridge?.verdict == some(:refused(2))

  twice = once.tugged(:lime)
  expect bends_of(twice) == ["11 kg 46°", "9 kg 90°"]
  expect twice.is_crossed() and not twice.can_be_tugged()
  for attempt in [once, twice] { expect_tug_carries_on(attempt) }
}

test "the chosen weight is tied on if the crew holds the cord's end, and not if that dangles" {
  thrown = trail[2].attempt(light_and_far)
  heavier = thrown.tugged(:mango)
  expect heavier.weight == :mango and heavier.bridge?.verdict == some(:refused(2))

  dangling = thrown.tugged(:pebble)
  expect friction(dangling.bends, 0) == 151 and dangling.slid == 0 and dangling.bridge is none
  expect dangling.tugged(:coconut).weight == :pebble and dangling.tugged(:coconut).is_crossed()
}

test "a cord that's tugged off its only limb comes free, and can't be tugged again" {
  freed = trail[0].attempt(Aim { weight: :lime, angle: 60, power: 80 }).tugged(:lime)
  expect freed.bends.is_empty() and freed.bridge is none and not freed.can_be_tugged()
  expect_tug_carries_on(freed)
}

// At The Two Forks, the limb at (13.5, 12.5) stands in the way of a cord that hangs from (13,
// 16.2).
test "where one limb stands right below another, each tug takes the cord to its other side" {
  var attempt = trail[3].attempt(Aim { weight: :pebble, angle: 61, power: 98 })
  for count in 0..20 {
    attempt = attempt.tugged(:pebble)
    expect bends_of(attempt)
      == if count % 2 == 0 { ["2 kg 135°", "8 kg 10°"] } else { ["2 kg 149°", "8 kg 4°"] }
    expect_tug_carries_on(attempt)
  }
}
