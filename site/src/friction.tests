import ./limb { Bark, Limb }
import ./point { at }

fn bend(bark: Bark, degrees: u16) -> Bend {
  Bend {
    limb: Limb { center: at(9.0, 12.0), holds: 9, bark, side: :near },
    turn: :clockwise,
    degrees,
  }
}

expect friction_of(bend(:smooth, 0)) == 10
expect friction_of(bend(:rough, 75)) == 80
expect friction_of(bend(:mossy, 75)) == 140

test "friction is the sum of the bends, and grows by a twentieth for each meter that runs" {
  bends = [bend(:rough, 75), bend(:smooth, 75)]
  expect friction(bends, 0) == 120
  expect friction(bends, 100) == 126
  expect friction(bends, 1000) == 180
}

test "a light weight stalls on the way down, where a heavier one reaches the crew" {
  bends = [bend(:rough, 75), bend(:smooth, 75)]
  expect slide(:pebble, bends, 1220) == 500
  expect slide(:lime, bends, 1220) == 1000
}

test "a pull that only equals the friction moves nothing" {
  bends = [bend(:mossy, 75), bend(:smooth, 0)]
  expect friction(bends, 0) == 150
  expect slide(:pebble, bends, 1220) == 0
}

test "a weight that's already in reach stays where it is" {
  expect slide(:coconut, [], 0) == 0
  expect slide(:coconut, [], 220) == 0
  expect slide(:coconut, [], 221) == 1
}
