import ./limb { Kilograms, Limb, Side }
import ./point { at }

fn on(side: Side, holds: Kilograms) -> Bend {
  Bend {
    limb: Limb { center: at(9.0, 12.0), holds, bark: :rough, side },
    turn: :clockwise,
    degrees: 40,
  }
}

test "a limb that holds just a monkey's weight is strong enough" {
  expect try_bridge(:howler, [on(:near, 7), on(:far, 7)]) == :crossed
  expect try_bridge(:howler, [on(:near, 7), on(:far, 6)]) == :refused(1)
}

test "the monkeys point out the first weak limb, wherever it is" {
  expect try_bridge(:capuchin, [on(:near, 9), on(:near, 3), on(:far, 1), on(:far, 9)])
    == :refused(1)
  expect try_bridge(:capuchin, [on(:near, 3)]) == :refused(0)
}

test "a bridge has to begin in their tree and end in the fig tree" {
  expect try_bridge(:tamarin, []) == :leads_nowhere
  expect try_bridge(:tamarin, [on(:near, 9), on(:near, 9)]) == :leads_nowhere
  expect try_bridge(:tamarin, [on(:far, 9), on(:far, 9)]) == :leads_nowhere
  expect try_bridge(:tamarin, [on(:near, 9), on(:far, 9), on(:near, 9)]) == :leads_nowhere
}
