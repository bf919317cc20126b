// What's drawn of a throw, read back from the pixels.
import test_tabs { TestColor, css, wait }
import ../aim { Aim }
import ../monkeys { Species }
import ../samples { feeble, over_three, over_two }
import ./looking {
  bridge_rope, color_at, cord_yellow, headline, is_cracked_at, kinds_at, lime_green, mango_orange,
  on_perch, three, white,
}
import ./playing { after_throw, choose_weight, open_game, play, set_aim, visit_crossing }

with test_tabs

test "the guide's ring is drawn at the top of the arc, and sinks for a heavier weight" {
  tab = open_game()

  // At 60 degrees and 75%, the Lime peaks at (15.5, 13.2), and the Coconut at (12.3, 10.4).
  // The ring's radius is 0.42 m.
  expect color_at(tab, 15.55, 13.58) == white and color_at(tab, 12.4, 10.83).a == 0
  choose_weight(tab, :coconut)
  wait(500ms)
  expect color_at(tab, 15.55, 13.58).a == 0 and color_at(tab, 12.4, 10.83) == white
}

test "a limb that's too weak is painted with a crack, and a sound one isn't" {
  tab = open_game()
  visit_crossing(tab, "Deadwood Bend")
  expect is_cracked_at(tab, 17.01, 10.05) and not is_cracked_at(tab, 27.01, 13.07)
}

test "the weight is drawn where it lands, until the player aims again" {
  tab = open_game()
  play(tab, feeble)

  // It leaves at 9.12 m/s, and lands after 1.23 s, 9.7 m from the hand.
  expect color_at(tab, 12.35, 0.15) == lime_green
  choose_weight(tab, :mango)
  wait(500ms)
  expect color_at(tab, 12.35, 0.15) == lime_green
  tab.press("up")
  wait(500ms)
  expect color_at(tab, 12.45, 0.35).a == 0
  expect color_at(tab, 2.68, 1.92) == mango_orange
}

test "a weight that's above the picture is shown in a pin beneath it" {
  tab = open_game()
  set_aim(tab, Aim { weight: :lime, angle: 85, power: 100 })
  tab.click("Throw")

  // It's above the picture from 1.3 s until 3.3 s, and drifts from 5.2 m across to 9.2 m.
  wait(2500ms)
  row = List.filled_by(25, i => color_at(tab, 4.5 + 0.2 * F64(i), 21.9))
  expect row.count(color => color == lime_green) >= 3 and row.count(color => color == white) >= 2
  wait(2s)
  expect not List.filled_by(25, i => color_at(tab, 8.0 + 0.2 * F64(i), 21.9)).has(white)
}

test "the cord is drawn all the way down to a weight that has slid" {
  tab = open_game()
  play(tab, over_two)
  expect color_at(tab, 25.48, 4.0) == cord_yellow
}

test "the bridge is drawn between the limbs that the cord passed over, and no further" {
  tab = open_game()
  expect color_at(tab, 19.75, 11.73).a == 0
  aim = each(over_two, over_three)
  play(tab, aim)
  wait(10s)

  // Its lower rope lies along the tops of the limbs, and hides the yellow cord.
  expect color_at(tab, 19.75, 11.73) == bridge_rope
  expect color_at(tab, 29.5, 10.7) == if aim == over_three { bridge_rope } else { TestColor {} }
}

test "a bridge that bends counterclockwise is drawn up the limb's right, and down its left" {
  tab = after_throw("The Last Muriquis", Aim { weight: :pebble, angle: 74, power: 100 })
  expect tab.texts(css(".bends li > *")) == ["1", "Smooth, 198° bend, holds 5 kg", "89 g"]

  // The limb is at (6.5, 15), and 0.37 m in radius. The line rises to it at 71.7 degrees.
  expect color_at(tab, 6.68, 14.36) == bridge_rope and color_at(tab, 6.13, 14.36) == bridge_rope
  expect color_at(tab, 6.13, 8.0) == cord_yellow
  expect color_at(tab, 6.87, 8.0).a == 0

  // The ladder's other rope is 0.42 m further out, and nothing is drawn over the limb's face.
  expect color_at(tab, 6.5, 15.79) == bridge_rope and color_at(tab, 5.71, 15.0) == bridge_rope
  for (x, y) in [(6.5, 15.0), (6.35, 15.0), (6.65, 15.0), (6.5, 15.15), (6.5, 14.85)] {
    expect color_at(tab, x, y).a == 0
  }
}

test "once they've crossed, the monkeys are drawn among the figs and not on their perch" {
  tab = open_game()
  expect color_at(tab, 11.7, 5.7).a == 255 and color_at(tab, 34.8, 5.9).a == 0
  play(tab, over_two)
  wait(10s)
  expect color_at(tab, 11.7, 5.7).a == 0 and color_at(tab, 34.8, 5.9).a == 255

  // Each of the other two has a seat of its own.
  expect color_at(tab, 33.25, 5.8).a == 255 and color_at(tab, 31.7, 5.65).a == 255
}

test "the cones close the road until the monkeys are across" {
  tab = open_game()
  cone = TestColor { r: 0xff, g: 0x6a, b: 0x1f, a: 255 }
  play(tab, feeble)
  expect color_at(tab, 21.8, 1.25) == cone
  play(tab, over_two)
  expect color_at(tab, 21.8, 1.25).a == 0
}

test "if the bridge begins in the right tree, the leader is puzzled, and stays by the perch" {
  tab = after_throw("First Light", Aim { weight: :lime, angle: 42, power: 95 })
  expect headline(tab) == "That bridge doesn't lead to the figs."
  expect tab.texts(css(".bends li > *")) == [
    "1", "Smooth, 33° bend, holds 10 kg", "23 g",
    "2", "Smooth, 80° bend, holds 8 kg", "42 g",
  ]
  expect tab.texts(css(".tags li")) == ["10 kg", "1 10 kg", "2 8 kg"]

  // It has gone only to the root of the perch. A question mark is hollow where a "!" has its stem.
  expect kinds_at(tab, [(9.77, 4.97)]) == [Species.tamarin]
  expect color_at(tab, 9.857, 6.464) == TestColor { r: 0x1b, g: 0x12, b: 0x10, a: 255 }
  expect color_at(tab, 9.73, 6.44) == white
  wait(2s)
  expect on_perch(tab) == three(:tamarin)
}

// test/reduced_motion.py sees that the rest of the picture keeps still.
test "with reduced motion, the weight is still seen to fly, and the monkeys to cross" {
  set_time_limit(120s)
  tab = open_game()
  tab.set_reduced_motion(true)
  tab.reload()
  visit_crossing(tab, "Night Shift")
  set_aim(tab, Aim { weight: :mango, angle: 66, power: 94 })
  tab.click("Throw")

  // It leaves at 8.14 m/s across and 18.29 m/s up.
  wait(1s)
  expect color_at(tab, 10.8, 15.3) == mango_orange
  wait(1s)
  expect color_at(tab, 10.8, 15.3).a == 0 and color_at(tab, 18.95, 18.85) == mango_orange
  expect on_perch(tab) == three(:night_monkey)
  wait(20s)
  expect headline(tab) == "The night monkeys are across!" and on_perch(tab) == []
  expect kinds_at(tab, [(34.85, 5.95)]) == [Species.night_monkey]
}
