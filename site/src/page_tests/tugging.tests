// Tugging, as a player meets it.
import test_tabs { BrowserTab, TestColor, becomes_true, css, role, wait }
import ../aim { Aim }
import ../monkeys { Species }
import ../samples { a_limb_too_far, light_and_far, refusing_limb_3, two_limbs_too_far }
import ./looking {
  angle_and_power, bridge_rope, caption, chosen_weights, color_at, cord_yellow, headline, kinds_at,
  lime_green, mango_orange, on_perch, pebble_blue, shows_throws, three, tug_blue, tug_plan,
}
import ./playing {
  after_throw, choose_weight, expect_no_tug, miss_at_one_too_far, open_game, point_to, set_aim,
  skip_to_end, tug_back, visit_crossing,
}

with test_tabs

const two_sound_bends: List<Text> = [
  "1", "Rough, 46° bend, holds 11 kg", "56 g",
  "2", "Smooth, 90° bend, holds 9 kg", "46 g",
]

test "a tug takes the cord off the weak limb, and wins in two throws" {
  tab = after_throw("Deadwood Bend", a_limb_too_far)
  expect caption(tab) == refusing_limb_3
  expect tug_plan(tab)
    == ["The Lime will go up, over limb 3.", "The crew has it, so you can choose another."]
  tug_back(tab)
  expect tab.texts(css(".bends li > *")) == two_sound_bends
  expect headline(tab) == "The howler monkeys are across!" and shows_throws(tab, "2 throws")
  expect tab.is_visible(role(:img, "3 of 3 stars"))
  expect_no_tug(tab)

  tab.reload()
  tab.click("Crossings")
  expect tab.has_text(css(".map button", showing: "Deadwood Bend"), "★★★")
  expect tab.texts(css(".map .earned")).filter(stars => not stars.is_empty()) == ["★★★"]
}

test "a tugged cord settles on limbs that it had spanned, and a second tug wins two stars" {
  tab = after_throw("Deadwood Bend", two_limbs_too_far)
  expect tab.texts(css(".tags li")) == ["1 11 kg", "3 kg", "4 kg", "9 kg", "2 kg", "2 3 kg"]
  tab.press("b")
  skip_to_end(tab)
  expect tab.texts(css(".bends span:not(.order)")) == [
    "Rough, 46° bend, holds 11 kg",
    "Smooth, 16° bend, holds 9 kg",
    "Rough, 74° bend, holds 2 kg",
  ]
  expect tab.texts(css(".tags li")) == ["1 11 kg", "3 kg", "4 kg", "2 9 kg", "3 2 kg", "3 kg"]
  expect caption(tab) == refusing_limb_3
  tug_back(tab)
  expect tab.texts(css(".bends li > *")) == two_sound_bends
  expect shows_throws(tab, "3 throws") and tab.is_visible(role(:img, "2 of 3 stars"))
}

test "a weight that dangles goes up as it is, and the choice waits" {
  tab = after_throw("Deadwood Bend", light_and_far)
  expect caption(tab)[1] == "Limb 2 holds 3 kg, and they weigh 7 kg each."
  tug_back(tab)
  expect tab.texts(css(".bar b")) == ["150 g", "151 g"]
  expect tab.texts(css(".sawing > *")) == ["Sawing in, after 0 cm", "0 g"]
  expect tug_plan(tab)
    == ["The Pebble will go up, over limb 3.", "It's out of reach, so it can't be changed."]

  dangling = caption(tab)
  choose_weight(tab, :coconut)
  expect caption(tab) == dangling and tab.count(css(".tug-plan .bag-pebble")) == 1
  expect tug_plan(tab)
    == ["The Pebble will go up, over limb 3.", "It's out of reach, so the Coconut has to wait."]
  tug_back(tab)
  expect tab.texts(css(".pull b")) == ["150 g"]
    and headline(tab) == "The howler monkeys are across!"
  expect chosen_weights(tab) == ["Coconut"]
}

test "a weight that the crew holds is changed for the chosen one, which is free" {
  tab = after_throw("Deadwood Bend", light_and_far)
  if each(true, false) { choose_weight(tab, :mango) } else { tab.press("3") }
  expect tab.count(css(".tags .order")) == 2 and shows_throws(tab, "1 throw")
  expect tab.texts(css(".pull b")) == ["150 g"] and tab.count(css(".tug-plan .bag-mango")) == 1
  expect tug_plan(tab)
    == ["The Mango will go up, over limb 2.", "The crew will tie it on in place of the Pebble."]
  tug_back(tab)
  expect tab.texts(css(".pull b")) == ["350 g"]
  expect tab.texts(css(".bends b")) == ["56 g", "16 g", "79 g"] and caption(tab) == refusing_limb_3
}

test "a tug frees a weight that has stalled, and the sawing in starts from nothing" {
  tab = after_throw("Moss Hollow", Aim { weight: :mango, angle: 55, power: 100 })
  expect headline(tab) == "The Mango dangles 2.2 m out of reach."
    and tab.count(css(".bends li")) == 4
  tab.click("Tug back")
  expect becomes_true(10s, () => headline(tab) == "The cord is around 3 limbs.")
  expect tab.texts(css(".bends li > *")) == [
    "1", "Rough, 17° bend, holds 9 kg", "33 g",
    "2", "Mossy, 32° bend, holds 7 kg", "79 g",
    "3", "Mossy, 83° bend, holds 8 kg", "151 g",
  ]
  expect tab.texts(css(".sawing > *")) == ["Sawing in, after 0 cm", "0 g"]
  expect tab.texts(css(".bar b")) == ["350 g", "263 g"]
  wait(15s)
  expect headline(tab) == "The capuchins are across!"
}

test "a cord that's tugged off its only limb comes free" {
  tab = after_throw("First Light", Aim { weight: :lime, angle: 60, power: 80 })
  expect headline(tab) == "That bridge doesn't lead to the figs."
  tug_back(tab)
  expect headline(tab) == "The cord came free." and shows_throws(tab, "2 throws")
  expect_no_tug(tab)
}

test "there's no tug before a throw, during one, or once the cord is reeled in" {
  tab = open_game()
  visit_crossing(tab, "Deadwood Bend")
  expect_no_tug(tab)
  set_aim(tab, a_limb_too_far)
  tab.click("Throw")
  wait(1s)
  expect_no_tug(tab)
  wait(15s)
  expect caption(tab) == refusing_limb_3 and tab.is_visible("Tug back")
  tab.press(each("up", "left"))
  expect tab.count(css(".tags .order")) == 0 and shows_throws(tab, "1 throw")
  expect_no_tug(tab)
}

test "asking for more than full power changes nothing, and leaves the tug on offer" {
  tab = after_throw("Deadwood Bend", two_limbs_too_far)
  tab.press("right")
  expect tab.is_visible("Tug back")
}

test "the page tells the story of a tug, during which there's no other tug or choice" {
  tab = after_throw("Deadwood Bend", a_limb_too_far)
  choose_weight(tab, :mango)
  tab.click("Tug back")
  expect tab.count(css(".bends")) == 0 and tab.count(css(".order")) == 0

  var story = List<Text>()
  while tab.is_visible("Skip ahead") {
    if not story.has(headline(tab)) {
      story.push(headline(tab))
      tab.press("1")
      expect_no_tug(tab)
    }

    expect tab.stored(:local, "progress") is none
    wait(250ms)
  }

  expect story == [
    "The crew lowers the bridge.",
    "The crew ties on the Mango.",
    "The crew draws the Mango back over the limb…",
    "The Mango drops…",
    "The cord is around 2 limbs.",
    "Caught it!",
    "The howler monkeys take a look…",
  ]
  expect chosen_weights(tab) == ["Mango"]
  expect tab.stored(:local, "progress") is not none
}

// An arrow passes 1.15 m above a marked limb. These are the two that are furthest right.
fn marked_limbs(tab: BrowserTab) -> List<F64> {
  [(32.8, 12.95), (35.0, 17.48)]
    .filter(((x, y)) => color_at(tab, x, y) == tug_blue)
    .map(((x, _)) => x)
}

test "the limb that a tug would go over is marked for as long as that's on offer" {
  set_time_limit(120s)
  tab = after_throw("Deadwood Bend", two_limbs_too_far)
  expect marked_limbs(tab) == [35.0]

  // The arrow's head is on the left.
  expect color_at(tab, 33.66, 17.0) == tug_blue and color_at(tab, 36.34, 17.0) != tug_blue
  tab.click("Tug back")
  wait(500ms)
  expect marked_limbs(tab) == []
  skip_to_end(tab)
  expect marked_limbs(tab) == [32.8]
  tab.press("up")
  wait(500ms)
  expect marked_limbs(tab) == []
}

test "a tug is drawn from the old bridge and weight, through to the new ones" {
  set_time_limit(120s)
  tab = after_throw("Deadwood Bend", a_limb_too_far)
  choose_weight(tab, :mango)
  tab.click("Tug back")
  wait(500ms)
  expect color_at(tab, 16.0, 13.495) == bridge_rope and color_at(tab, 33.15, 2.12) == lime_green
  wait(1250ms)
  expect color_at(tab, 16.0, 13.495) == cord_yellow and color_at(tab, 33.15, 2.12) == mango_orange

  // The weight has gone from the crew's hands, and the cord from below it.
  wait(1500ms)
  expect color_at(tab, 33.15, 2.4).a == 0 and color_at(tab, 33.1, 4.0).a == 0
  skip_to_end(tab)
  expect color_at(tab, 16.0, 13.495) == bridge_rope and color_at(tab, 27.5, 2.12) == mango_orange
  expect color_at(tab, 30.0, 12.6).a == 0
}

test "a press on the picture reels the cord in, even if the aim stays the same" {
  tab = open_game()
  miss_at_one_too_far(tab)
  point_to(tab, 21.2, 18.1)
  tab.pointer_down()
  tab.pointer_up()
  expect angle_and_power(tab) == ["60°", "90%"] and shows_throws(tab, "1 throw")
  expect_no_tug(tab)
}

test "a leader that's up the trunk when a tug begins climbs down, while the bridge is lowered" {
  tab = after_throw("Deadwood Bend", a_limb_too_far)
  expect kinds_at(tab, [(10.23, 11.6)]) == [Species.howler] and on_perch(tab).size == 2
  tab.click("Tug back")

  // It runs at 7 m/s, on the left of the trunk.
  fur = TestColor { r: 0xa8, g: 0x43, b: 0x1c, a: 255 }
  trunk = [(9.5, 10.75), (9.38, 9.0), (9.26, 7.25), (9.14, 5.5)]
  var heights = List<F64>()
  for _ in 0..4 {
    wait(250ms)
    expect headline(tab) == "The crew lowers the bridge."
    heights.extend(trunk.filter(((x, y)) => color_at(tab, x, y) == fur).map(((_, y)) => y))
  }

  expect heights == [10.75, 9.0, 7.25, 5.5]
  wait(1s)
  expect on_perch(tab) == three(:howler)
}

test "a cord that hangs from the left of its limb is marked and tugged to the right" {
  tab = after_throw("The Last Muriquis", Aim { weight: :pebble, angle: 74, power: 100 })

  // The limb is at (6.5, 15), and the arrow's head is on its right.
  expect color_at(tab, 6.13, 8.0) == cord_yellow and color_at(tab, 6.2, 2.12) == pebble_blue
  expect color_at(tab, 7.88, 16.0) == tug_blue and color_at(tab, 5.12, 16.0) != tug_blue

  // The catcher in the blue helmet has come from 14.2 m, and the other has stayed at 26.2 m.
  expect color_at(tab, 5.65, 2.05) == TestColor { r: 0x4f, g: 0xb3, b: 0xe8, a: 255 }
  expect color_at(tab, 14.2, 2.05).a == 0 and color_at(tab, 26.2, 2.05).a == 255
  tug_back(tab)
  expect headline(tab) == "The cord came free." and shows_throws(tab, "2 throws")
  expect color_at(tab, 8.6, 0.12) == pebble_blue
}

test "after a tug, the faint dots still trace the throw, in the color of the weight that was thrown" {
  tab = after_throw("Deadwood Bend", light_and_far)
  choose_weight(tab, :mango)
  tug_back(tab)
  expect caption(tab) == refusing_limb_3 and color_at(tab, 33.15, 2.12) == mango_orange

  // The Pebble left the hand at 23.5 m/s and 62 degrees. The dots are 0.4 m apart.
  arc = List.filled_by(20, i => {
    across = 12.0 + 0.03 * F64(i)
    color_at(tab, 2.6 + across, 1.98 + 1.8807 * across - 0.04019 * across * across)
  })

  faint_blue = TestColor { r: 154, g: 205, b: 237, a: 224 }
  expect arc.count(color => color == faint_blue) >= 2

  // The Mango fell straight down from beside the limb at (35, 16).
  for i in 0..20 { expect color_at(tab, 34.424, 15.0 - 0.04 * F64(i)).a == 0 }
}
