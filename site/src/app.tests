import test_tabs { TestColor, css, wait }
import ./aim { Aim }
import ./page_tests/looking {
  angle_and_power, bridge_rope, chosen_weights, color_at, cord_yellow, headline, is_cracked_at,
  lime_green, mango_orange, picture, pixels_of, shows_throws, white,
}
import ./page_tests/playing {
  after_throw, choose_weight, open_game, play, point_to, set_aim, visit_crossing,
}
import ./samples { feeble, over_three, over_two }

with test_tabs

test "dragging places the top of the arc, and letting go throws" {
  tab = open_game()
  point_to(tab, 10.0, 8.0)
  tab.pointer_down()

  // A peak 20 m across and 10 m up takes 19.8 m/s at 45 degrees, and the Lime's best is 22.8.
  point_to(tab, 22.6, 12.0)
  expect angle_and_power(tab) == ["45°", "87%"] and shows_throws(tab, "0 throws")
  tab.pointer_up()
  expect shows_throws(tab, "1 throw") and tab.is_visible("Skip ahead")
}

test "a click aims without throwing" {
  tab = open_game()
  point_to(tab, 22.6, 12.0)
  tab.pointer_down()
  tab.pointer_up()
  expect angle_and_power(tab) == ["45°", "87%"] and shows_throws(tab, "0 throws")
}

test "Escape, or letting go by the ground, calls a throw off and restores the aim" {
  tab = open_game()
  point_to(tab, 10.0, 8.0)
  tab.pointer_down()
  point_to(tab, 22.6, 12.0)
  if each(true, false) { tab.press("escape") } else { point_to(tab, 20.0, 0.0) }
  tab.pointer_up()
  expect angle_and_power(tab) == ["60°", "75%"] and shows_throws(tab, "0 throws")
}

test "a second finger doesn't throw, and nor does a touch that's interrupted" {
  tab = open_game()
  (across, down) = pixels_of(tab, 22.6, 12.0)
  tab.finger_down(css(picture), 100.0, 100.0)
  tab.finger_move(css(picture), across, down)
  tab.finger_down(css(picture), 50.0, 50.0, finger: 2)
  tab.finger_up(finger: 2)
  expect angle_and_power(tab) == ["45°", "87%"]
  tab.cancel_touch()
  expect angle_and_power(tab) == ["60°", "75%"] and shows_throws(tab, "0 throws")
}

test "a finger that's still dragging when Throw is pressed doesn't aim or throw again" {
  tab = open_game()
  (across, down) = pixels_of(tab, 6.0, 4.0)
  tab.finger_down(css(picture), 100.0, 100.0)
  tab.finger_move(css(picture), across, down)
  tab.click("Throw")
  wait(5s)
  tab.finger_move(css(picture), 300.0, 200.0)
  tab.finger_up()
  expect shows_throws(tab, "1 throw") and headline(tab) == "The cord caught nothing."
}

test "the aim is locked while a throw plays, and free once it has failed" {
  tab = open_game()
  set_aim(tab, feeble)
  tab.click("Throw")
  expect tab.is_disabled("Angle") and tab.is_disabled("Mango, 350 g")
  wait(4s)
  expect tab.is_enabled("Angle") and tab.is_enabled("Throw")
}

test "the weight is drawn where it lands, until the player aims again" {
  tab = open_game()
  play(tab, feeble)

  // It leaves at 9.12 m/s, and lands after 1.23 s, 9.7 m from the hand.
  expect color_at(tab, 12.35, 0.15) == lime_green
  choose_weight(tab, :mango)
  wait(500ms)
  expect color_at(tab, 12.35, 0.15) == lime_green
  tab.press("up")
  wait(500ms)
  expect color_at(tab, 12.45, 0.35).a == 0
  expect color_at(tab, 2.68, 1.92) == mango_orange
}

test "the bridge is drawn between the limbs that the cord passed over, and no further" {
  tab = open_game()
  expect color_at(tab, 19.75, 11.73).a == 0
  aim = each(over_two, over_three)
  play(tab, aim)
  wait(10s)

  // Its lower rope lies along the tops of the limbs, and hides the yellow cord.
  expect color_at(tab, 19.75, 11.73) == bridge_rope
  expect color_at(tab, 29.5, 10.7) == if aim == over_three { bridge_rope } else { TestColor {} }
}

test "a bridge that bends counterclockwise is drawn up the limb's right, and down its left" {
  tab = after_throw("The Last Muriquis", Aim { weight: :pebble, angle: 74, power: 100 })
  expect tab.texts(css(".bends li > *")) == ["1", "Smooth, 198° bend, holds 5 kg", "89 g"]

  // The limb is at (6.5, 15), and 0.37 m in radius. The line rises to it at 71.7 degrees.
  expect color_at(tab, 6.68, 14.36) == bridge_rope and color_at(tab, 6.13, 14.36) == bridge_rope
  expect color_at(tab, 6.13, 8.0) == cord_yellow
  expect color_at(tab, 6.87, 8.0).a == 0

  // The ladder's other rope is 0.42 m further out, and nothing is drawn over the limb's face.
  expect color_at(tab, 6.5, 15.79) == bridge_rope and color_at(tab, 5.71, 15.0) == bridge_rope
  for (x, y) in [(6.5, 15.0), (6.35, 15.0), (6.65, 15.0), (6.5, 15.15), (6.5, 14.85)] {
    expect color_at(tab, x, y).a == 0
  }
}

test "once they've crossed, the monkeys are drawn among the figs and not on their perch" {
  tab = open_game()
  expect color_at(tab, 11.7, 5.7).a == 255 and color_at(tab, 34.8, 5.9).a == 0
  play(tab, over_two)
  wait(10s)
  expect color_at(tab, 11.7, 5.7).a == 0 and color_at(tab, 34.8, 5.9).a == 255

  // Each of the other two has a seat of its own.
  expect color_at(tab, 33.25, 5.8).a == 255 and color_at(tab, 31.7, 5.65).a == 255
}

test "the cones close the road until the monkeys are across" {
  tab = open_game()
  cone = TestColor { r: 0xff, g: 0x6a, b: 0x1f, a: 255 }
  play(tab, feeble)
  expect color_at(tab, 21.8, 1.25) == cone
  play(tab, over_two)
  expect color_at(tab, 21.8, 1.25).a == 0
}

test "a whole crossing can be played from the keyboard" {
  tab = open_game()
  for key in ["4", "2", "up", "left"] { tab.press(key) }
  for _ in 0..5 { tab.press("down") }
  for _ in 0..11 { tab.press("right") }
  expect angle_and_power(tab) == ["56°", "85%"]
  expect chosen_weights(tab) == ["Lime"]
  tab.press("t")
  wait(1s)
  tab.press("t")
  wait(1s)
  expect tab.is_focused("Next crossing")

  // The crossing is won, so there's nothing left to throw at.
  for key in ["t", "up"] { tab.press(key) }
  expect shows_throws(tab, "1 throw") and tab.is_visible("Next crossing")
}

test "an arrow key on a slider moves only that slider" {
  tab = open_game()
  tab.press_in("Angle", "right")
  expect angle_and_power(tab) == ["61°", "75%"]
}

test "opening the help calls off a drag, and keys don't reach the game behind it" {
  tab = open_game()
  point_to(tab, 10.0, 8.0)
  tab.pointer_down()
  point_to(tab, 22.6, 12.0)
  tab.press("?")
  tab.pointer_up()
  expect tab.is_visible("Throw, or skip ahead")
  tab.press("t")
  tab.press("escape")
  expect not tab.is_visible("Throw, or skip ahead")
  expect angle_and_power(tab) == ["60°", "75%"] and shows_throws(tab, "0 throws")
}

test "no run of random steps breaks the page" {
  set_time_limit(120s)
  open_game().run_random_steps(40)
}

test "the guide's ring is drawn at the top of the arc, and sinks for a heavier weight" {
  tab = open_game()

  // At 60 degrees and 75%, the Lime peaks at (15.5, 13.2), and the Coconut at (12.3, 10.4).
  // The ring's radius is 0.42 m.
  expect color_at(tab, 15.55, 13.58) == white and color_at(tab, 12.4, 10.83).a == 0
  choose_weight(tab, :coconut)
  wait(500ms)
  expect color_at(tab, 15.55, 13.58).a == 0 and color_at(tab, 12.4, 10.83) == white
}

test "the cord is drawn all the way down to a weight that has slid" {
  tab = open_game()
  play(tab, over_two)
  expect color_at(tab, 25.48, 4.0) == cord_yellow
}

test "a limb that's too weak is painted with a crack, and a sound one isn't" {
  tab = open_game()
  visit_crossing(tab, "Deadwood Bend")
  expect is_cracked_at(tab, 17.01, 10.05) and not is_cracked_at(tab, 27.01, 13.07)
}

test "pressing T in the middle of a drag makes one throw, and letting go doesn't make another" {
  tab = open_game()
  point_to(tab, 10.0, 8.0)
  tab.pointer_down()
  point_to(tab, 6.0, 4.0)
  tab.press("t")
  wait(5s)
  tab.pointer_up()
  expect shows_throws(tab, "1 throw") and headline(tab) == "The cord caught nothing."
}

test "a weight that's above the picture is shown in a pin beneath it" {
  tab = open_game()
  set_aim(tab, Aim { weight: :lime, angle: 85, power: 100 })
  tab.click("Throw")

  // It's above the picture from 1.3 s until 3.3 s, and drifts from 5.2 m across to 9.2 m.
  wait(2500ms)
  row = List.filled_by(25, i => color_at(tab, 4.5 + 0.2 * F64(i), 21.9))
  expect row.count(color => color == lime_green) >= 3 and row.count(color => color == white) >= 2
  wait(2s)
  expect not List.filled_by(25, i => color_at(tab, 8.0 + 0.2 * F64(i), 21.9)).has(white)
}
