// Aiming and throwing, by a drag in the picture or by the keys.
import test_tabs { css, wait }
import ../samples { feeble }
import ./looking { angle_and_power, chosen_weights, headline, picture, pixels_of, shows_throws }
import ./playing { expect_no_tug, miss_at_one_too_far, open_game, point_to, set_aim }

with test_tabs

test "dragging places the top of the arc, and letting go throws" {
  tab = open_game()
  point_to(tab, 10.0, 8.0)
  tab.pointer_down()

  // A peak 20 m across and 10 m up takes 19.8 m/s at 45 degrees, and the Lime's best is 22.8.
  point_to(tab, 22.6, 12.0)
  expect angle_and_power(tab) == ["45°", "87%"] and shows_throws(tab, "0 throws")
  tab.pointer_up()
  expect shows_throws(tab, "1 throw") and tab.is_visible("Skip ahead")
}

test "a click aims without throwing" {
  tab = open_game()
  point_to(tab, 22.6, 12.0)
  tab.pointer_down()
  tab.pointer_up()
  expect angle_and_power(tab) == ["45°", "87%"] and shows_throws(tab, "0 throws")
}

test "Escape, or letting go by the ground, calls a throw off and restores the aim" {
  tab = open_game()
  point_to(tab, 10.0, 8.0)
  tab.pointer_down()
  point_to(tab, 22.6, 12.0)
  if each(true, false) { tab.press("escape") } else { point_to(tab, 20.0, 0.0) }
  tab.pointer_up()
  expect angle_and_power(tab) == ["60°", "75%"] and shows_throws(tab, "0 throws")
}

test "Escape leaves a weight that was chosen during the drag, and doesn't bring the cord back" {
  tab = open_game()
  miss_at_one_too_far(tab)
  point_to(tab, 10.0, 8.0)
  tab.pointer_down()
  point_to(tab, 22.6, 12.0)
  expect angle_and_power(tab) == ["45°", "87%"]
  for key in ["3", "escape"] { tab.press(key) }
  tab.pointer_up()
  expect angle_and_power(tab) == ["60°", "90%"] and chosen_weights(tab) == ["Mango"]
  expect shows_throws(tab, "1 throw")
  expect_no_tug(tab)
}

test "a second finger doesn't throw, and nor does a touch that's interrupted" {
  tab = open_game()
  (across, down) = pixels_of(tab, 22.6, 12.0)
  tab.finger_down(css(picture), 100.0, 100.0)
  tab.finger_move(css(picture), across, down)
  tab.finger_down(css(picture), 50.0, 50.0, finger: 2)
  tab.finger_up(finger: 2)
  expect angle_and_power(tab) == ["45°", "87%"]
  tab.cancel_touch()
  expect angle_and_power(tab) == ["60°", "75%"] and shows_throws(tab, "0 throws")
}

test "a finger that's still dragging when Throw is pressed doesn't aim or throw again" {
  tab = open_game()
  (across, down) = pixels_of(tab, 6.0, 4.0)
  tab.finger_down(css(picture), 100.0, 100.0)
  tab.finger_move(css(picture), across, down)
  tab.click("Throw")
  wait(5s)
  tab.finger_move(css(picture), 300.0, 200.0)
  tab.finger_up()
  expect shows_throws(tab, "1 throw") and headline(tab) == "The cord caught nothing."
}

test "pressing T in the middle of a drag makes one throw, and letting go doesn't make another" {
  tab = open_game()
  point_to(tab, 10.0, 8.0)
  tab.pointer_down()
  point_to(tab, 6.0, 4.0)
  tab.press("t")
  wait(5s)
  tab.pointer_up()
  expect shows_throws(tab, "1 throw") and headline(tab) == "The cord caught nothing."
}

test "opening the help calls off a drag, and keys don't reach the game behind it" {
  tab = open_game()
  point_to(tab, 10.0, 8.0)
  tab.pointer_down()
  point_to(tab, 22.6, 12.0)
  tab.press("?")
  tab.pointer_up()
  expect tab.is_visible("Throw, or skip ahead")
  tab.press("t")
  tab.press("escape")
  expect not tab.is_visible("Throw, or skip ahead")
  expect angle_and_power(tab) == ["60°", "75%"] and shows_throws(tab, "0 throws")
}

test "the aim is locked while a throw plays, and free once it has failed" {
  tab = open_game()
  set_aim(tab, feeble)
  tab.click("Throw")
  expect tab.is_disabled("Angle") and tab.is_disabled("Mango, 350 g")
  wait(4s)
  expect tab.is_enabled("Angle") and tab.is_enabled("Throw")
}

test "a whole crossing can be played from the keyboard" {
  tab = open_game()
  for key in ["4", "2", "up", "left"] { tab.press(key) }
  for _ in 0..5 { tab.press("down") }
  for _ in 0..11 { tab.press("right") }
  expect angle_and_power(tab) == ["56°", "85%"]
  expect chosen_weights(tab) == ["Lime"]
  tab.press("t")
  wait(1s)
  tab.press("t")
  wait(1s)
  expect tab.is_focused("Next crossing")

  // The crossing is won, so there's nothing left to throw at.
  for key in ["t", "up"] { tab.press(key) }
  expect shows_throws(tab, "1 throw") and tab.is_visible("Next crossing")
}
