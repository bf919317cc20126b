// Double presses that close a dialog.
import test_tabs { BoundingBox, BrowserTab, css, wait }
import ./page_tests/looking { angle_and_power, chosen_weights, shows_throws }
import ./page_tests/playing {
  choose_weight, expect_miss_at_one_too_far, middle_of, miss_at_one_too_far, open_game,
  open_on_phone, play, point_to, press_twice, visit_crossing,
}
import ./samples { a_limb_too_far }

with test_tabs

type Pointer = mouse | finger

// A finger comes down a little way off the second time.
fn press_middle_twice(tab: BrowserTab, pointer: Pointer, box: BoundingBox) {
  match pointer {
    :mouse => press_twice(tab, :click(middle_of(box)))
    :finger => press_twice(tab, :tap(middle_of(box)), slip: 12.0)
  }
}

test "a double click on a dialog's Close leaves the aim and the tug" {
  set_time_limit(120s)
  tab = open_game()
  miss_at_one_too_far(tab)
  tab.click(each("How to play", "Crossings"))
  tab.double_click("Close")
  expect not tab.is_visible("Close")
  expect_miss_at_one_too_far(tab)
}

test "a double tap on a dialog's Close leaves the aim and the tug" {
  set_time_limit(120s)
  tab = open_on_phone()
  visit_crossing(tab, "Deadwood Bend")
  wait(1s)
  play(tab, a_limb_too_far)
  tab.tap(each("How to play", "Crossings"))
  wait(1s)
  press_middle_twice(tab, :finger, tab.bounding_box("Close"))
  expect not tab.is_visible("Close") and angle_and_power(tab) == ["60°", "96%"]
  expect shows_throws(tab, "1 throw") and tab.is_visible("Tug back")
}

test "a double click on a card opens its crossing at the usual aim, and soon a drag throws" {
  set_time_limit(120s)
  tab = open_game()
  name = each("Windy Ridge", "Green Curtain")
  tab.click("Crossings")
  tab.double_click(css(".map button", showing: name))
  expect tab.has_text(css(".brief h2"), name) and shows_throws(tab, "0 throws")
  expect angle_and_power(tab) == ["60°", "75%"]
  wait(1s)

  // The drag starts where the card was.
  tab.pointer_down()
  point_to(tab, 22.6, 12.0)
  tab.pointer_up()
  expect angle_and_power(tab) == ["45°", "87%"] and shows_throws(tab, "1 throw")
}

test "a double press outside a dialog only closes it, whatever lies beneath" {
  set_time_limit(240s)
  tab = open_game()
  tab.resize(1600, 1000)
  miss_at_one_too_far(tab)
  pointer = each(Pointer.all)
  shown = tab.screen()

  // The window is wide enough that the dialog covers the middle of none of these.
  for beneath in tab.bounding_boxes(css("h1, button, input, .tags li:first-child, .bends")) {
    tab.press_in("Mute", "c")
    wait(1s)
    press_middle_twice(tab, pointer, beneath)
    wait(1s)
    expect tab.screen() == shown and tab.is_focused("Mute")
  }
}

test "a double press on any card of the map only goes to that crossing" {
  set_time_limit(240s)
  (pointer, (width, height)) = each((Pointer.mouse, (1280, 800)), (Pointer.finger, (390, 1100)))
  tab = open_game()
  tab.resize(width, height)
  for card, label in "1 2 3 4 5 6 7 8 9 10 T1 T2 T3".split(' ').list() {
    tab.click("Crossings")
    wait(1s)
    press_middle_twice(tab, pointer, tab.bounding_boxes(css(".map button"))[card])
    wait(1s)
    expect tab.texts(css(".brief .number")) == ["{label}"] and not tab.is_visible("Close")
    expect chosen_weights(tab) + angle_and_power(tab) == ["Lime", "60°", "75%"]
    expect shows_throws(tab, "0 throws")
  }
}

test "a key that's pressed twice only closes the dialog, whatever gets the focus back" {
  set_time_limit(240s)
  tab = open_game()
  miss_at_one_too_far(tab)
  key = each("enter", "space", "escape")
  shown = tab.screen()
  for control in ["Throw", "Tug back", "Mango, 350 g", "Crossings", "Angle"] {
    tab.press_in(control, "?")
    press_twice(tab, :key(key))
    wait(1s)
    expect tab.screen() == shown and tab.is_focused(control)
  }

  tab.press_in("Tug back", "enter")
  expect shows_throws(tab, "2 throws")
}

test "a press elsewhere, or of another key, counts at once after a dialog has closed" {
  tab = open_game()
  tab.press_in("Throw", "?")
  if each(true, false) {
    tab.click("Close")
    choose_weight(tab, :mango)
  } else {
    tab.press("enter")
    tab.press("3")
  }

  expect chosen_weights(tab) == ["Mango"]
}
