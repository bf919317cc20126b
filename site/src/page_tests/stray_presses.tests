// The presses that the page has to ignore: the rest of a double press, and a key that's held down.
import test_tabs { BoundingBox, BrowserTab, css, wait }
import ../aim { Aim }
import ../point { at }
import ../samples {
  a_limb_too_far, feeble, light_and_far, over_two, refusing_limb_3, two_limbs_too_far,
}
import ./looking {
  angle_and_power, at_figs, caption, chosen_weights, headline, on_perch, picture, shows_throws,
  standing, three,
}
import ./playing {
  Press, after_throw, call, choose_weight, expect_miss_at_one_too_far, expect_no_call, middle_of,
  miss_at_one_too_far, open_game, open_on_phone, play, point_to, press_twice, set_aim,
  visit_crossing,
}

with test_tabs

test "a double click makes one throw, and doesn't skip it" {
  tab = open_game()
  tab.double_click("Throw")
  expect shows_throws(tab, "1 throw") and tab.is_visible("Skip ahead")
}

test "holding the key down makes one throw" {
  tab = open_game()
  set_aim(tab, feeble)
  tab.key_down("t")
  for _ in 0..5 {
    wait(1s)
    tab.key_repeat("t")
  }

  expect shows_throws(tab, "1 throw")
}

test "a double click on Skip ahead doesn't make another throw" {
  tab = open_game()
  set_aim(tab, feeble)
  tab.click("Throw")
  wait(1s)
  tab.double_click("Skip ahead")
  expect shows_throws(tab, "1 throw") and headline(tab) == "The cord caught nothing."
  wait(1s)
  tab.click("Throw")
  expect shows_throws(tab, "2 throws")
}

test "a double click on the picture skips ahead, and leaves the outcome and the aim" {
  tab = open_game()
  set_aim(tab, feeble)
  tab.click("Throw")
  wait(1s)
  point_to(tab, 20.0, 15.0)
  tab.double_click(css(picture))
  expect headline(tab) == "The cord caught nothing."
  expect angle_and_power(tab) == ["30°", "40%"]
}

test "pressing Enter twice to skip a winning throw doesn't leave the crossing" {
  tab = open_game()
  set_aim(tab, over_two)
  tab.press_in("Throw", "enter")
  wait(1s)
  press_twice(tab, :key("enter"), pause: 0s)
  expect tab.texts(css(".brief h2")) == ["1 First Light"]
}

// Every way there is to skip ahead. Enter and Space press whatever has the focus.
type Skip = button | picture | t | enter | space

fn skip_by(tab: BrowserTab, way: Skip) {
  match way {
    :button => tab.hover(css(".throw"))
    :picture => point_to(tab, 20.0, 15.0)
    else => {
      tab.press(way.name)
      return
    }
  }

  tab.pointer_down()
  tab.pointer_up()
}

test "a press to skip that comes just after the throw has ended changes nothing" {
  set_time_limit(120s)
  tab = open_game()
  way = each(Skip.all)
  (aim, ends_by_itself) = each((feeble, false), (feeble, true), (over_two, false))
  set_aim(tab, aim)
  tab.click("Throw")
  wait(1s)
  if not ends_by_itself { skip_by(tab, way) }
  while ends_by_itself and tab.is_visible("Skip ahead") { wait(250ms) }

  outcome = tab.screen()
  expect tab.count(css(".glad, .sorry")) == 1
  skip_by(tab, way)
  wait(1s)
  expect tab.screen() == outcome
}

test "a double press makes one tug, and doesn't skip it" {
  tab = after_throw("Deadwood Bend", two_limbs_too_far)
  match each("b", "enter", "click") {
    "click" => press_twice(tab, :click(middle_of(tab.bounding_box("Tug back"))))
    key => {
      tab.focus("Tug back")
      press_twice(tab, :key(key), pause: 0s)
    }
  }

  expect shows_throws(tab, "2 throws") and headline(tab) == "The crew lowers the bridge."
}

test "a double press that skips a tug leaves its outcome, though the next tug appears beneath it" {
  tab = after_throw("Deadwood Bend", two_limbs_too_far)
  (width, height) = each((1280, 800), (360, 740))
  tab.resize(width, height)
  offer = tab.bounding_box("Tug back")
  tab.click("Tug back")
  wait(1s)
  expect tab.bounding_box("Skip ahead").y == offer.y
  press_twice(tab, :click(at(offer.x + 20.0, offer.y + 20.0)), pause: 0s)
  wait(1s)
  expect shows_throws(tab, "2 throws") and caption(tab) == refusing_limb_3
}

test "a tug is skipped by T or on the picture too, and holding B down makes just one" {
  tab = after_throw("Deadwood Bend", two_limbs_too_far)
  tab.key_down("b")
  wait(1s)
  if each(true, false) {
    tab.press("t")
  } else {
    press_twice(tab, :click(middle_of(tab.bounding_box(css(picture)))))
  }

  wait(1s)
  tab.key_repeat("b")
  expect shows_throws(tab, "2 throws") and caption(tab) == refusing_limb_3
}

test "on a phone, a double press that skips leaves the outcome, though that pushes a slider beneath it" {
  set_time_limit(120s)
  tab = after_throw("The Changeover", light_and_far)
  for _ in 0..4 { play(tab, light_and_far) }
  tab.resize(360, 740)
  tab.click("Let the chief aim")
  tab.click("Throw")
  wait(1s)
  button = tab.bounding_box("Skip ahead")
  press_twice(tab, :click(at(button.x + 100.0, button.y + 14.0)))
  slider = tab.bounding_box("Power")
  expect angle_and_power(tab) == ["69°", "96%"] and tab.is_visible("Tug back")
  expect slider.y < button.y + 14.0 < slider.y + slider.height
}

test "a double press calls one troop, and presses nothing else" {
  set_time_limit(120s)
  way = each("click", "tap", "enter", "n")
  tab = if way == "tap" { open_on_phone(390, 800) } else { open_game() }
  visit_crossing(tab, "Windy Ridge")
  play(tab, Aim { weight: :lime, angle: 61, power: 92 })
  before = standing(tab)
  button = middle_of(tab.bounding_box(call))
  press: Press = match way {
    "click" => :click(button)
    "tap" => :tap(button)
    key => :key(key)
  }

  if way == "enter" { tab.focus(call) }
  press_twice(tab, press, look: () => {
    expect headline(tab) == "The night monkeys have come to see the bridge…"
  })

  wait(12s)
  expect headline(tab) == "The night monkeys are using it too!" and standing(tab) == before
  expect_no_call(tab)
  tab.resize(1280, 800)
  expect on_perch(tab) == [] and at_figs(tab) == three(:night_monkey) + three(:spider_monkey)

  // The keys still work, though the button that had the focus is disabled.
  tab.press("c")
  expect tab.is_visible("Learning to tug")
}

type Pointer = mouse | finger

// A finger comes down a little way off the second time.
fn press_middle_twice(tab: BrowserTab, pointer: Pointer, box: BoundingBox) {
  match pointer {
    :mouse => press_twice(tab, :click(middle_of(box)))
    :finger => press_twice(tab, :tap(middle_of(box)), slip: 12.0)
  }
}

test "a double click on a dialog's Close leaves the aim and the tug" {
  set_time_limit(120s)
  tab = open_game()
  miss_at_one_too_far(tab)
  tab.click(each("How to play", "Crossings"))
  tab.double_click("Close")
  expect not tab.is_visible("Close")
  expect_miss_at_one_too_far(tab)
}

test "a double tap on a dialog's Close leaves the aim and the tug" {
  set_time_limit(120s)
  tab = open_on_phone()
  visit_crossing(tab, "Deadwood Bend")
  wait(1s)
  play(tab, a_limb_too_far)
  tab.tap(each("How to play", "Crossings"))
  wait(1s)
  press_middle_twice(tab, :finger, tab.bounding_box("Close"))
  expect not tab.is_visible("Close") and angle_and_power(tab) == ["60°", "96%"]
  expect shows_throws(tab, "1 throw") and tab.is_visible("Tug back")
}

test "a double click on a card opens its crossing at the usual aim, and soon a drag throws" {
  set_time_limit(120s)
  tab = open_game()
  name = each("Windy Ridge", "Green Curtain")
  tab.click("Crossings")
  tab.double_click(css(".map button", showing: name))
  expect tab.has_text(css(".brief h2"), name) and shows_throws(tab, "0 throws")
  expect angle_and_power(tab) == ["60°", "75%"]
  wait(1s)

  // The drag starts where the card was.
  tab.pointer_down()
  point_to(tab, 22.6, 12.0)
  tab.pointer_up()
  expect angle_and_power(tab) == ["45°", "87%"] and shows_throws(tab, "1 throw")
}

test "a double press outside a dialog only closes it, whatever lies beneath" {
  set_time_limit(240s)
  tab = open_game()
  tab.resize(1600, 1000)
  miss_at_one_too_far(tab)
  pointer = each(Pointer.all)
  shown = tab.screen()

  // The window is wide enough that the dialog covers the middle of none of these.
  for beneath in tab.bounding_boxes(css("h1, button, input, .tags li:first-child, .bends")) {
    tab.press_in("Mute", "c")
    wait(1s)
    press_middle_twice(tab, pointer, beneath)
    wait(1s)
    expect tab.screen() == shown and tab.is_focused("Mute")
  }
}

test "a double press on any card of the map only goes to that crossing" {
  set_time_limit(240s)
  (pointer, (width, height)) = each((Pointer.mouse, (1280, 800)), (Pointer.finger, (390, 1100)))
  tab = open_game()
  tab.resize(width, height)
  for card, label in "1 2 3 4 5 6 7 8 9 10 T1 T2 T3".split(' ').list() {
    tab.click("Crossings")
    wait(1s)
    press_middle_twice(tab, pointer, tab.bounding_boxes(css(".map button"))[card])
    wait(1s)
    expect tab.texts(css(".brief .number")) == ["{label}"] and not tab.is_visible("Close")
    expect chosen_weights(tab) + angle_and_power(tab) == ["Lime", "60°", "75%"]
    expect shows_throws(tab, "0 throws")
  }
}

test "a key that's pressed twice only closes the dialog, whatever gets the focus back" {
  set_time_limit(240s)
  tab = open_game()
  miss_at_one_too_far(tab)
  key = each("enter", "space", "escape")
  shown = tab.screen()
  for control in ["Throw", "Tug back", "Mango, 350 g", "Crossings", "Angle"] {
    tab.press_in(control, "?")
    press_twice(tab, :key(key))
    wait(1s)
    expect tab.screen() == shown and tab.is_focused(control)
  }

  tab.press_in("Tug back", "enter")
  expect shows_throws(tab, "2 throws")
}

test "a press elsewhere, or of another key, counts at once after a dialog has closed" {
  tab = open_game()
  tab.press_in("Throw", "?")
  if each(true, false) {
    tab.click("Close")
    choose_weight(tab, :mango)
  } else {
    tab.press("enter")
    tab.press("3")
  }

  expect chosen_weights(tab) == ["Mango"]
}
