// The sliders, under a finger, a mouse or a key.
import test_tabs { BrowserTab, css, role }
import ./looking { angle_and_power, chosen_weights, shows_throws }
import ./playing {
  expect_miss_at_one_too_far, miss_at_one_too_far, open_game, open_on_phone, tug_back,
}

with test_tabs

// On a phone of 390 by 844, the Angle's knob is this far along its track at 60 degrees.
const knob = 132.0

fn has_scrolled(tab: BrowserTab) -> Bool { tab.bounding_box(css("html")).y < 0.0 }

test "a swipe up from a slider's track only scrolls, and the tug still wins three stars" {
  set_time_limit(120s)
  (width, height) = each((390, 844), (360, 640))
  slider = each("Angle", "Power")
  tab = open_on_phone(width, height)
  miss_at_one_too_far(tab)
  tab.scroll_by(css(".narrator"), 0.0, -1000.0)
  expect not has_scrolled(tab)
  tab.finger_down(slider, 73.0, 12.0)
  tab.finger_move(slider, 73.0, -188.0)
  tab.finger_up()
  expect has_scrolled(tab)
  expect_miss_at_one_too_far(tab)
  tug_back(tab)
  expect shows_throws(tab, "2 throws") and tab.is_visible(role(:img, "3 of 3 stars"))
}

test "dragging a slider sideways sets it as it goes, and ends the tug's offer" {
  set_time_limit(120s)
  tab = open_on_phone()
  miss_at_one_too_far(tab)
  is_finger = each(true, false)
  start = each(knob, 73.0)
  if is_finger {
    tab.finger_down("Angle", start, 12.0)
    tab.finger_move("Angle", 194.0, 20.0)
  } else {
    tab.point_at("Angle", start, 12.0)
    tab.pointer_down()
    tab.point_at("Angle", 194.0, 20.0)
  }

  expect angle_and_power(tab) == ["75°", "90%"]
  if is_finger { tab.finger_up() } else { tab.pointer_up() }
  expect angle_and_power(tab) == ["75°", "90%"] and tab.value("Angle") == "75"
  expect tab.count(css(".tags .order")) == 0 and not tab.is_visible("Tug back")
}

test "a tap on a slider's track sets it, and ends the tug's offer" {
  set_time_limit(120s)
  tab = open_on_phone()
  miss_at_one_too_far(tab)
  tab.finger_down("Angle", 73.0, 12.0)
  if each(false, true) { tab.finger_move("Angle", 73.0, 9.0) }
  tab.finger_up()
  expect angle_and_power(tab) == ["46°", "90%"] and tab.value("Angle") == "46"
  expect tab.count(css(".tags .order")) == 0 and not tab.is_visible("Tug back")
}

test "a touch that's interrupted sets nothing, and the slider works as usual after it or a swipe" {
  set_time_limit(120s)
  tab = open_on_phone()
  miss_at_one_too_far(tab)
  tab.finger_down("Angle", 73.0, 12.0)
  if each(true, false) {
    tab.cancel_touch()
  } else {
    tab.finger_move("Angle", 73.0, -100.0)
    tab.finger_up()
  }

  expect_miss_at_one_too_far(tab)
  tab.press_in("Angle", "right")
  expect angle_and_power(tab) == ["61°", "90%"]
}

// Swipes that scroll, as the pixels across and down that the finger passes through. They're
// straight, diagonal, wavering at first, and turning sideways later.
const swipes: List<List<(F64, F64)>> = [
  [(0.0, -120.0)],
  [(-32.0, -32.0)],
  [(11.0, 0.0), (11.0, -120.0)],
  [(0.0, -60.0), (-35.0, -60.0)],
]

// The picture is left out, since a press there aims.
test "no swipe that scrolls changes the game, wherever it starts and however it goes" {
  set_time_limit(240s)
  tab = open_on_phone(360, 640)
  miss_at_one_too_far(tab)
  swipe = each(swipes)
  for part in [".narrator", ".weights", "[aria-label=Angle]", "[aria-label=Power]", ".moves"] {
    // The last two are on the sliders' knobs.
    for share in [0.1, 0.54, 0.81] {
      tab.scroll_by(css(".narrator"), 0.0, -1000.0)
      expect not has_scrolled(tab)
      box = tab.bounding_box(css(part))
      (x, y) = (box.x + share * box.width, box.y + box.height / 2.0)
      tab.finger_down(css(part), x - box.x, y - box.y)
      for (across, down) in swipe {
        moved = tab.bounding_box(css(part))
        tab.finger_move(css(part), x + across - moved.x, y + down - moved.y)
        expect_miss_at_one_too_far(tab)
      }

      tab.finger_up()
      expect has_scrolled(tab) and chosen_weights(tab) == ["Lime"]
      expect_miss_at_one_too_far(tab)
    }
  }
}

test "an arrow key on a slider moves only that slider" {
  tab = open_game()
  tab.press_in("Angle", "right")
  expect angle_and_power(tab) == ["61°", "75%"]
}
