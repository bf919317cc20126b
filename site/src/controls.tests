// The sliders, under a finger or a mouse.
import test_tabs { BrowserTab, css, role, wait }
import ./playing {
  expect_the_miss, make_the_miss, open_game, open_on_phone, shows_throws, tug_back,
}

with test_tabs

// On a phone of 390 by 844, the Angle's knob is this far along its track at 60 degrees.
const knob = 132.0

fn has_scrolled(tab: BrowserTab) -> Bool { tab.bounding_box(css("html")).y < 0.0 }

test "a swipe up from a slider's track only scrolls, and the tug still wins three stars" {
  set_time_limit(120s)
  (width, height) = each((390, 844), (360, 640))
  slider = each("Angle", "Power")
  tab = open_on_phone(width, height)
  make_the_miss(tab)
  tab.scroll_by(css(".narrator"), 0.0, -1000.0)
  expect not has_scrolled(tab)
  tab.finger_down(slider, 73.0, 12.0)
  tab.finger_move(slider, 73.0, -188.0)
  tab.finger_up()
  expect has_scrolled(tab)
  expect_the_miss(tab)
  tug_back(tab)
  expect shows_throws(tab, "2 throws") and tab.is_visible(role(:img, "3 of 3 stars"))
}

test "dragging a slider sideways sets it as it goes, and ends the tug's offer" {
  set_time_limit(120s)
  tab = open_on_phone()
  make_the_miss(tab)
  is_finger = each(true, false)
  start = each(knob, 73.0)
  if is_finger {
    tab.finger_down("Angle", start, 12.0)
    tab.finger_move("Angle", 194.0, 20.0)
  } else {
    tab.point_at("Angle", start, 12.0)
    tab.pointer_down()
    tab.point_at("Angle", 194.0, 20.0)
  }

  expect tab.texts(css(".slider b")) == ["75°", "90%"]
  if is_finger { tab.finger_up() } else { tab.pointer_up() }
  expect tab.texts(css(".slider b")) == ["75°", "90%"] and tab.value("Angle") == "75"
  expect tab.count(css(".tags .order")) == 0 and not tab.is_visible("Tug back")
}

test "a tap on a slider's track sets it, and ends the tug's offer" {
  tab = open_on_phone()
  make_the_miss(tab)
  tab.finger_down("Angle", 73.0, 12.0)
  if each(false, true) { tab.finger_move("Angle", 73.0, 9.0) }
  tab.finger_up()
  expect tab.texts(css(".slider b")) == ["46°", "90%"] and tab.value("Angle") == "46"
  expect tab.count(css(".tags .order")) == 0 and not tab.is_visible("Tug back")
}
