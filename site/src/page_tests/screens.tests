// How the page fits on screens of different sizes.
import test_tabs { BrowserTab, css, wait }
import ../aim { Aim }
import ../lessons { lessons }
import ../samples { over_two, through_both_forks }
import ./looking { headline, picture }
import ./playing { call, open_game, play, visit_crossing, win_lesson }

with test_tabs

test "the picture and the button that throws fit together on a phone or a laptop" {
  tab = open_game()
  (width, height) = each((360, 740), (844, 390), (1280, 720))
  tab.resize(width, height)
  expect not tab.overflows_horizontally(css("html"))
  for box in [tab.bounding_box(css(picture)), tab.bounding_box("Throw")] {
    expect box.y + box.height <= F64(height)
  }
}

test "on a phone that's on its side, the way onward from a win is on the screen" {
  tab = open_game()
  play(tab, over_two)
  tab.resize(844, 390)
  box = tab.bounding_box("Next crossing")
  expect box.y + box.height <= 390.0
}

test "on an upright phone, the name and the monkeys' weight are above the controls, which still fit" {
  set_time_limit(120s)
  tab = open_game()
  tab.resize(360, 740)
  (name, aim) = each(
    ("First Light", Aim { weight: :lime, angle: 60, power: 80 }),
    ("Windy Ridge", Aim { weight: :pebble, angle: 40, power: 99 }),
  )
  visit_crossing(tab, name)
  play(tab, aim)
  controls = tab.bounding_box(css(".controls"))
  for box in [tab.bounding_box(css(".brief h2")), tab.bounding_box(css(".facts li:first-child"))] {
    expect 0.0 < box.y and box.y + box.height <= controls.y
  }

  plan = tab.bounding_box(css(".tug-plan"))
  expect plan.y + plan.height <= 740.0 and not tab.overflows_horizontally(css("html"))
}

// Nothing in the caption is cut off or overlaps, and the three buttons are in a row on the screen.
// Returns where each of those begins and ends, from left to right.
fn expect_fit(tab: BrowserTab, height: Int) -> List<(F64, F64)> {
  stage = tab.bounding_box(css(".stage"))
  parts = tab.bounding_boxes(css(".narrator p > *, .narrator .stars, .narrator button"))
  for part in parts {
    expect stage.x <= part.x and part.x + part.width <= stage.x + stage.width
    expect part.y + part.height <= stage.y + stage.height
    expect parts.count(other => other.overlaps(part)) == 1
  }

  buttons = [call, "Play again", "Next crossing"].map(label => {
    expect not tab.overflows_horizontally(label)
    tab.bounding_box(label)
  })

  expect buttons.all(box => box.y == buttons[0].y and box.y + box.height <= F64(height))
  expect not tab.overflows_horizontally(css("html"))
  buttons.map(box => (box.x, box.x + box.width))
}

test "the longest captions fit on any screen, and none moves a button to where another was" {
  set_time_limit(120s)
  (width, height) = each((320, 640), (360, 740), (390, 800), (844, 390), (800, 700), (1280, 720))
  tab = open_game()
  tab.resize(width, height)
  if each(true, false) {
    visit_crossing(tab, "The Changeover")
    win_lesson(tab, lessons[2])
  } else {
    visit_crossing(tab, "The Two Forks")
    play(tab, through_both_forks)
  }

  tab.hover("How to play")
  columns = expect_fit(tab, height)
  tab.press("n")
  expect headline(tab).ends_with("have come to see the bridge…")
  expect expect_fit(tab, height) == columns
  wait(15s)
  expect tab.count(css(".glad, .sorry")) == 1 and expect_fit(tab, height) == columns
}
