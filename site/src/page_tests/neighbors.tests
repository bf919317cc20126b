// Calling the neighbors, as a player meets it.
import test_tabs { BrowserTab, TestColor, becomes_true, css, role, wait }
import ../aim { Aim }
import ../lessons { lessons }
import ../samples { a_limb_too_far, over_three, through_both_forks }
import ./looking {
  at_figs, caption, color_at, headline, on_perch, ring_red, shows_throws, standing, three,
}
import ./playing { after_throw, call, expect_no_call, open_game, play, visit_crossing, win_lesson }

with test_tabs

// Calls them, and returns each headline until they've finished.
fn story_of_call(tab: BrowserTab) -> List<Text> {
  before = standing(tab)
  tab.click(call)
  var story = List<Text>()
  for _ in 0..15 {
    if story.last() != some(headline(tab)) { story.push(headline(tab)) }
    expect standing(tab) == before
    expect_no_call(tab)
    wait(1s)
  }

  story
}

test "capuchins come to First Light and use the bridge, which changes nothing that was won" {
  set_time_limit(120s)
  tab = after_throw("First Light", over_three)
  expect story_of_call(tab)
    == ["The capuchins have come to see the bridge…", "The capuchins are using it too!"]
  expect on_perch(tab) == [] and at_figs(tab) == three(:capuchin) + three(:tamarin)
  expect shows_throws(tab, "1 throw") and tab.is_visible(role(:img, "3 of 3 stars"))
  expect tab.stored(:local, "progress") == some(`{"fewest_throws":[[0,1]],"lesson_throws":[]}`)
}

test "the neighbors are drawn on the perch, and then running along each stretch of the bridge" {
  set_time_limit(120s)
  tab = after_throw("First Light", over_three)
  expect on_perch(tab) == []
  tab.click(call)
  wait(1s)
  expect on_perch(tab) == three(:capuchin)

  // They pass the middle of each of its two stretches a second and a half apart.
  fur = TestColor { r: 0x2e, g: 0x24, b: 0x20, a: 255 }
  wait(3s)
  var seen = List<(Bool, Bool)>()
  for _ in 0..5 {
    seen.push((color_at(tab, 20.1, 12.2) == fur, color_at(tab, 30.5, 11.05) == fur))
    wait(1500ms)
  }

  expect seen == [(true, false), (true, true), (true, true), (false, true), (false, false)]
}

test "neighbors that are too heavy refuse the bridge and name the limb, and the win stands" {
  set_time_limit(120s)
  tab = after_throw("The Two Forks", through_both_forks)
  expect story_of_call(tab) == [
    "The spider monkeys have come to see the bridge…",
    "The spider monkeys won't set foot on it.",
  ]
  expect caption(tab)[1] == "Limb 1 holds 8 kg, and they weigh 9 kg each. Your win stands."
  expect on_perch(tab) == three(:spider_monkey) and at_figs(tab) == three(:capuchin)

  // A ring stands 0.6 m out from that limb, and not from the one that holds exactly 9 kg.
  expect color_at(tab, 13.5, 11.46) == ring_red
  expect color_at(tab, 26.0, 10.94).a == 0
  expect tab.is_visible(role(:img, "3 of 3 stars")) and not tab.is_visible("Tug back")
  tab.click("Next crossing")
  expect tab.texts(css(".brief h2")) == ["5 The Giants"]
}

test "there's no call until a win has been shown, even one that a tug is about to make" {
  set_time_limit(120s)
  tab = open_game()
  visit_crossing(tab, "Deadwood Bend")
  expect_no_call(tab)
  play(tab, a_limb_too_far)
  expect not tab.is_visible(call)
  expect_no_call(tab)
  tab.click("Tug back")
  while tab.is_visible("Skip ahead") {
    expect not tab.is_visible(call)
    expect_no_call(tab)
    wait(500ms)
  }

  expect headline(tab) == "The howler monkeys are across!"
  tab.press("n")
  expect headline(tab) == "The capuchins have come to see the bridge…"
  expect becomes_true(15s, () => headline(tab) == "The capuchins are using it too!")
  wait(250ms)
  expect at_figs(tab) == three(:capuchin) + three(:howler) and shows_throws(tab, "2 throws")
}

test "the neighbors of The Last Muriquis come from the wild, and are muriquis too" {
  set_time_limit(120s)
  tab = after_throw("The Last Muriquis", Aim { weight: :mango, angle: 65, power: 97 })
  expect story_of_call(tab)
    == ["The muriquis have come to see the bridge…", "The muriquis are using it too!"]
  expect at_figs(tab) == three(:muriqui) + three(:muriqui)
}

test "the last lesson's neighbors come from the first crossing that isn't bridged" {
  set_time_limit(120s)
  tab = open_game()
  visit_crossing(tab, "The Changeover")
  win_lesson(tab, lessons[2])
  tab.click(call)
  expect headline(tab) == "The golden lion tamarins have come to see the bridge…"
  visit_crossing(tab, "First Light")
  play(tab, over_three)
  visit_crossing(tab, "The Changeover")
  win_lesson(tab, lessons[2])
  tab.click(call)
  expect headline(tab) == "The capuchins have come to see the bridge…"
}

test "a win in another tab changes who would come, but not who has come" {
  set_time_limit(120s)
  tab = open_game()
  visit_crossing(tab, "The Changeover")
  win_lesson(tab, lessons[2])
  tab.store(:local, "progress", `{"fewest_throws":[[0,1]],"lesson_throws":[[2,2]]}`)
  tab.click(call)
  tab.store(:local, "progress", `{"fewest_throws":[[0,1],[1,1]],"lesson_throws":[[2,2]]}`)
  wait(15s)
  expect headline(tab) == "The capuchins are using it too!"
  tab.click("Next crossing")
  expect tab.texts(css(".brief h2")) == ["3 Deadwood Bend"]
}

test "going on to the next crossing sends the neighbors away" {
  set_time_limit(120s)
  tab = after_throw("The Giants", Aim { weight: :pebble, angle: 67, power: 93 })
  tab.click(call)
  wait(5s)
  expect headline(tab) == "The howler monkeys have come to see the bridge…"
  tab.click("Next crossing")
  wait(1s)
  expect tab.texts(css(".brief h2")) == ["6 Green Curtain"] and shows_throws(tab, "0 throws")
  expect headline(tab) == "Drag to place the top of your arc. Let go to throw."
  expect on_perch(tab) == three(:howler) and at_figs(tab) == []
  expect_no_call(tab)
  tab.click("Crossings")
  expect tab.has_text(css(".map button", showing: "The Giants"), "★★★")
}

test "playing again sends the neighbors away, and the next win may call them again" {
  set_time_limit(120s)
  tab = after_throw("First Light", over_three)
  tab.click(call)
  wait(4s)
  tab.click("Play again")
  wait(10s)
  expect on_perch(tab) == three(:tamarin) and at_figs(tab) == []
  play(tab, over_three)
  expect headline(tab) == "The golden lion tamarins are across!"
  tab.click(call)
  expect headline(tab) == "The capuchins have come to see the bridge…"
}
