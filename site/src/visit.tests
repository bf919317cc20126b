// Calling the neighbors, as a player meets it.
import test_tabs { BrowserTab, becomes_true, css, role, wait }
import ./playing { open_game, play, shows_throws, tug_back, visit_crossing }

with test_tabs

const call = "Call the neighbors"

const at_first_light = Aim { weight: :lime, angle: 56, power: 92 }
const at_two_forks = Aim { weight: :mango, angle: 59, power: 91 }

fn after_throw(name: Str, aim: Aim) -> BrowserTab {
  tab = open_game()
  visit_crossing(tab, name)
  play(tab, aim)
  tab
}

fn headline(tab: BrowserTab) -> Text { tab.texts(css(".narrator strong"))[0] }

fn expect_no_call(tab: BrowserTab) {
  expect not tab.is_visible(call) or tab.is_disabled(call)
  shown = tab.screen()
  tab.press("n")
  expect tab.screen() == shown
}

// All that calling the neighbors has to leave alone, whether it's shown or saved.
fn standing(tab: BrowserTab) -> List<Text> {
  expect tab.is_enabled("Play again") and tab.is_enabled("Next crossing")
  tab.texts(css(".brief h2, .facts li, .bends li, .tags li, .tags .weak, .narrator .earned"))
    + tab.stored_keys(:local).map(key => "{key} {tab.stored(:local, key) else ""}")
    + tab.stored_keys(:session)
}

// Calls them, and returns each headline until they've finished.
fn story_of_call(tab: BrowserTab) -> List<Text> {
  before = standing(tab)
  tab.click(call)
  var story = List<Text>()
  for _ in 0..15 {
    if story.last() != some(headline(tab)) { story.push(headline(tab)) }
    expect standing(tab) == before
    expect_no_call(tab)
    wait(1s)
  }

  story
}

test "capuchins come to First Light and use the bridge, which changes nothing that was won" {
  set_time_limit(120s)
  tab = after_throw("First Light", at_first_light)
  expect story_of_call(tab)
    == ["The capuchins have come to see the bridge…", "The capuchins are using it too!"]
  expect shows_throws(tab, "1 throw") and tab.is_visible(role(:img, "3 of 3 stars"))
  expect tab.stored(:local, "progress") == some(`{"fewest_throws":[[0,1]],"lesson_throws":[]}`)
}

test "neighbors that are too heavy refuse the bridge and name the limb, and the win stands" {
  set_time_limit(120s)
  tab = after_throw("The Two Forks", at_two_forks)
  expect story_of_call(tab) == [
    "The spider monkeys have come to see the bridge…",
    "The spider monkeys won't set foot on it.",
  ]
  expect tab.is_visible("Limb 1 holds 8 kg, and they weigh 9 kg each. Your win stands.")
  expect tab.is_visible(role(:img, "3 of 3 stars")) and not tab.is_visible("Tug back")
  tab.click("Next crossing")
  expect tab.texts(css(".brief h2")) == ["5 The Giants"]
}

test "there's no call until a win has been shown, even one that a tug is about to make" {
  set_time_limit(120s)
  tab = open_game()
  visit_crossing(tab, "Deadwood Bend")
  expect_no_call(tab)
  play(tab, Aim { weight: :lime, angle: 60, power: 96 })
  expect not tab.is_visible(call)
  expect_no_call(tab)
  tab.click("Tug back")
  while tab.is_visible("Skip ahead") {
    expect not tab.is_visible(call)
    expect_no_call(tab)
    wait(500ms)
  }

  expect headline(tab) == "The howler monkeys are across!"
  tab.press("n")
  expect headline(tab) == "The capuchins have come to see the bridge…"
  expect becomes_true(15s, () => headline(tab) == "The capuchins are using it too!")
  expect shows_throws(tab, "2 throws")
}

test "the neighbors of The Last Muriquis come from the wild, and are muriquis too" {
  set_time_limit(120s)
  tab = after_throw("The Last Muriquis", Aim { weight: :mango, angle: 65, power: 97 })
  expect story_of_call(tab)
    == ["The muriquis have come to see the bridge…", "The muriquis are using it too!"]
}

fn win_changeover(tab: BrowserTab) {
  visit_crossing(tab, "The Changeover")
  play(tab, Aim { weight: :pebble, angle: 69, power: 96 })
  tab.click("Mango, 350 g")
  tug_back(tab)
}

test "the last lesson's neighbors come from the first crossing that isn't bridged" {
  set_time_limit(120s)
  tab = open_game()
  win_changeover(tab)
  tab.click(call)
  expect headline(tab) == "The golden lion tamarins have come to see the bridge…"
  visit_crossing(tab, "First Light")
  play(tab, at_first_light)
  win_changeover(tab)
  tab.click(call)
  expect headline(tab) == "The capuchins have come to see the bridge…"
}

test "a win in another tab changes who would come, but not who has come" {
  set_time_limit(120s)
  tab = open_game()
  win_changeover(tab)
  tab.store(:local, "progress", `{"fewest_throws":[[0,1]],"lesson_throws":[[2,2]]}`)
  tab.click(call)
  tab.store(:local, "progress", `{"fewest_throws":[[0,1],[1,1]],"lesson_throws":[[2,2]]}`)
  wait(15s)
  expect headline(tab) == "The capuchins are using it too!"
  tab.click("Next crossing")
  expect tab.texts(css(".brief h2")) == ["3 Deadwood Bend"]
}

test "going on to the next crossing sends the neighbors away" {
  set_time_limit(120s)
  tab = after_throw("The Giants", Aim { weight: :pebble, angle: 67, power: 93 })
  tab.click(call)
  wait(5s)
  expect headline(tab) == "The howler monkeys have come to see the bridge…"
  tab.click("Next crossing")
  wait(1s)
  expect tab.texts(css(".brief h2")) == ["6 Green Curtain"] and shows_throws(tab, "0 throws")
  expect headline(tab) == "Drag to place the top of your arc. Let go to throw."
  expect_no_call(tab)
  tab.click("Crossings")
  expect tab.has_text(css(".map button", showing: "The Giants"), "★★★")
}

test "playing again sends the neighbors away, and the next win may call them again" {
  set_time_limit(120s)
  tab = after_throw("First Light", at_first_light)
  tab.click(call)
  wait(4s)
  tab.click("Play again")
  play(tab, at_first_light)
  expect headline(tab) == "The golden lion tamarins are across!"
  tab.click(call)
  expect headline(tab) == "The capuchins have come to see the bridge…"
}

test "How to play tells of the neighbors and lists their key, which doesn't reach the game behind it" {
  tab = after_throw("First Light", at_first_light)
  tab.click("How to play")
  expect tab.is_visible("Call the neighbors after a win.")
  expect tab.texts(css(".shortcuts"))[0].contains("Call the neighbors N ")
  tab.press("n")
  tab.click("Close")
  expect tab.is_enabled(call)
}
