// Stars, and what the browser keeps between visits.
import test_tabs { css, role, wait }
import ../aim { Aim }
import ../lessons { lessons }
import ../samples { feeble }
import ../trail { trail }
import ../wild { crossing_at }
import ./looking { headline, saved_as, shows_throws }
import ./playing { open_game, play, set_aim, stars_on_map, visit_crossing, win_lesson }

with test_tabs

test "a win earns stars by its throws, is saved, and leads on to the next crossing" {
  tab = open_game()
  for aim in [feeble, feeble, trail[0].solution] { play(tab, aim) }
  expect tab.is_visible(role(:img, "2 of 3 stars")) and tab.is_disabled("Throw")
  tab.press("enter")
  expect tab.is_visible("Moss Hollow") and shows_throws(tab, "0 throws")
  expect tab.count(css(".bends")) == 0

  tab.reload()
  expect tab.is_visible("Moss Hollow") and stars_on_map(tab) == ["★★"]
}

test "playing again can raise a result, and can't lower it" {
  tab = open_game()
  play(tab, trail[0].solution)
  tab.click("Play again")
  for aim in [feeble, feeble, trail[0].solution] { play(tab, aim) }
  expect tab.is_visible(role(:img, "2 of 3 stars")) and stars_on_map(tab) == ["★★★"]
}

test "leaving in the middle of a winning throw wins nothing, here or there" {
  tab = open_game()
  set_aim(tab, trail[0].solution)
  tab.click("Throw")
  wait(1s)
  visit_crossing(tab, "Windy Ridge")
  wait(20s)
  expect tab.texts(css(".facts li")) == ["9 kg spider monkeys", "← 16 km/h headwind", "0 throws"]
  expect stars_on_map(tab) == [] and tab.is_enabled("Throw")
}

test "only a crossed bridge is saved, once it has been shown, and only at its own crossing" {
  set_time_limit(120s)
  tab = open_game()
  visit_crossing(tab, "Deadwood Bend")
  for (aim, outcome) in [
    (feeble, "The cord caught nothing."),
    (Aim { weight: :lime, angle: 64, power: 84 }, "The howler monkeys won't set foot on it."),
    (Aim { weight: :lime, angle: 78, power: 85 }, "That bridge doesn't lead to the figs."),
  ] {
    play(tab, aim)
    expect headline(tab) == outcome and tab.stored(:local, "progress") is none
  }

  set_aim(tab, trail[2].solution)
  tab.click("Throw")
  wait(12s)
  expect headline(tab) == "The howler monkeys take a look…"
    and tab.stored(:local, "progress") is none
  wait(6s)
  expect headline(tab) == "The howler monkeys are across!"
  expect tab.stored(:local, "progress") == some(saved_as(["[2,4]"]))

  // Moving on doesn't take the win along.
  tab.click("Next crossing")
  play(tab, feeble)
  expect tab.stored(:local, "progress") == some(saved_as(["[2,4]"]))
}

test "wins in two tabs are both kept" {
  (one, other) = (open_game(), open_game())
  visit_crossing(other, "Moss Hollow")
  set_aim(one, trail[0].solution)
  set_aim(other, trail[1].solution)
  one.click("Throw")
  other.click("Throw")
  wait(20s)
  expect one.is_visible("First Light") and stars_on_map(one) == ["★★★", "★★★"]
}

test "progress that an earlier visit saved is read back" {
  tab = open_game()
  tab.store(:local, "progress", `{"fewest_throws":[[0,5],[2,6]]}`)
  tab.reload()
  expect tab.is_visible("Moss Hollow") and stars_on_map(tab) == ["★★", "★"]
}

test "saved progress that makes no sense is ignored" {
  tab = open_game()
  tab.store(
    :local,
    "progress",
    each("not json", `{"fewest_throws":{"0":-4}}`, `{"fewest_throws":[[0,0]]}`),
  )
  tab.reload()
  expect tab.is_visible("First Light") and stars_on_map(tab) == []
}

test "a win far into the wild keeps every earlier one, and one that another tab saved unheard" {
  set_time_limit(120s)
  tab = open_game()
  earlier = List.filled_by(50, position => "[{position},{1 + position % 7}]")
  tab.store(:local, "progress", saved_as(earlier))
  tab.reload()
  tab.store(:local, "progress", saved_as(earlier + ["[70,4]"]), is_heard: false)
  play(tab, crossing_at(50).solution)
  expect tab.stored(:local, "progress") == some(saved_as(earlier + ["[70,4]", "[50,1]"]))
}

test "a win that couldn't be saved is saved with the next one" {
  tab = open_game()
  tab.set_storage_full(true)
  play(tab, trail[0].solution)
  expect tab.is_visible("Your changes couldn't be saved on this device.")
  tab.set_storage_full(false)
  tab.click("Next crossing")
  play(tab, trail[1].solution)
  expect tab.stored(:local, "progress") == some(saved_as(["[0,1]", "[1,1]"]))
}

test "stars from before there were lessons stay where they were, and a lesson has its own" {
  set_time_limit(120s)
  tab = open_game()
  earlier = List.filled_by(10, position => "[{position},{1 + position % 7}]")
  tab.store(:local, "progress", `{"fewest_throws":[` + earlier.join(",") + `]}`)
  tab.reload()
  expect tab.texts(css(".brief h2")) == ["11 Sloth Creek"]
  old_stars = stars_on_map(tab)
  expect old_stars == ["★★★", "★★★", "★★", "★★", "★★", "★", "★", "★★★", "★★★"]

  visit_crossing(tab, "One Too Far")
  win_lesson(tab, lessons[0])
  expect tab.stored(:local, "progress") == some(saved_as(earlier, lesson_wins: "[0,2]"))
  tab.reload()
  expect tab.texts(css(".brief h2")) == ["11 Sloth Creek"]
    and stars_on_map(tab) == old_stars + ["★★★"]
  tab.click("Crossings")
  expect tab.count(css(`.lessons li:first-child [aria-label="3 of 3 stars"]`)) == 1
  expect tab.is_visible("The road goes on for ever. You've bridged 1 out there.")
}

test "muting is remembered" {
  tab = open_game()
  expect tab.attribute("Mute", "aria-pressed") == some("false")
  tab.click("Mute")
  tab.reload()
  expect tab.attribute("Mute", "aria-pressed") == some("true")
}
