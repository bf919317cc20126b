// The chief's aim and advice, for a player who is stuck.
import test_tabs { BrowserTab, css, role, wait }
import ../aim { Aim }
import ../samples { feeble, two_limbs_too_far }
import ./looking { angle_and_power, caption, chosen_weights, headline, shows_throws }
import ./playing {
  after_throw, choose_weight, open_game, play, skip_to_end, tug_back, visit_crossing,
}

with test_tabs

test "after five misses, the chief offers an aim that works" {
  tab = open_game()
  for _ in 0..5 {
    expect not tab.is_visible("Let the chief aim")
    play(tab, feeble)
  }

  tab.click("Let the chief aim")
  expect tab.count(css(".advice")) == 0
  tab.click("Throw")
  wait(20s)
  expect tab.is_visible(role(:img, "1 of 3 stars"))
}

test "tugs count toward the chief's offer" {
  tab = after_throw("Deadwood Bend", two_limbs_too_far)
  tug_back(tab)
  play(tab, two_limbs_too_far)
  play(tab, two_limbs_too_far)
  expect not tab.is_visible("Let the chief aim")
  tug_back(tab)
  expect shows_throws(tab, "5 throws") and tab.is_visible("Let the chief aim")
}

test "in a lesson, the chief's advice names the tug and its weight, and stays until it has worked" {
  set_time_limit(120s)
  tab = open_game()
  (name, advice, key) = each(
    ("One Too Far", "throw the Lime at 60° and 90%. Then keep the Lime", "2"),
    ("The Changeover", "throw the Pebble at 69° and 96%. Then choose the Mango", "3"),
  )
  visit_crossing(tab, name)
  for _ in 0..5 { play(tab, feeble) }
  expect tab.count(css(".advice")) == 0
  tab.click("Let the chief aim")
  tab.click("Throw")
  skip_to_end(tab)
  expect tab.texts(css(".advice")) == ["The chief says: {advice}, and tug back."]
  tab.press(key)
  tug_back(tab)
  expect tab.is_visible(role(:img, "1 of 3 stars")) and tab.count(css(".advice")) == 0
  tab.click("Play again")
  expect tab.count(css(".advice")) == 0
}

// The spider monkeys refuse the chief's throw, and the advice is to tug with the Mango.
fn after_chiefs_throw() -> BrowserTab {
  tab = open_game()
  visit_crossing(tab, "The Changeover")
  for _ in 0..5 { play(tab, feeble) }
  tab.click("Let the chief aim")
  tab.click("Throw")
  skip_to_end(tab)
  tab
}

test "asking the chief again leaves the tug that the chief advises" {
  set_time_limit(120s)
  tab = after_chiefs_throw()
  tab.click("Let the chief aim")
  expect chosen_weights(tab) + angle_and_power(tab) == ["Pebble", "69°", "96%"]
  expect caption(tab)[..2]
    == ["The spider monkeys won't set foot on it.", "Limb 2 holds 3 kg, and they weigh 9 kg each."]
  expect shows_throws(tab, "6 throws") and tab.is_visible("Tug back")
  choose_weight(tab, :mango)
  tug_back(tab)
  expect headline(tab) == "The spider monkeys are across!" and shows_throws(tab, "7 throws")
  expect tab.is_visible(role(:img, "1 of 3 stars"))
}

test "the chief chooses the chief's weight, and reels in only a cord that was aimed otherwise" {
  set_time_limit(240s)
  tab = after_chiefs_throw()
  for (angle, power) in [(69, 96), (70, 96), (69, 97)] {
    play(tab, Aim { weight: :pebble, angle, power })
    choose_weight(tab, :mango)
    expect tab.is_visible("Tug back")
    tab.click("Let the chief aim")
    expect chosen_weights(tab) + angle_and_power(tab) == ["Pebble", "69°", "96%"]
    expect tab.is_visible("Tug back") == ((angle, power) == (69, 96))
  }
}
