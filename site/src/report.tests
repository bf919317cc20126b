import test_tabs { css, wait }
import ./aim { Aim }
import ./playing { color_at, open_game, play, set_aim }

with test_tabs

// In First Light, the cord rises from (2.6, 2) to the limb at (14.5, 11.5). That's 38.6 degrees,
// and 1.8 more to clear the limb. It then falls 2.7 degrees to the limb at (25, 11), and hangs.
const over_two = Aim { weight: :lime, angle: 56, power: 85 }

test "the report lists each bend in order, and its figures add up" {
  tab = open_game()
  play(tab, over_two)
  expect tab.texts(css(".bends li > *")) == [
    "1", "Smooth, 43° bend, holds 10 kg", "27 g",
    "2", "Smooth, 87° bend, holds 10 kg", "44 g",
  ]

  // The weight hung a little under 8 m up, and each meter of its slide added a twentieth of 71 g.
  expect tab.texts(css(".sawing > *")) == ["Sawing in, after 5.4 m", "19 g"]
  expect tab.texts(css(".bar b")) == ["250 g", "90 g"]
  expect tab.texts(css(".tags li")) == ["1 10 kg", "2 10 kg", "8 kg"]
}

test "the page tells the story of a throw, and gives nothing away early" {
  tab = open_game()
  set_aim(tab, over_two)
  tab.click("Throw")
  expect tab.count(css(".bends")) == 0 and tab.count(css(".order")) == 0

  var story = List<Text>()
  for _ in 0..60 {
    headline = tab.texts(css(".narrator strong"))[0]
    if not story.has(headline) { story.push(headline) }
    wait(250ms)
  }

  expect story == [
    "The Lime is away…",
    "The cord is around 2 limbs.",
    "Caught it!",
    "The golden lion tamarins take a look…",
    "The golden lion tamarins are across!",
  ]
}

test "a throw that catches nothing says so, and has no bends to list" {
  tab = open_game()
  play(tab, Aim { weight: :lime, angle: 30, power: 40 })
  expect tab.is_visible("The cord caught nothing.")
  expect tab.is_visible("Reading the limbs") and tab.count(css(".bends")) == 0
}

test "a bridge in one tree leads nowhere, and its report stays while the player aims again" {
  tab = open_game()
  play(tab, Aim { weight: :lime, angle: 66, power: 76 })
  expect tab.is_visible("That bridge doesn't lead to the figs.")
  expect tab.count(css(".tags .order")) == 1
  tab.click("Mango, 350 g")
  expect not tab.is_visible("That bridge doesn't lead to the figs.")
  expect tab.count(css(".tags .order")) == 0 and tab.count(css(".bends li")) == 1
  expect tab.texts(css(".pull b")) == ["250 g"]
}
