// What the page says of a throw, in its caption and in the list of bends.
import test_tabs { css, wait }
import ../aim { Aim }
import ../samples { feeble, over_two }
import ../wild { crossing_at }
import ./looking { caption, color_at, headline, is_cracked_at, ring_red }
import ./playing { choose_weight, open_game, play, set_aim, visit_crossing }

with test_tabs

// In First Light, the cord rises from (2.6, 2) to the limb at (14.5, 11.5). That's 38.6 degrees,
// and 1.8 more to clear the limb. It then falls 2.7 degrees to the limb at (25, 11), and hangs.
test "the report lists each bend in order, and its figures add up" {
  tab = open_game()
  play(tab, over_two)
  expect tab.texts(css(".bends li > *")) == [
    "1", "Smooth, 43° bend, holds 10 kg", "27 g",
    "2", "Smooth, 87° bend, holds 10 kg", "44 g",
  ]

  // The weight hung a little under 8 m up, and each meter of its slide added a twentieth of 71 g.
  expect tab.texts(css(".sawing > *")) == ["Sawing in, after 5.4 m", "19 g"]
  expect tab.texts(css(".bar b")) == ["250 g", "90 g"]
  track = tab.bounding_box(css(".pull .track")).width
  lengths = tab.bounding_boxes(css(".track div")).map(bar => (550.0 * bar.width / track).round())
  expect lengths == [250.0, 90.0]
  expect tab.texts(css(".losing b")) == ["90 g"] and tab.count(css(".holding")) == 0
  expect tab.texts(css(".tags li")) == ["1 10 kg", "2 10 kg", "8 kg"]
}

test "the page tells the story of a throw, and gives nothing away early" {
  tab = open_game()
  set_aim(tab, over_two)
  tab.click("Throw")
  expect tab.count(css(".bends")) == 0 and tab.count(css(".order")) == 0

  var story = List<Text>()
  for _ in 0..60 {
    if not story.has(headline(tab)) { story.push(headline(tab)) }
    wait(250ms)
  }

  expect story == [
    "The Lime is away…",
    "The cord is around 2 limbs.",
    "Caught it!",
    "The golden lion tamarins take a look…",
    "The golden lion tamarins are across!",
  ]
}

test "the friction that's shown climbs as the weight slides, from the bends' sum to its last figure" {
  tab = open_game()
  set_aim(tab, over_two)
  tab.click("Throw")

  var shown = List<Text>()
  for _ in 0..36 {
    for grams in tab.texts(css(".losing b")) {
      if shown.last() != some(grams) { shown.push(grams) }
    }

    wait(250ms)
  }

  expect shown.first() == some("71 g") and shown.last() == some("90 g")
  expect shown.size > 4 and shown == shown.sorted()
}

test "a throw that catches nothing says so, and has no bends to list" {
  tab = open_game()
  play(tab, feeble)
  expect headline(tab) == "The cord caught nothing."
  expect tab.is_visible("Reading the limbs") and tab.count(css(".bends")) == 0
}

test "a bridge in one tree leads nowhere, and its report stays while the player aims again" {
  tab = open_game()
  play(tab, Aim { weight: :lime, angle: 66, power: 76 })
  expect headline(tab) == "That bridge doesn't lead to the figs."
  expect tab.count(css(".tags .order")) == 1
  choose_weight(tab, :mango)
  tab.press("up")
  expect headline(tab) != "That bridge doesn't lead to the figs."
  expect tab.count(css(".tags .order")) == 0 and tab.count(css(".bends li")) == 1
  expect tab.texts(css(".pull b")) == ["250 g"]
}

test "on moss, a light weight dangles where the report says, and a heavy one comes down" {
  tab = open_game()
  visit_crossing(tab, "Moss Hollow")

  // The cord rises at 41.9 degrees to the rough limb, then at 25.0 to the next, then falls at 7.4.
  // That's 0.8 g for each of 17 + 25 degrees, and 1.4 g for each of 32 + 25 and 83 + 25.
  play(tab, Aim { weight: :lime, angle: 57, power: 84 })
  expect tab.texts(css(".bends b")) == ["33 g", "79 g", "151 g"]
  expect tab.texts(css(".bar b")) == ["250 g", "263 g"]
  expect caption(tab) == [
    "The Lime dangles 5.9 m out of reach.",
    "Its 250 g can't beat 263 g of friction. Try a heavier weight, or fewer and smoother limbs.",
  ]

  // It hangs from the right of the last limb, 5.9 m above the crew's reach of 2.2 m.
  expect color_at(tab, 25.0, 8.0).g == 0xe3 and color_at(tab, 24.94, 7.0).a == 0
  play(tab, Aim { weight: :mango, angle: 57, power: 90 })
  expect headline(tab) == "The capuchins are across!"
}

test "friction that only equals the pull is shown holding the weight" {
  tab = open_game()
  visit_crossing(tab, "Night Shift")

  // The bends come to 248 g, so the weight slides until the cord has sawn in by 2 g more.
  play(tab, Aim { weight: :lime, angle: 66, power: 88 })
  expect tab.texts(css(".bends b")) == ["49 g", "71 g", "34 g", "94 g"]
  expect tab.texts(css(".sawing > *")) == ["Sawing in, after 17 cm", "2 g"]
  expect tab.texts(css(".bar b")) == ["250 g", "250 g"]
  expect tab.texts(css(".holding b")) == ["250 g"] and tab.count(css(".losing")) == 0
  expect headline(tab) == "The Lime dangles 6.6 m out of reach."
}

test "the monkeys name the limb that's too weak, and stay on their perch" {
  tab = open_game()
  visit_crossing(tab, "Deadwood Bend")
  expect tab.texts(css(".tags .weak")) == ["3 kg", "4 kg", "2 kg", "3 kg"]

  // This one falls between the limbs at 23 m and 27 m.
  play(tab, Aim { weight: :lime, angle: 64, power: 84 })
  expect caption(tab)
    == ["The howler monkeys won't set foot on it.", "Limb 2 holds 4 kg, and they weigh 7 kg each."]

  expect tab.texts(css(".bends .weak .order")) == ["2"] and not tab.is_visible("Next crossing")

  // A ring stands 0.6 m out from that limb, and not from the sound one before it.
  expect color_at(tab, 23.0, 11.95) == ring_red
  expect color_at(tab, 14.0, 11.9).a == 0
  wait(10s)
  expect color_at(tab, 11.7, 5.7).a == 255 and color_at(tab, 34.8, 5.9).a == 0
}

test "a limb that holds exactly one monkey is shown as sound everywhere, and is crossed" {
  tab = open_game()
  visit_crossing(tab, "Into the wild")
  crossing = crossing_at(9)
  expect tab.is_visible("12 kg muriquis")
  expect crossing.forest.limbs.map(limb => limb.holds) == [15, 2, 12, 2, 10, 10, 12, 13, 9, 8, 13]
  expect tab.texts(css(".tags .weak")) == ["2 kg", "2 kg", "10 kg", "10 kg", "9 kg", "8 kg"]

  // A crack passes just above the middle of its limb.
  cracked = crossing.forest.limbs.filter(
    limb => is_cracked_at(
      tab,
      limb.center.x + 0.025 * limb.radius(),
      limb.center.y + 0.15 * limb.radius(),
    )
  )
  expect cracked.map(limb => limb.holds) == [2, 2, 10, 10, 9, 8]

  play(tab, crossing.solution)
  expect tab.has_text(css(".bends li:last-child"), "holds 12 kg")
  expect tab.count(css(".bends .weak")) == 0 and headline(tab) == "The muriquis are across!"
}
