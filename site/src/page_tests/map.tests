// The map, and the way from one crossing to the next.
import test_tabs { css, role }
import ../lessons { lessons }
import ../trail { trail }
import ../wild { crossing_at }
import ./looking { saved_as }
import ./playing { open_game, play, visit_crossing, win_lesson }

with test_tabs

test "every crossing on the trail can be played through, and the last leads into the wild" {
  set_time_limit(120s)
  tab = open_game()
  var wins = List<Text>()
  for position in 0..=trail.size {
    crossing = crossing_at(position)
    expect tab.texts(css(".brief h2")) == ["{position + 1} {crossing.name}"]
    play(tab, crossing.solution)

    // Each win is added to what was saved, and all the others stay.
    wins.push("[{position},1]")
    expect tab.stored(:local, "progress") == some(saved_as(wins))
    tab.click("Next crossing")
  }

  visit_crossing(tab, "First Light")
  tab.click("Crossings")
  expect tab.is_visible("The road goes on for ever. You've bridged 1 out there.")
  tab.click(css(".wild button"))
  expect tab.texts(css(".brief h2")) == ["11 Sloth Creek"]
}

test "the lessons have their own heading, and lead on to the first crossing that isn't bridged" {
  set_time_limit(120s)
  tab = open_game()
  tab.store(:local, "progress", saved_as(["[0,1]", "[1,1]", "[3,1]"]))
  tab.click("Crossings")
  expect tab.is_visible(role(:heading, "Learning to tug"))
  expect tab.texts(css(".lessons b"))
    == ["T1. One Too Far", "T2. Left Dangling", "T3. The Changeover"]
  tab.click(css(".lessons li:first-child button"))
  for index, lesson in lessons {
    expect tab.texts(css(".brief h2")) == ["T{index + 1} {lesson.name}"]
    tab.click("Crossings")
    expect tab.texts(css(".map [aria-current=true] b")) == ["T{index + 1}. {lesson.name}"]
    tab.click("Close")
    win_lesson(tab, lesson)
    tab.click("Next crossing")
  }

  expect tab.texts(css(".brief h2")) == ["3 Deadwood Bend"]
  expect tab.stored(:local, "progress")
    == some(saved_as(["[0,1]", "[1,1]", "[3,1]"], lesson_wins: "[0,2],[1,2],[2,2]"))
}
