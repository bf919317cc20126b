// How to play.
import test_tabs { css }
import ../samples { over_three }
import ./playing { after_throw, call, open_game }

with test_tabs

test "How to play explains the tug, and lists its key" {
  tab = open_game()
  tab.click("How to play")
  expect tab.is_visible("Tug back after a miss.") and tab.has_text(css(".shortcuts"), "Tug back")
}

test "How to play tells of the neighbors and lists their key, which doesn't reach the game behind it" {
  tab = after_throw("First Light", over_three)
  tab.click("How to play")
  expect tab.is_visible("Call the neighbors after a win.")
  expect tab.texts(css(".shortcuts"))[0].contains("Call the neighbors N ")
  tab.press("n")
  tab.click("Close")
  expect tab.is_enabled(call)
}
