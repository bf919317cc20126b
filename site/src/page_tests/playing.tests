// The steps that the page's tests take, as a player would.
import test_tabs { BrowserTab, css, open_blank_tab, wait }
import ../aim { Aim }
import ../weight { Weight }
import ./looking { angle_and_power, headline, picture, pixels_of, shows_throws }

// A few frames a second are enough to play by, and make the tests quick.
pub fn open_game() -> BrowserTab { load_game(open_blank_tab(), 1280, 800) }

pub fn open_on_phone(width: Int = 390, height: Int = 844) -> BrowserTab {
  tab = open_blank_tab()
  tab.add_touch_screen()
  load_game(tab, width, height)
}

fn load_game(take tab: BrowserTab, width: Int, height: Int) -> BrowserTab {
  tab.resize(width, height)
  tab.set_frame_rate(4)
  tab.visit("/")
  tab
}

pub fn choose_weight(tab: BrowserTab, weight: Weight) {
  tab.click("{weight.label}, {weight.grams} g")
}

pub fn set_aim(tab: BrowserTab, aim: Aim) {
  choose_weight(tab, aim.weight)
  tab.type("Angle", "{aim.angle}")
  tab.type("Power", "{aim.power}")
}

// Makes a throw, and skips to its end.
pub fn play(tab: BrowserTab, aim: Aim) {
  set_aim(tab, aim)
  tab.click("Throw")
  skip_to_end(tab)
}

// Opens the game at the crossing with this name, and plays one throw.
pub fn after_throw(name: Str, aim: Aim) -> BrowserTab {
  tab = open_game()
  visit_crossing(tab, name)
  play(tab, aim)
  tab
}

// Makes a tug, and skips to its end.
pub fn tug_back(tab: BrowserTab) {
  tab.click("Tug back")
  skip_to_end(tab)
}

pub fn skip_to_end(tab: BrowserTab) {
  wait(1s)
  tab.click("Skip ahead")
  wait(500ms)
}

pub fn point_to(tab: BrowserTab, x: F64, y: F64) {
  (across, down) = pixels_of(tab, x, y)
  tab.point_at(css(picture), across, down)
}

pub fn visit_crossing(tab: BrowserTab, name: Str) {
  tab.click("Crossings")
  tab.click(css(".map button", showing: name))
}

// The capuchins refuse limb 3, and one tug would win.
pub fn make_the_miss(tab: BrowserTab) {
  visit_crossing(tab, "One Too Far")
  wait(1s)
  play(tab, Aim { weight: :lime, angle: 60, power: 90 })
}

pub fn expect_the_miss(tab: BrowserTab) {
  expect angle_and_power(tab) == ["60°", "90%"]
  expect [tab.value("Angle"), tab.value("Power")] == ["60", "90"]
  expect headline(tab) == "The capuchins won't set foot on it."
    and tab.count(css(".tags .order")) == 3
  expect shows_throws(tab, "1 throw") and tab.is_visible("Tug back")
}
