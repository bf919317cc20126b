// Steps that the page's tests share.
import test_tabs { BrowserTab, TestColor, css, open_blank_tab, wait }
import ./aim { Aim }

pub const picture = "canvas.action"

// A few frames a second are enough to play by, and make the tests quick.
pub fn open_game() -> BrowserTab { load_game(open_blank_tab(), 1280, 800) }

pub fn open_on_phone(width: Int = 390, height: Int = 844) -> BrowserTab {
  tab = open_blank_tab()
  tab.add_touch_screen()
  load_game(tab, width, height)
}

fn load_game(take tab: BrowserTab, width: Int, height: Int) -> BrowserTab {
  tab.resize(width, height)
  tab.set_frame_rate(4)
  tab.visit("/")
  tab
}

pub fn set_aim(tab: BrowserTab, aim: Aim) {
  tab.click("{aim.weight.label}, {aim.weight.grams} g")
  tab.type("Angle", "{aim.angle}")
  tab.type("Power", "{aim.power}")
}

// Makes a throw, and skips to its end.
pub fn play(tab: BrowserTab, aim: Aim) {
  set_aim(tab, aim)
  tab.click("Throw")
  skip_to_end(tab)
}

// Makes a tug, and skips to its end.
pub fn tug_back(tab: BrowserTab) {
  tab.click("Tug back")
  skip_to_end(tab)
}

pub fn skip_to_end(tab: BrowserTab) {
  wait(1s)
  tab.click("Skip ahead")
  wait(500ms)
}

// The picture is 40 m wide, and its top is 23.5 m above the ground.
pub fn pixels_of(tab: BrowserTab, x: F64, y: F64) -> (F64, F64) {
  scale = tab.bounding_box(css(picture)).width / 40.0
  (x * scale, (23.5 - y) * scale)
}

pub fn point_to(tab: BrowserTab, x: F64, y: F64) {
  (across, down) = pixels_of(tab, x, y)
  tab.point_at(css(picture), across, down)
}

// What's drawn in front of the scenery at a place in the forest.
pub fn color_at(tab: BrowserTab, x: F64, y: F64) -> TestColor {
  (across, down) = pixels_of(tab, x, y)
  tab.color_at(css(picture), across, down)
}

pub fn is_cracked_at(tab: BrowserTab, x: F64, y: F64) -> Bool {
  (across, down) = pixels_of(tab, x, y)
  tab.color_at(css("canvas.scenery"), across, down)
    == TestColor { r: 0x24, g: 0x12, b: 0x0c, a: 255 }
}

pub fn shows_throws(tab: BrowserTab, count: Str) -> Bool { tab.texts(css(".facts li")).has(count) }

pub fn visit_crossing(tab: BrowserTab, name: Str) {
  tab.click("Crossings")
  tab.click(css(".map button", showing: name))
}

// The capuchins refuse limb 3, and one tug would win.
pub fn make_the_miss(tab: BrowserTab) {
  visit_crossing(tab, "One Too Far")
  wait(1s)
  play(tab, Aim { weight: :lime, angle: 60, power: 90 })
}

pub fn expect_the_miss(tab: BrowserTab) {
  expect tab.texts(css(".slider b")) == ["60°", "90%"]
  expect [tab.value("Angle"), tab.value("Power")] == ["60", "90"]
  expect tab.is_visible("The capuchins won't set foot on it.")
    and tab.count(css(".tags .order")) == 3
  expect shows_throws(tab, "1 throw") and tab.is_visible("Tug back")
}
