// How the page's tests read what it shows.
import test_tabs { BrowserTab, TestColor, css }
import ../monkeys { Species }

pub const picture = "canvas.action"

// The headline, any detail, and any advice from the chief.
pub fn caption(tab: BrowserTab) -> List<Text> { tab.texts(css(".narrator p > *")) }

pub fn headline(tab: BrowserTab) -> Text { caption(tab)[0] }

// What the page says that a tug would do.
pub fn tug_plan(tab: BrowserTab) -> List<Text> { tab.texts(css(".tug-plan p > *")) }

pub fn angle_and_power(tab: BrowserTab) -> List<Text> { tab.texts(css(".slider b")) }

pub fn chosen_weights(tab: BrowserTab) -> List<Text> { tab.texts(css("[aria-pressed=true] small")) }

pub fn shows_throws(tab: BrowserTab, count: Str) -> Bool { tab.texts(css(".facts li")).has(count) }

// The picture is 40 m wide, and its top is 23.5 m above the ground.
pub fn pixels_of(tab: BrowserTab, x: F64, y: F64) -> (F64, F64) {
  scale = tab.bounding_box(css(picture)).width / 40.0
  (x * scale, (23.5 - y) * scale)
}

// What's drawn in front of the scenery at a place in the forest.
pub fn color_at(tab: BrowserTab, x: F64, y: F64) -> TestColor {
  (across, down) = pixels_of(tab, x, y)
  tab.color_at(css(picture), across, down)
}

pub fn is_cracked_at(tab: BrowserTab, x: F64, y: F64) -> Bool {
  (across, down) = pixels_of(tab, x, y)
  tab.color_at(css("canvas.scenery"), across, down)
    == TestColor { r: 0x24, g: 0x12, b: 0x0c, a: 255 }
}

pub const pebble_blue = TestColor { r: 0x9f, g: 0xd4, b: 0xf5, a: 255 }
pub const lime_green = TestColor { r: 0xb5, g: 0xe3, b: 0x36, a: 255 }
pub const mango_orange = TestColor { r: 0xff, g: 0x9d, b: 0x2e, a: 255 }
pub const cord_yellow = TestColor { r: 0xff, g: 0xe9, b: 0x4a, a: 255 }
pub const bridge_rope = TestColor { r: 0xe3, g: 0xc0, b: 0x8a, a: 255 }
pub const ring_red = TestColor { r: 0xff, g: 0x4d, b: 0x3a, a: 255 }
pub const tug_blue = TestColor { r: 0x7d, g: 0xf3, b: 0xff, a: 255 }
pub const white = TestColor { r: 255, g: 255, b: 255, a: 255 }

// Each kind is known by the color of its belly.
table kind_with(belly: (Int, Int, Int)) -> Species? {
  (248, 159, 47)  => :tamarin
  (180, 152, 117) => :night_monkey
  (155, 144, 124) => :capuchin
  (144, 55, 24)   => :howler
  (49, 43, 50)    => :spider_monkey
  (230, 208, 164) => :muriqui
  else            => none
}

pub fn kinds_at(tab: BrowserTab, bellies: [(F64, F64)]) -> List<Species> {
  bellies.filter_map(((x, y)) => {
    color = color_at(tab, x, y)
    kind_with((color.r, color.g, color.b))
  })
}

// These go from left to right.
pub fn on_perch(tab: BrowserTab) -> List<Species> {
  kinds_at(tab, [(11.5, 5.8), (13.02, 6.0), (14.57, 6.05)])
}

pub fn at_figs(tab: BrowserTab) -> List<Species> {
  kinds_at(tab, [
    (30.62, 5.45), (31.6, 5.82), (32.65, 6.0), (33.7, 6.05), (34.78, 6.05), (35.85, 6.05),
  ])
}

pub fn three(kind: Species) -> List<Species> { List.filled(3, kind) }

// All that calling the neighbors has to leave alone, whether it's shown or saved.
pub fn standing(tab: BrowserTab) -> List<Text> {
  expect tab.is_enabled("Play again") and tab.is_enabled("Next crossing")
  tab.texts(css(".brief h2, .facts li, .bends li, .tags li, .tags .weak, .narrator .earned"))
    + tab.stored_keys(:local).map(key => "{key} {tab.stored(:local, key) else ""}")
    + tab.stored_keys(:session)
}

// What the browser's storage holds for these wins.
pub fn saved_as(wins: [Text], lesson_wins: Str = "") -> Text {
  `{"fewest_throws":[` + wins.join(",") + `],"lesson_throws":[` + lesson_wins + `]}`
}
