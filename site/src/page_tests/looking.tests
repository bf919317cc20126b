// How the page's tests read what it shows.
import test_tabs { BrowserTab, TestColor, css }

pub const picture = "canvas.action"

// The headline, any detail, and any advice from the chief.
pub fn caption(tab: BrowserTab) -> List<Text> { tab.texts(css(".narrator p > *")) }

pub fn headline(tab: BrowserTab) -> Text { caption(tab)[0] }

pub fn angle_and_power(tab: BrowserTab) -> List<Text> { tab.texts(css(".slider b")) }

pub fn chosen_weights(tab: BrowserTab) -> List<Text> { tab.texts(css("[aria-pressed=true] small")) }

pub fn shows_throws(tab: BrowserTab, count: Str) -> Bool { tab.texts(css(".facts li")).has(count) }

// The picture is 40 m wide, and its top is 23.5 m above the ground.
pub fn pixels_of(tab: BrowserTab, x: F64, y: F64) -> (F64, F64) {
  scale = tab.bounding_box(css(picture)).width / 40.0
  (x * scale, (23.5 - y) * scale)
}

// What's drawn in front of the scenery at a place in the forest.
pub fn color_at(tab: BrowserTab, x: F64, y: F64) -> TestColor {
  (across, down) = pixels_of(tab, x, y)
  tab.color_at(css(picture), across, down)
}

pub fn is_cracked_at(tab: BrowserTab, x: F64, y: F64) -> Bool {
  (across, down) = pixels_of(tab, x, y)
  tab.color_at(css("canvas.scenery"), across, down)
    == TestColor { r: 0x24, g: 0x12, b: 0x0c, a: 255 }
}

pub const lime_green = TestColor { r: 0xb5, g: 0xe3, b: 0x36, a: 255 }
pub const mango_orange = TestColor { r: 0xff, g: 0x9d, b: 0x2e, a: 255 }
pub const cord_yellow = TestColor { r: 0xff, g: 0xe9, b: 0x4a, a: 255 }
pub const bridge_rope = TestColor { r: 0xe3, g: 0xc0, b: 0x8a, a: 255 }
pub const ring_red = TestColor { r: 0xff, g: 0x4d, b: 0x3a, a: 255 }
pub const tug_blue = TestColor { r: 0x7d, g: 0xf3, b: 0xff, a: 255 }
pub const white = TestColor { r: 255, g: 255, b: 255, a: 255 }
