// The steps that the page's tests take, as a player would.
import test_tabs { BoundingBox, BrowserTab, css, open_blank_tab, wait }
import ../aim { Aim }
import ../crossing { Crossing }
import ../point { Point, at }
import ../weight { Weight }
import ./looking { angle_and_power, headline, picture, pixels_of, shows_throws, tug_plan }

pub const call = "Call the neighbors"

// A few frames a second are enough to play by, and make the tests quick.
pub fn open_game() -> BrowserTab { load_game(open_blank_tab(), 1280, 800) }

pub fn open_on_phone(width: Int = 390, height: Int = 844) -> BrowserTab {
  tab = open_blank_tab()
  tab.add_touch_screen()
  load_game(tab, width, height)
}

fn load_game(take tab: BrowserTab, width: Int, height: Int) -> BrowserTab {
  tab.resize(width, height)
  tab.set_frame_rate(4)
  tab.visit("/")
  tab
}

pub fn choose_weight(tab: BrowserTab, weight: Weight) {
  tab.click("{weight.label}, {weight.grams} g")
}

pub fn set_aim(tab: BrowserTab, aim: Aim) {
  choose_weight(tab, aim.weight)
  tab.type("Angle", "{aim.angle}")
  tab.type("Power", "{aim.power}")
}

// Makes a throw, and skips to its end.
pub fn play(tab: BrowserTab, aim: Aim) {
  set_aim(tab, aim)
  tab.click("Throw")
  skip_to_end(tab)
}

// Opens the game at the crossing with this name, and plays one throw.
pub fn after_throw(name: Str, aim: Aim) -> BrowserTab {
  tab = open_game()
  visit_crossing(tab, name)
  play(tab, aim)
  tab
}

// Makes a tug, and skips to its end.
pub fn tug_back(tab: BrowserTab) {
  tab.click("Tug back")
  skip_to_end(tab)
}

pub fn skip_to_end(tab: BrowserTab) {
  wait(1s)
  tab.click("Skip ahead")
  wait(500ms)
}

pub fn point_to(tab: BrowserTab, x: F64, y: F64) {
  (across, down) = pixels_of(tab, x, y)
  tab.point_at(css(picture), across, down)
}

pub fn visit_crossing(tab: BrowserTab, name: Str) {
  tab.click("Crossings")
  tab.click(css(".map button", showing: name))
}

pub fn stars_on_map(tab: BrowserTab) -> List<Text> {
  tab.click("Crossings")
  earned = tab.texts(css(".map .earned"))
  tab.click("Close")
  earned.filter(stars => not stars.is_empty())
}

// Makes the chief's throw and tug, in the lesson that the page is at.
pub fn win_lesson(tab: BrowserTab, lesson: Crossing) {
  play(tab, lesson.solution)
  choose_weight(tab, lesson.then_tug else panic("the chief has no tug"))
  tug_back(tab)
}

// The capuchins refuse limb 3, and one tug would win.
pub fn miss_at_one_too_far(tab: BrowserTab) {
  visit_crossing(tab, "One Too Far")
  wait(1s)
  play(tab, Aim { weight: :lime, angle: 60, power: 90 })
}

// That miss is still just as it was left, and its tug is on offer.
pub fn expect_miss_at_one_too_far(tab: BrowserTab) {
  expect angle_and_power(tab) == ["60°", "90%"]
  expect [tab.value("Angle"), tab.value("Power")] == ["60", "90"]
  expect headline(tab) == "The capuchins won't set foot on it."
    and tab.count(css(".tags .order")) == 3
  expect shows_throws(tab, "1 throw") and tab.is_visible("Tug back")
}

pub fn expect_no_tug(tab: BrowserTab) {
  expect not tab.is_visible("Tug back") and tug_plan(tab) == []
  shown = tab.screen()
  tab.press("b")
  expect tab.screen() == shown
}

pub fn expect_no_call(tab: BrowserTab) {
  expect not tab.is_visible(call) or tab.is_disabled(call)
  shown = tab.screen()
  tab.press("n")
  expect tab.screen() == shown
}

// A click or a tap lands on whatever is at its place by then. That's in pixels, from the window's
// top left corner.
pub type Press = click(Point) | tap(Point) | key(Text)

pub fn middle_of(box: BoundingBox) -> Point {
  at(box.x + box.width / 2.0, box.y + box.height / 2.0)
}

// Each press is followed by `look`, and then by `pause`. The second lands `slip` pixels lower.
pub fn press_twice(
  tab: BrowserTab,
  press: Press,
  pause: Duration = 250ms,
  slip: F64 = 0.0,
  look: fn() = do_nothing,
) {
  for lower in [0.0, slip] {
    match press {
      :click(place) => {
        (layer, x, y) = on_top_layer(tab, place)
        tab.point_at(layer, x, y + lower)
        tab.pointer_down()
        tab.pointer_up()
      }
      :tap(place) => {
        (layer, x, y) = on_top_layer(tab, place)
        tab.finger_down(layer, x, y + lower)
        tab.finger_up()
      }
      :key(name) => tab.press(name)
    }

    look()
    wait(pause)
  }
}

pub fn do_nothing() {}

// A step has to name what it lands on, and an open dialog covers the whole page.
fn on_top_layer(tab: BrowserTab, place: Point) -> (Text, F64, F64) {
  layer = if tab.count(css("dialog")) > 0 { css("dialog") } else { css("html") }
  corner = tab.bounding_box(layer)
  (layer, place.x - corner.x, place.y - corner.y)
}
