// Where the limbs' tags are.
import test_tabs { BoundingBox, css }
import ../samples { a_limb_too_far, light_and_far }
import ../wild { crossing_at }
import ./looking { picture, pixels_of }
import ./playing { after_throw, open_game, tug_back }

with test_tabs

test "each tag hangs just beneath its own limb" {
  tab = open_game()
  scene = tab.bounding_box(css(picture))
  (across, down) = pixels_of(tab, 34.0, 8.76)
  tag = tab.bounding_box(css(".tags li", text: "8 kg"))
  expect (tag.x + tag.width / 2.0 - scene.x).is_near(across, 1.0)
  expect (tag.y - scene.y).is_near(down, 1.0)
}

test "the tags are in front of the bridge, the cord and the ring" {
  tab = after_throw("Deadwood Bend", a_limb_too_far)
  expect tab.count(css("{picture} ~ .tags")) == 1 and tab.count(css(".tags ~ *")) == 0
}

test "a tag steps aside from a weight that dangles behind it, and covers no other tag" {
  set_time_limit(120s)
  tab = after_throw("Deadwood Bend", light_and_far)
  tug_back(tab)
  (width, height) = each((360, 740), (844, 390), (1280, 800))
  tab.resize(width, height)

  // The Pebble hangs from the right of the limb at 32.8 m, and is drawn 0.58 m across.
  place = crossing_at(2).attempt(light_and_far).tugged(:pebble).resting_place()
  scene = tab.bounding_box(css(picture))
  (left, top) = pixels_of(tab, place.x - 0.29, place.y + 0.29)
  size = 0.58 * scene.width / 40.0
  weight = BoundingBox { x: scene.x + left, y: scene.y + top, width: size, height: size }
  tags = tab.bounding_boxes(css(".tags li"))
  expect place.x.is_near(33.104, 1e-9) and tags.size == 6
  for tag in tags {
    expect not tag.overlaps(weight) and tags.count(other => other.overlaps(tag)) == 1
  }
}
