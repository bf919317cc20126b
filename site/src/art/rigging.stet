// The cord and its weight, and the marks that help with aiming.
import ../attempt { Attempt }
import ../flight { frames_a_second }
import ../forest { forest_width }
import ../limb { Bend }
import ../path { length_of, spaced_along }
import ../point { Point, at, toward }
import ../replay { Replay, eased }
import ../weight { Weight }
import ./brush { Brush, view_top }
import ./color { Color, black, rgb, white }

const cord_color = rgb(0xffe94a)
const outline = black.faded(0.4)
const tug_color = rgb(0x7df3ff)
const dark_edge = rgb(0x0c1f1a)

table color_of(weight: Weight) -> Color {
  :pebble  => rgb(0x9fd4f5)
  :lime    => rgb(0xb5e336)
  :mango   => rgb(0xff9d2e)
  :coconut => rgb(0xe0523f)
}

pub fn draw_weight(brush: Brush, weight: Weight, place: Point) {
  if place.y <= view_top { return draw_bag(brush, weight, place) }

  // While it's above the picture, it's shown in a pin that points up at it. That has to stand out
  // from leaves and sky alike, on a phone too.
  center = at(place.x.clamp(1.0, forest_width - 1.0), view_top - 1.5)
  for (spread, color) in [(0.12, dark_edge), (0.0, white)] {
    tip = at(place.x, view_top - 0.25 + 1.5 * spread)
    brush.shape([tip, center + at(0.55 + spread, 0.55), center + at(-0.55 - spread, 0.55)], color)
    brush.disc(center, 0.8 + spread, color)
  }

  brush.placed(center, 1.5, () => draw_bag(brush, weight, at(0.0, 0.0)))
}

fn draw_bag(brush: Brush, weight: Weight, place: Point) {
  color = color_of(weight)
  brush.placed(place, 0.2 + F64(weight.grams) / 3500.0, () => {
    brush.disc(at(0.0, 0.0), 1.2, color.mixed_with(black, 0.7))
    brush.disc(at(0.0, 0.0), 1.0, color)
    brush.oval(at(-0.3, 0.35), 0.36, 0.24, 0.7, white.faded(0.6))
  })
}

pub fn draw_rope(brush: Brush, points: [Point]) {
  brush.line(points, 0.15, outline)
  brush.line(points, 0.08, cord_color)
}

// The cord trails the weight in flight, and falls onto its limbs when the thrower checks it.
// In a tug, the crew keeps it taut.
pub fn draw_cord(brush: Brush, replay: Replay, seconds: F64) {
  frames = replay.frames(seconds)
  var taut = frames[frames.size - 1].cord.points()
  taut[taut.size - 1] = replay.weight_place(seconds)
  if replay.attempt.before is not none { return draw_rope(brush, taut) }

  slack_frames = replay.attempt.flight.frames.count(frame => frame.motion == :loose)
  checked_at = F64(slack_frames) / F64(frames_a_second)
  tightness =
    0.25 * eased(seconds, 0.0, checked_at) + 0.75 * eased(seconds, checked_at, checked_at + 0.4)
  if tightness >= 1.0 or frames.size < 2 {
    draw_rope(brush, taut)
  } else {
    draw_rope(brush, blend(frames.map(frame => frame.cord.end), taut, tightness))
  }
}

// A line that's partway between two others, which have the same ends.
fn blend(slack: [Point], taut: [Point], share: F64) -> List<Point> {
  from = spaced_along(slack, length_of(slack) / 90.0)
  to = spaced_along(taut, length_of(taut) / 90.0)
  List.filled_by(min(from.size, to.size), i => from[i].mixed_with(to[i], share))
    + [taut[taut.size - 1]]
}

// The dots of the climb, with a ring where it ends.
pub fn draw_guide(brush: Brush, climb: [Point]) {
  for dot in spaced_along(climb, 0.75) {
    brush.disc(dot, 0.14, outline)
    brush.disc(dot, 0.1, white)
  }

  peak = climb[climb.size - 1]
  brush.ring(peak, 0.42, 0.17, outline)
  brush.ring(peak, 0.42, 0.09, white)
}

// An arrow over the limb of this bend, which points the way that a tug would take the weight.
pub fn draw_tug_mark(brush: Brush, bend: Bend) {
  // It stands clear of the bridge, and of the ring around a weak limb.
  radius = bend.limb.radius() + 1.15
  shaft = List.filled_by(14, i => toward(0.1 + 0.18 * F64(i)) * radius)
  (neck, outward) = (shaft[13], shaft[13] / radius)
  head = [neck + outward * 0.36, neck + outward.turned_left() * 0.62, neck - outward * 0.36]
  brush.placed(bend.limb.center, 1.0, facing: bend.turn.sign(), () => {
    brush.line(shaft, 0.4, dark_edge)
    brush.line(head + [head[0]], 0.18, dark_edge)
    brush.line(shaft, 0.22, tug_color)
    brush.shape(head, tug_color)
  })
}

// The flight of the last throw stays faintly in the air, for the player to correct from. A tug
// doesn't replace it.
pub fn draw_last_flight(brush: Brush, attempt: Attempt) {
  if attempt.before is some(before) { return draw_last_flight(brush, before.value) }
  flown = attempt.flight.frames.filter(frame => frame.motion == :loose).map(frame => frame.cord.end)
  for dot in spaced_along(flown, 0.4) {
    brush.disc(dot, 0.085, black.faded(0.18))
    brush.disc(dot, 0.055, color_of(attempt.weight).faded(0.85))
  }
}
