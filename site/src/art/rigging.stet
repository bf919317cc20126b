// The cord and its weight, and the marks that help with aiming.
import ../flight { frames_a_second }
import ../path { length_of, spaced_along }
import ../point { Point, at }
import ../replay { Replay, eased }
import ../weight { Weight }
import ./brush { Brush, view_top }
import ./color { Color, black, rgb, white }

const cord_color = rgb(0xffe94a)
const outline = black.faded(0.4)

table color_of(weight: Weight) -> Color {
  :pebble  => rgb(0x9fd4f5)
  :lime    => rgb(0xb5e336)
  :mango   => rgb(0xff9d2e)
  :coconut => rgb(0xe0523f)
}

pub fn draw_weight(brush: Brush, weight: Weight, place: Point) {
  color = color_of(weight)
  if place.y > view_top {
    // An arrow shows where it is while it's above the picture.
    tip = at(place.x, view_top - 0.15)
    brush.shape([tip, tip + at(0.35, -0.55), tip + at(-0.35, -0.55)], color)
    return
  }

  brush.placed(place, 0.2 + F64(weight.grams) / 3500.0, () => {
    brush.disc(at(0.0, 0.0), 1.2, color.mixed_with(black, 0.7))
    brush.disc(at(0.0, 0.0), 1.0, color)
    brush.oval(at(-0.3, 0.35), 0.36, 0.24, 0.7, white.faded(0.6))
  })
}

pub fn draw_rope(brush: Brush, points: [Point]) {
  brush.line(points, 0.15, outline)
  brush.line(points, 0.08, cord_color)
}

// The cord trails the weight in flight, and falls onto its limbs when the thrower checks it.
pub fn draw_cord(brush: Brush, replay: Replay, seconds: F64) {
  frames = replay.frames(seconds)
  var taut = frames[frames.size - 1].cord.points()
  taut[taut.size - 1] = replay.weight_place(seconds)

  slack_frames = replay.attempt.flight.frames.count(frame => frame.motion == :loose)
  checked_at = F64(slack_frames) / F64(frames_a_second)
  tightness =
    0.25 * eased(seconds, 0.0, checked_at) + 0.75 * eased(seconds, checked_at, checked_at + 0.4)
  if tightness >= 1.0 or frames.size < 2 {
    draw_rope(brush, taut)
  } else {
    draw_rope(brush, blend(frames.map(frame => frame.cord.end), taut, tightness))
  }
}

// A line that's partway between two others, which have the same ends.
fn blend(slack: [Point], taut: [Point], share: F64) -> List<Point> {
  from = spaced_along(slack, length_of(slack) / 90.0)
  to = spaced_along(taut, length_of(taut) / 90.0)
  List.filled_by(min(from.size, to.size), i => from[i].mixed_with(to[i], share))
    + [taut[taut.size - 1]]
}

// The dots of the climb, with a ring where it ends.
pub fn draw_guide(brush: Brush, climb: [Point]) {
  for dot in spaced_along(climb, 0.75) {
    brush.disc(dot, 0.14, outline)
    brush.disc(dot, 0.1, white)
  }

  peak = climb[climb.size - 1]
  brush.ring(peak, 0.42, 0.17, outline)
  brush.ring(peak, 0.42, 0.09, white)
}

// The flight of the last throw stays faintly in the air, for the player to correct from.
pub fn draw_last_flight(brush: Brush, replay: Replay) {
  flown = replay.attempt.flight.frames
    .filter(frame => frame.motion == :loose)
    .map(frame => frame.cord.end)
  for dot in spaced_along(flown, 0.4) {
    brush.disc(dot, 0.085, black.faded(0.18))
    brush.disc(dot, 0.055, color_of(replay.attempt.weight).faded(0.85))
  }
}
