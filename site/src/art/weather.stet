// Small things in the air. Each one's place is a formula of the time, so there's nothing to keep.
import math { tau }
import ../crossing { Crossing }
import ../flight { frames_a_second }
import ../forest { forest_width }
import ../point { Point, at, toward }
import ../replay { Replay }
import ./brush { Brush, view_top }
import ./color { rgb, white }

const leaf_color = rgb(0xa9c94f)
const spark_seconds = 0.3
const torn_leaf_seconds = 1.4

// A number from 0 to 1 that looks random, and is always the same for the same two arguments.
fn noise(index: Int, salt: F64) -> F64 {
  (43758.5453 * (12.9898 * F64(index) + salt).sin()).floor_mod(1.0)
}

pub fn draw_weather(brush: Brush, crossing: Crossing, clock: F64) {
  wind = F64(crossing.forest.wind)
  for i in 0..9 { draw_falling_leaf(brush, i, wind, clock) }
  for i in 0..crossing.forest.wind.abs() { draw_gust(brush, i, wind, clock) }
  if crossing.sky == :night or crossing.sky == :dusk {
    for i in 0..22 { draw_firefly(brush, i, clock) }
  }
}

fn draw_falling_leaf(brush: Brush, index: Int, wind: F64, clock: F64) {
  sway = (1.4 * clock + F64(index)).sin()
  x = (forest_width * noise(index, 1.0) + 0.25 * wind * clock + 0.7 * sway).floor_mod(forest_width)
  y = (view_top * noise(index, 2.0) - (0.6 + 0.5 * noise(index, 3.0)) * clock).floor_mod(view_top)
  brush.leaf(at(x, y), at(x, y) + toward(0.9 * sway) * 0.36, leaf_color.faded(min(y, 0.8)))
}

fn draw_gust(brush: Brush, index: Int, wind: F64, clock: F64) {
  speed = wind * (0.4 + 0.3 * noise(index, 4.0))
  head =
    ((forest_width + 8.0) * noise(index, 5.0) + speed * clock).floor_mod(forest_width + 8.0) - 4.0
  height = 6.0 + 16.0 * noise(index, 6.0)
  streak = List.filled_by(9, i => {
    x = head - 0.4 * F64(i) * wind.sign()
    at(x, height + 0.25 * (0.7 * x + F64(index)).sin())
  })

  brush.tapered(streak, 0.09, 0.0, white.faded(0.4))
}

fn draw_firefly(brush: Brush, index: Int, clock: F64) {
  phase = tau * noise(index, 7.0)
  home = at(forest_width * noise(index, 8.0), 7.0 * noise(index, 9.0))
  place = home + at((0.4 * clock + phase).sin(), 0.6 * (0.55 * clock + 2.0 * phase).sin())
  light = rgb(0xe9ff8a).faded(max((1.3 * clock + 3.0 * phase).sin(), 0.0))
  brush.disc(place, 0.17, light.faded(0.22))
  brush.disc(place, 0.06, light)
}

// Sparks where the weight has just struck a limb, and leaves that it has torn loose.
pub fn draw_debris(brush: Brush, replay: Replay, seconds: F64) {
  for i, frame in replay.frames(seconds) {
    age = seconds - replay.moves_at - F64(i) / F64(frames_a_second)
    if frame.has_knocked and age < spark_seconds {
      draw_sparks(brush, frame.cord.end, age / spark_seconds)
    }

    if frame.is_in_leaves and age < torn_leaf_seconds {
      place = frame.cord.end
        + toward(tau * noise(i, 10.0)) * (1.8 * age.abs().sqrt())
        - at(0.0, 1.5 * age * age)
      color = leaf_color.faded(min(2.0 * (torn_leaf_seconds - age), 1.0))
      brush.leaf(place, place + toward(F64(i) + 5.0 * age) * 0.45, color)
    }
  }
}

fn draw_sparks(brush: Brush, center: Point, spread: F64) {
  for i in 0..7 {
    outward = toward(tau * F64(i) / 7.0)
    spark = [center + outward * (0.3 + 0.8 * spread), center + outward * (0.6 + 0.6 * spread)]
    brush.line(spark, 0.08, white.faded(1.0 - spread))
  }
}
