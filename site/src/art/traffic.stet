// The road is closed while the crew works, and the traffic waits behind the cones.
import ../point { Point, at }
import ./brush { Brush }
import ./color { Color, Palette, black, rgb, white }
import ./landscape { horizon, on_road }

const paints = [rgb(0xd9482f), rgb(0xf0b92e), rgb(0x3f8fc9)]

// A distance of 1 is level with the crew, and a thing at 2 looks half as large.
const first_in_line = 2.0
const queue_gap = 1.3
const loop_length = 9.0

// `open_for` is how long the road has been open, and is none while it's closed.
pub fn draw_traffic(brush: Brush, palette: Palette, open_for: F64?) {
  moving = open_for else 0.0
  driven = 0.8 * moving * moving / (moving + 1.0)
  var vans = List<(F64, Color)>()
  for i, paint in paints {
    vans.push(((first_in_line + queue_gap * F64(i) - driven).floor_mod(loop_length), paint))
  }

  vans.sort_with((a, b) => a.0 > b.0)
  for (distance, paint) in vans {
    // A van fades away before it would fill the picture.
    opacity = min((distance - 0.55) / 0.25, 1.0)
    if opacity <= 0.0 { continue }
    hazy = paint.mixed_with(palette.haze, 0.7 - 0.7 / max(distance, 1.0))
    brush.see_through(opacity, () => {
      brush.placed(ground_at(-1.7, distance), 1.0 / distance, () => draw_van(brush, hazy))
    })
  }

  if open_for is not none { return }
  for across in [-2.7, -0.9, 0.9, 2.7] {
    brush.placed(ground_at(across, 1.5), 0.7, () => draw_cone(brush))
  }
}

fn ground_at(across: F64, distance: F64) -> Point { on_road(across, horizon - horizon / distance) }

fn draw_van(brush: Brush, paint: Color) {
  dark = paint.mixed_with(black, 0.75)
  brush.oval(at(0.0, 0.0), 1.4, 0.15, 0.0, black.faded(0.3))
  for side in [-1.0, 1.0] {
    brush.line([at(0.82 * side, 0.18), at(0.82 * side, 0.5)], 0.38, dark)
  }

  half = [at(1.1, 0.4), at(1.1, 1.4), at(0.95, 2.3), at(0.75, 2.42)]
  brush.shape(half + half.reversed().map(corner => at(-corner.x, corner.y)), paint)
  brush.shape(
    [at(-0.92, 1.45), at(0.92, 1.45), at(0.8, 2.18), at(-0.8, 2.18)],
    dark.mixed_with(rgb(0x9fd0e6), 0.4),
  )
  brush.line([at(-0.35, 0.92), at(0.35, 0.92)], 0.22, dark)
  brush.line([at(-1.08, 0.48), at(1.08, 0.48)], 0.16, rgb(0xb9bec2))
  for side in [-1.0, 1.0] {
    brush.glow(at(0.75 * side, 0.95), 0.8, rgb(0xfff2b8).faded(0.7))
    brush.disc(at(0.75 * side, 0.95), 0.17, rgb(0xfffbe6))
  }
}

fn draw_cone(brush: Brush) {
  orange = rgb(0xff6a1f)
  brush.shape([at(-0.3, 0.0), at(0.3, 0.0), at(0.05, 0.9), at(-0.05, 0.9)], orange)
  brush.shape([at(-0.2, 0.36), at(0.2, 0.36), at(0.14, 0.57), at(-0.14, 0.57)], white)
  brush.line([at(-0.38, 0.0), at(0.38, 0.0)], 0.09, orange)
}
