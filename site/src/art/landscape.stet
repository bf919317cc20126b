// The sky, the distant forest, the road and the undergrowth. None of it touches a throw.
import math { pi }
import ../crossing { Sky, road_middle }
import ../forest { forest_width }
import ../path { curve }
import ../point { Point, at, toward }
import ./brush { view_bottom, view_top }
import ./color { Color, rgb, white }
import ./painter { Painter }

// The road runs away from the viewer, and vanishes at this height.
pub const horizon = 3.4

// How large a thing looks if it stands at this height in the picture. It's 1 where the crew is.
pub fn perspective_at(y: F64) -> F64 { (horizon - y) / horizon }

// A point of the road, `across` meters to the right of its middle.
pub fn on_road(across: F64, y: F64) -> Point { at(road_middle + across * perspective_at(y), y) }

table sun_in(sky: Sky) -> Point {
  :dawn          => at(21.5, 7.8)
  :dusk          => at(18.8, 7.2)
  :noon or :mist => at(21.0, 21.5)
  :night         => at(19.5, 20.8)
}

pub fn paint_sky(edit painter: Painter, sky: Sky) {
  (brush, palette) = (painter.brush, painter.palette)
  brush.band(view_top, horizon - 1.0, palette.zenith, palette.haze)
  if sky == :night {
    for _ in 0..220 {
      star = at(painter.between(0.0, forest_width), painter.between(8.0, view_top))
      brush.disc(star, painter.between(0.015, 0.05), white.faded(painter.between(0.2, 0.8)))
    }
  }

  brush.glow(sun_in(sky), 14.0, palette.sun.faded(if sky == :night { 0.22 } else { 0.7 }))
  if sky != :mist { brush.disc(sun_in(sky), 1.1, palette.sun) }
  for _ in 0..7 {
    middle = at(painter.between(0.0, forest_width), painter.between(11.0, 21.0))
    for _ in 0..6 {
      puff = middle + at(painter.between(-3.0, 3.0), painter.between(-0.5, 0.5))
      brush.oval(
        puff,
        painter.between(1.5, 4.0),
        painter.between(0.15, 0.4),
        0.0,
        palette.haze.faded(0.13),
      )
    }
  }

  paint_ridge(edit painter, 7.0, palette.haze.mixed_with(palette.zenith, 0.45))
  paint_ridge(
    edit painter,
    5.2,
    palette.haze.mixed_with(palette.zenith, 0.5).mixed_with(palette.shade, 0.15),
  )
}

fn paint_ridge(edit painter: Painter, height: F64, color: Color) {
  phase = painter.between(0.0, 9.0)
  var outline: List<Point> = [at(forest_width, 2.0), at(0.0, 2.0)]
  for step in 0..=160 {
    x = F64(step) / 4.0
    valley = 0.12 * (x - road_middle).abs()
    peaks = 0.8 * (0.45 * x + phase).sin() + 0.3 * (1.3 * x + 2.0 * phase).sin()
    outline.push(at(x, height + valley + peaks))
  }

  painter.brush.faded_shape(outline, color, painter.palette.haze)
}

// The rows of trees are painted from the back, each darker and taller than the one behind it.
pub fn paint_distance(edit painter: Painter) {
  palette = painter.palette
  ground = palette.shade.mixed_with(palette.leaf, 0.45)
  painter.brush.band(horizon, 0.5, ground.mixed_with(palette.haze, 0.75), ground)
  painter.brush.band(0.55, view_bottom, ground, palette.shade)
  paint_road(edit painter)
  for (foot, haziness) in [(2.95, 0.7), (2.4, 0.56), (1.75, 0.4)] {
    paint_tree_row(edit painter, foot, haziness)
  }

  paint_giants(edit painter)
}

// Tall trees behind the two that matter, which close the canopy in. The haze sets them well back.
fn paint_giants(edit painter: Painter) {
  (brush, palette) = (painter.brush, painter.palette)
  air = palette.haze.mixed_with(palette.zenith, 0.6)
  dark = palette.shade.mixed_with(palette.leaf, 0.3).mixed_with(air, 0.36)
  lit = palette.leaf.mixed_with(air, 0.42)
  for x in [0.8, 5.4, 34.8, 39.0] {
    top = at(x + painter.between(-0.7, 0.7), painter.between(19.5, 21.5))
    brush.tapered([at(x, 1.4), top], 0.85, 0.4, dark)
    for across in [-3.0, 3.0, -1.2, 1.2] {
      crown = top + at(across, painter.between(-0.9, 1.0))
      brush.tapered(curve(top - at(0.0, 3.5), top - at(0.0, 1.5), crown), 0.35, 0.12, dark)
      painter.foliage(crown, painter.between(2.0, 2.9), dark, lit)
    }

    painter.foliage(at(x, 1.7), 1.8, dark, lit, leaf_size: 0.45)
  }
}

fn paint_tree_row(edit painter: Painter, foot: F64, haziness: F64) {
  palette = painter.palette
  air = palette.haze.mixed_with(palette.zenith, 0.3)
  dark = palette.shade.mixed_with(palette.leaf, 0.3).mixed_with(air, haziness)
  lit = palette.leaf.mixed_with(air, haziness)
  size = perspective_at(foot)
  for direction in [-1.0, 1.0] {
    var across = 12.0 * size
    while across < road_middle + 2.0 {
      x = road_middle + direction * across
      top = at(
        x + painter.between(-0.4, 0.4),
        foot + size * painter.between(8.0, 15.0) + across * 0.22,
      )
      painter.brush.tapered([at(x, foot), top], 0.9 * size, 0.4 * size, dark)
      for _ in 0..3 {
        crown = top + painter.scatter(2.6 * size)
        painter.foliage(
          crown,
          size * painter.between(2.6, 4.0),
          dark,
          lit,
          leaf_size: 0.25 + size * 0.4,
        )
      }

      painter.foliage(at(x, foot + size), size * 4.0, dark, lit, leaf_size: 0.25 + size * 0.4)
      across += size * painter.between(3.5, 6.0)
    }
  }

  painter.brush.band(foot + 5.0, foot, palette.haze.faded(0.0), palette.haze.faded(0.16))
  painter.brush.band(foot, foot - 0.8, palette.haze.faded(0.16), palette.haze.faded(0.0))
}

fn paint_road(edit painter: Painter) {
  (brush, palette) = (painter.brush, painter.palette)
  earth = rgb(0xa8683f).mixed_with(palette.wood, 0.55)
  asphalt = rgb(0x454a52).mixed_with(palette.shade, 0.45)
  paint = rgb(0xf2cf63).mixed_with(palette.haze, 0.3).faded(0.75)
  brush.faded_shape(
    strip(-4.5, 4.5, horizon, view_bottom),
    palette.haze,
    earth.mixed_with(palette.shade, 0.5),
  )
  brush.faded_shape(
    strip(-3.6, 3.6, horizon, view_bottom),
    asphalt.mixed_with(palette.haze, 0.7),
    asphalt,
  )
  for edge in [-3.3, 3.3] {
    brush.shape(strip(edge - 0.05, edge + 0.05, horizon, view_bottom), white.faded(0.35))
  }

  for dash in 0..16 {
    distance = 0.55 + 0.42 * F64(dash)
    near = horizon - horizon / distance
    far = horizon - horizon / (distance + 0.2)
    brush.shape(strip(-0.08, 0.08, far, near), paint)
  }
}

fn strip(left: F64, right: F64, far: F64, near: F64) -> List<Point> {
  [on_road(left, far), on_road(right, far), on_road(right, near), on_road(left, near)]
}

pub fn paint_sunbeams(edit painter: Painter, sky: Sky) {
  if sky == :night { return }
  light = painter.palette.sun
  for _ in 0..7 {
    (x, width) = (painter.between(6.0, 44.0), painter.between(0.5, 2.2))
    beam = [
      at(x, view_top),
      at(x + width, view_top),
      at(x - 8.0 + 2.0 * width, 1.0),
      at(x - 8.0, 1.0),
    ]
    painter.brush.faded_shape(beam, light.faded(0.13), light.faded(0.0))
  }
}

pub fn paint_undergrowth(edit painter: Painter) {
  palette = painter.palette
  for _ in 0..420 {
    root = at(painter.between(0.0, forest_width), painter.between(-2.0, 1.0))
    if not is_off_road(root) { continue }
    color = palette.shade.mixed_with(palette.leaf, painter.between(0.25, 0.8))
    for _ in 0..3 {
      blade = toward(painter.between(1.0, 2.1)) * painter.between(0.2, 0.5)
      painter.brush.leaf(root, root + blade, color, plumpness: 0.14)
    }
  }

  for step in 0..30 {
    root = at(F64(step) * 1.4 + painter.between(-0.5, 0.5), view_bottom - 0.2)
    if is_off_road(root) { paint_fern(edit painter, root) }
  }
}

fn is_off_road(place: Point) -> Bool {
  (place.x - road_middle).abs() > 4.6 * perspective_at(place.y)
}

fn paint_fern(edit painter: Painter, root: Point) {
  (brush, palette) = (painter.brush, painter.palette)
  for _ in 0..5 {
    color = palette.shade.mixed_with(palette.leaf, painter.between(0.0, 0.45))
    reach = toward(painter.between(0.2 * pi, 0.8 * pi)) * painter.between(1.4, 2.4)
    frond = curve(root, root + at(reach.x * 0.3, reach.y * 1.1), root + at(reach.x, reach.y * 0.85))
    for i in 1..frond.size {
      heading = (frond[i] - frond[i - 1]).heading()
      for turn in [-1.0, 1.0] {
        leaflet = toward(heading + turn) * (0.58 - 0.035 * F64(i))
        brush.leaf(frond[i], frond[i] + leaflet, color, plumpness: 0.22)
      }
    }
  }
}
