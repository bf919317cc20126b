// What the scenery is painted with. Its random numbers have a seed, so a place always looks the
// same.
import math { tau }
import random { Rng }
import ../point { Point, at, toward }
import ./brush { Brush }
import ./color { Color, Palette }

pub data Painter { brush: Brush, palette: Palette, rng: Rng }

pub fn Painter.between(edit self, low: F64, high: F64) -> F64 { low + (high - low) * @rng.float() }

// A point anywhere in a disc around the origin.
pub fn Painter.scatter(edit self, radius: F64) -> Point {
  toward(@between(0.0, tau)) * (radius * @rng.float().sqrt())
}

// A mound of leaves that's lit from above. It's wider than it's tall unless `squash` is 1.
pub fn Painter.foliage(
  edit self,
  center: Point,
  radius: F64,
  dark: Color,
  lit: Color,
  leaf_size: F64 = 0.55,
  squash: F64 = 0.62,
) {
  @brush.oval(center, radius * 0.86, radius * 0.86 * squash, 0.0, dark)
  count = (7.0 * squash * radius * radius / (leaf_size * leaf_size)).to_int_clamped(8, 700)
  for _ in 0..count {
    offset = @scatter(radius - leaf_size * 0.5)
    stalk = center + at(offset.x, offset.y * squash)
    light = (0.4 + 0.55 * offset.y / radius + @between(-0.2, 0.2)).clamp(0.0, 1.0)
    heading = offset.heading() + @between(-1.0, 1.0)
    @brush.leaf(stalk, stalk + toward(heading) * leaf_size, dark.mixed_with(lit, light))
  }
}
