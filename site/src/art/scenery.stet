// Everything that stands still, on a canvas of its own. It's painted when the player comes to
// another crossing, and again whenever the browser has reset its graphics.
import random
import ../crossing { Crossing }
import ./brush { Brush }
import ./color { palette_of }
import ./landscape { paint_distance, paint_sky, paint_sunbeams, paint_undergrowth }
import ./painter { Painter }
import ./trees { paint_trees }

pub fn paint_scenery(brush: Brush, crossing: Crossing) {
  seed = crossing.name.bytes.sum(byte => Int(byte))
  var painter = Painter { brush, palette: palette_of(crossing.sky), rng: random.new(seed) }
  paint_sky(edit painter, crossing.sky)
  paint_distance(edit painter)
  paint_sunbeams(edit painter, crossing.sky)
  paint_trees(edit painter, crossing)
  paint_undergrowth(edit painter)
}
