// The rope bridge.
import ../cord { arc_of }
import ../limb { Limb }
import ../path { first_part, length_of, point_along }
import ../point { Point }
import ../replay { eased }
import ../span { Span }
import ./brush { Brush }
import ./color { rgb }

const rope_color = rgb(0xe3c08a)
const rung_color = rgb(0xa9713d)
const outline = rgb(0x2c1a0e)
const rung_gap = 0.42
const deck_width = 0.42

// The bridge hangs this far past its first limb and its last.
const overhang = 1.1

// The crew hauls the bridge up along the cord, and `hauled` goes from 0 to 1 as they do.
pub fn draw_bridge(brush: Brush, span: Span, hauled: F64) {
  length = span.deck_end - span.deck_start + 2.0 * overhang
  front = (span.deck_end + overhang) * hauled
  brush.line(first_part(span.line, front), 0.1, rope_color)

  leanings = leanings_of(span)
  var lower = List<Point>(), upper = List<Point>()
  rungs = (length / rung_gap).to_int_clamped(1, 1000)
  for step in 0..=3 * rungs {
    distance = front - length * F64(step) / F64(3 * rungs)
    if distance < 0.0 { break }
    along = point_along(span.line, distance + 0.25) - point_along(span.line, distance - 0.25)
    place = point_along(span.line, distance)
    lower.push(place)
    upper.push(
      place + along.turned_left() * (lean_at(leanings, distance) * deck_width / along.length())
    )
  }

  for i in 0..lower.size by 3 {
    brush.line([lower[i], upper[i]], 0.19, outline)
    brush.line([lower[i], upper[i]], 0.12, rung_color)
  }

  for rope in [upper, lower] {
    brush.line(rope, 0.2, outline)
    brush.line(rope, 0.13, rope_color)
  }
}

// At this distance along the line, the rungs point to its left if `lean` is 1, or its right if -1.
data Leaning { distance: F64, lean: F64 }

// The rungs point away from each limb, from where the line meets it until it leaves.
fn leanings_of(span: Span) -> List<Leaning> {
  var leanings = List<Leaning>(), points = 1
  for wrap in span.rope.wraps {
    lean = wrap.turn.sign()
    leanings.push(Leaning { distance: length_of(span.line[..points + 1]), lean })
    points += arc_of(wrap).size
    leanings.push(Leaning { distance: length_of(span.line[..points]), lean })
  }

  leanings
}

// Between two bends that turn opposite ways, the ladder has half a twist.
fn lean_at(leanings: [Leaning], distance: F64) -> F64 {
  next =
    leanings.find_where(it => it.distance > distance) else return leanings[leanings.size - 1].lean
  if next == 0 { return leanings[0].lean }
  (from, to) = (leanings[next - 1], leanings[next])
  from.lean + (to.lean - from.lean) * eased(distance, from.distance, to.distance)
}

// Ripples around the limb that the monkeys objected to.
pub fn draw_weak_limb(brush: Brush, limb: Limb, clock: F64) {
  spread = clock.floor_mod(1.2) / 1.2
  brush.ring(limb.center, limb.radius() + 0.6, 0.13, rgb(0xff4d3a))
  brush.ring(limb.center, limb.radius() + 0.6 + spread, 0.13, rgb(0xff4d3a).faded(1.0 - spread))
}
