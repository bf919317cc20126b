// Where a raised bridge lies, and the way that the monkeys would take to it and over it.
import ./attempt { Bridge }
import ./boughs { bough_to, perch_on }
import ./cord { Cord, Wrap, arc_of, draped }
import ./forest { hand }
import ./limb { Limb }
import ./monkeys { Verdict }
import ./path { length_of }
import ./point { Point, at }

pub type Span {
  pub readonly bridge: Bridge,
  // The rope, from the thrower over every bend and down to the ground, and the line that's drawn.
  pub readonly rope: Cord,
  pub readonly line: List<Point>,
  // How far along that line the first limb begins, and the last one ends.
  pub readonly deck_start: F64,
  pub readonly deck_end: F64,
  // The monkeys' way from the tip of their perch. It only leads on to the bridge if they trust it.
  pub readonly footpath: List<Point>,
}
  // The line has an arc for each of the bridge's bends, in order, and no other corner.
  claim @bridge.bends.size > 0 and @rope.takes(@bridge.bends)
  claim identical(@line, [hand] + @rope.wraps.flat_map(arc_of) + [@rope.end])

  // They walk out to the first limb, and follow the line itself from where it leaves that limb
  // until it reaches the last.
  claim if @bridge.verdict == :crossed {
    spec (first, last) = (@rope.wraps[0], @rope.wraps[@rope.wraps.size - 1])
    spec deck = @line[arc_of(first).size..@line.size - arc_of(last).size]
    identical(@footpath, way_up(first.limb) + deck + way_down(last.limb))
  }

  // If they won't cross, the footpath never leaves their perch and the trunk.
  claim if @bridge.verdict != :crossed {
    identical(@footpath, home_perch())
      or identical(@footpath, home_perch() + walk_to(@bridge.bends[0].limb)[..1])
  }

pub fn Span.new(take bridge: Bridge) -> Span {
  require bridge.bends.size > 0
  require bridge.verdict != :crossed or bridge.bends.size >= 2
  claim identical(result.bridge, bridge)

  last = bridge.bends[bridge.bends.size - 1]
  foot = at(last.limb.center.x + last.turn.sign() * last.limb.radius(), 0.0)
  rope = draped(hand, bridge.bends, foot)
  line = rope.points()
  Span {
    deck_start: length_of(line[..2]),
    deck_end: length_of(line[..line.size - 1]),
    footpath: footpath_for(bridge.verdict, rope.wraps, line),
    rope,
    line,
    bridge,
  }
}

// The way along the monkeys' own perch, from its tip to the trunk.
pub fn home_perch() -> List<Point> { on_top(perch_on(:near), 0.15).reversed() }

fn footpath_for(verdict: Verdict, wraps: [Wrap], line: [Point]) -> List<Point> {
  (first, last) = (wraps[0], wraps[wraps.size - 1])
  if verdict != :crossed {
    // One of them climbs the trunk for a closer look, if the bridge begins in their tree.
    return if first.limb.side == :near {
      home_perch() + walk_to(first.limb)[..1]
    } else {
      home_perch()
    }
  }

  deck = line[arc_of(first).size..line.size - arc_of(last).size]
  way_up(first.limb) + deck + way_down(last.limb)
}

fn way_up(limb: Limb) -> List<Point> { home_perch() + walk_to(limb) }

fn way_down(limb: Limb) -> List<Point> { walk_to(limb).reversed() + on_top(perch_on(:far), 0.15) }

fn walk_to(limb: Limb) -> List<Point> { on_top(bough_to(limb), limb.radius()) }

fn on_top(bough: [Point], thickness: F64) -> List<Point> {
  bough.map(point => point + at(0.0, thickness))
}
