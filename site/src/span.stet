// Where a raised bridge lies, and the way that the monkeys would take to it and over it.
import ./attempt { Bridge }
import ./boughs { bough_to, perch_on }
import ./cord { draped }
import ./forest { hand }
import ./limb { Limb }
import ./path { length_of }
import ./point { Point, at }

pub data Span {
  bridge: Bridge,
  // The whole line, from the thrower over every bend and down to the ground.
  line: List<Point>,
  // How far along that line the first limb begins, and the last one ends.
  deck_start: F64,
  deck_end: F64,
  // The monkeys' way from the tip of their perch. It only leads on to the bridge if they trust it.
  trail: List<Point>,
}

pub fn Span.new(take bridge: Bridge) -> Span {
  require bridge.bends.size > 0

  last = bridge.bends[bridge.bends.size - 1]
  side = if last.turn == :clockwise { 1.0 } else { -1.0 }
  line =
    draped(hand, bridge.bends, at(last.limb.center.x + side * last.limb.radius(), 0.0)).points()
  Span {
    deck_start: length_of(line[..2]),
    deck_end: length_of(line[..line.size - 1]),
    trail: trail_for(bridge, line[1..line.size - 1]),
    line,
    bridge,
  }
}

// The way along the monkeys' own perch, from its tip to the trunk.
pub fn home_perch() -> List<Point> { on_top(perch_on(:near), 0.15).reversed() }

fn trail_for(bridge: Bridge, deck: [Point]) -> List<Point> {
  first = bridge.bends[0].limb
  last = bridge.bends[bridge.bends.size - 1].limb
  if bridge.verdict != :crossed {
    // One of them climbs the trunk for a closer look, if the bridge begins in their tree.
    return if first.side == :near { home_perch() + walk_to(first)[..1] } else { home_perch() }
  }

  aloft = deck.filter(point => not is_on(point, first) and not is_on(point, last))
  home_perch() + walk_to(first) + aloft + walk_to(last).reversed() + on_top(perch_on(:far), 0.15)
}

fn walk_to(limb: Limb) -> List<Point> { on_top(bough_to(limb), limb.radius()) }

fn on_top(bough: [Point], thickness: F64) -> List<Point> {
  bough.map(point => point + at(0.0, thickness))
}

fn is_on(point: Point, limb: Limb) -> Bool { point.distance_to(limb.center) < limb.radius() + 0.01 }
