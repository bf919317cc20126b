// The path of a taut cord from the thrower's hand to the weight. As the weight moves, the cord
// catches on the limbs that it sweeps into, and lifts off those that it straightens away from.
import math { pi }
import ./limb { Bend, Limb, Turn, is_among }
import ./point { Point, short_turn, toward }

// The cord has to dip this far into a limb to catch, so that rounding can't catch one that it has
// just left.
const graze = 1e-6

// A limb that the cord touches. It arrives with this heading, and turns through `swept` radians.
pub data Wrap { limb: Limb, turn: Turn, arrival: F64, swept: F64 = 0.0 }

pub type Cord { pub readonly start: Point, pub readonly end: Point, pub readonly wraps: List<Wrap> }

pub fn Cord.new(start: Point) -> Cord { Cord { start, end: start, wraps: [] } }

pub spec fn Cord.touches_only(self, limbs: [Limb]) -> Bool {
  every wrap in @wraps { is_among(wrap.limb, limbs) }
}

// The same limbs, in the same order, on the same sides.
pub spec fn Cord.takes(self, bends: [Bend]) -> Bool {
  @wraps.size == bends.size and every i, wrap in @wraps {
    identical(wrap.limb, bends[i].limb) and wrap.turn == bends[i].turn
  }
}

// A taut line that takes just these bends, as a bridge does.
pub fn draped(start: Point, bends: [Bend], end: Point) -> Cord {
  claim identical(result.start, start) and identical(result.end, end) and result.takes(bends)

  var cord = Cord { start, end, wraps: [] }
  for bend in bends {
    arrival = heading_between(cord.last_pivot(), pivot_on(bend.limb, bend.turn))
    cord.leave_last_limb(arrival)
    swept = F64(bend.degrees).to_radians()
    cord.wraps.push(Wrap { limb: bend.limb, turn: bend.turn, arrival, swept })
  }

  cord.leave_last_limb(heading_between(cord.last_pivot(), Pivot { center: end }))
  cord
}

// Where a taut line would leave one limb and reach another, if nothing were in its way.
pub fn stretch_between(from: Limb, leaving: Turn, to: Limb, arriving: Turn) -> (Point, Point) {
  (start, end) = (pivot_on(from, leaving), pivot_on(to, arriving))
  heading = heading_between(start, end)
  (start.contact(heading), end.contact(heading))
}

// Moves the cord's end to a point outside every limb. A step has to be shorter than a limb's
// radius, or the cord could jump through the limb.
pub fn Cord.follow(edit self, end: Point, limbs: [Limb]) {
  claim identical(@start, old @start) and identical(@end, end)
  claim if (old self).touches_only(limbs) { @touches_only(limbs) }

  @end = end
  @unwind(limbs)
  while @first_in_the_way(limbs) is some(wrap) {
    @leave_last_limb(wrap.arrival)
    @wraps.push(wrap)
    @leave_last_limb(heading_between(@last_pivot(), Pivot { center: end }))
  }
}

// The bends in order, from the thrower to the weight.
pub fn Cord.bends(self) -> List<Bend> {
  claim @takes(result)

  // Each has the angle that the cord turns through, to the nearest degree.
  claim every i, wrap in @wraps {
    (F64(result[i].degrees) - wrap.swept * 180.0 / pi).abs() <= 0.5 + 1e-9
  }

  @wraps.map(wrap => Bend {
    limb: wrap.limb,
    turn: wrap.turn,
    degrees: u16(wrap.swept.to_degrees().round().to_int() else panic("a bend has an angle")),
  })
}

// Where across the forest the weight would hang, if it hung straight down from the last limb.
pub fn Cord.plumb_line(self) -> F64 {
  pivot = @last_pivot()
  pivot.center.x + pivot.offset
}

// The cord as a line through points, which are close together where it curves.
pub fn Cord.points(self) -> List<Point> {
  claim identical(result, [@start] + @wraps.flat_map(arc_of) + [@end])

  var points: List<Point> = [@start]
  for wrap in @wraps { points.extend(arc_of(wrap)) }
  points.push(@end)
  points
}

// The points at which the cord lies against one limb.
pub fn arc_of(wrap: Wrap) -> List<Point> {
  claim result.size >= 2
  claim every point in result {
    any heading: F64 { identical(point, rim_of(wrap, heading)) }
  }

  pieces = 1 + (wrap.swept * 5.0).to_int_clamped(0, 500)
  List.filled_by(pieces + 1, piece => {
    turned = wrap.turn.sign() * wrap.swept * F64(piece) / F64(pieces)
    pivot_on(wrap.limb, wrap.turn).contact(wrap.arrival - turned)
  })
}

// A cord that turns clockwise passes one radius to the left of the limb's center.
spec fn rim_of(wrap: Wrap, heading: F64) -> Point {
  leftward = if wrap.turn == :clockwise { 1.0 } else { -1.0 }
  wrap.limb.center + toward(heading).turned_left() * (leftward * wrap.limb.radius())
}

// Lifts the cord off its last limbs, for as long as it has straightened away from them. It can
// straighten only as far as the next limb in its way, which may hold it on.
fn Cord.unwind(edit self, limbs: [Limb]) {
  claim identical(@start, old @start) and identical(@end, old @end)
  claim @wraps.size <= (old @wraps).size
  claim every i, wrap in @wraps { identical(wrap.limb, (old @wraps)[i].limb) }

  loop {
    @leave_last_limb(heading_between(@last_pivot(), Pivot { center: @end }))
    if not @has_lifted() { return }
    if @first_in_the_way(limbs) is some(next) { @leave_last_limb(next.arrival) }
    if not @has_lifted() { return }
    _ = @wraps.pop()
  }
}

fn Cord.has_lifted(self) -> Bool { @wraps.last() is some(last) and last.swept < 0.0 }

// Bends the cord further or less around its last limb, so that it leaves with this heading.
fn Cord.leave_last_limb(edit self, heading: F64) {
  if @wraps.is_empty() { return }
  edit last = @wraps[@wraps.size - 1]
  last.swept += short_turn(last.turn.sign() * (last.arrival - heading) - last.swept)
}

// If the last stretch of cord cuts into several limbs, it met first the one that deflects it most.
fn Cord.first_in_the_way(self, limbs: [Limb]) -> Wrap? {
  claim if result is some(wrap) { is_among(wrap.limb, limbs) }

  pivot = @last_pivot()
  heading = heading_between(pivot, Pivot { center: @end })
  from = pivot.contact(heading)
  leftward = toward(heading).turned_left()

  var first: Wrap? = none, most_deflection = 0.0
  for limb in limbs {
    if limb.center.distance_to_segment(from, @end) >= limb.radius() - graze { continue }
    turn: Turn = if (limb.center - from).dot(leftward) < 0.0 {
      :clockwise
    } else {
      :counterclockwise
    }

    arrival = heading_between(pivot, pivot_on(limb, turn))
    deflection = short_turn(arrival - heading).abs()
    if deflection > most_deflection {
      first = Wrap { limb, turn, arrival }
      most_deflection = deflection
    }
  }

  first
}

// Something that a straight stretch of cord begins or ends at. The cord passes `offset` meters to
// the left of its center, or to the right if that's negative.
data Pivot { center: Point, offset: F64 = 0.0 }

fn pivot_on(limb: Limb, turn: Turn) -> Pivot {
  Pivot { center: limb.center, offset: turn.sign() * limb.radius() }
}

fn Cord.last_pivot(self) -> Pivot {
  last = @wraps.last() else return Pivot { center: @start }
  pivot_on(last.limb, last.turn)
}

fn Pivot.contact(self, heading: F64) -> Point { @center + toward(heading).turned_left() * @offset }

// The heading of the straight line that just touches both pivots.
fn heading_between(from: Pivot, to: Pivot) -> F64 {
  span = to.center - from.center
  if from.offset == to.offset { return span.heading() }
  span.heading() - ((from.offset - to.offset) / span.length()).asin()
}
