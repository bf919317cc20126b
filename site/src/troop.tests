import ./aim { Aim }
import ./attempt { Bridge }
import ./boughs { bough_to }
import ./crossing { road_middle }
import ./limb { Bend, Limb }
import ./point { at }
import ./plain_cord { expect_bends, limbs_passed_over, stays_clear }
import ./trail { trail }
import ./wild { crossing_at }

fn span_of(index: Int, aim: Aim) -> Span {
  Span(trail[index].attempt(aim).bridge else panic("the throw raised no bridge"))
}

// The places that a monkey passes through in a quarter of a minute.
fn track(span: Span, member: Int) -> List<Point> {
  List.filled_by(900, frame => monkey_at(span, member, F64(frame) / 60.0).place)
}

test "over a bridge that they trust, each monkey runs by every limb in order, and reaches the figs" {
  index = each(0..trail.size)
  span = span_of(index, trail[index].solution)
  for member in 0..troop_size {
    places = track(span, member)
    visits = span.bridge.bends.map(bend => {
      places.find_where(place => place.distance_to(bend.limb.center) < bend.limb.radius() + 0.1)
        else panic("a monkey missed a limb")
    })

    expect visits == visits.sorted()
    for i in 1..places.size { expect places[i].distance_to(places[i - 1]) < 0.12 }
    expect monkey_at(span, member, 15.0).pose == :feasting and places[899].x > 31.0
  }
}

// Whether a monkey is within half a meter of the round limb, or stands on the bough that carries
// it.
fn is_on(limb: Limb, place: Point) -> Bool {
  if place.distance_to(limb.center) < limb.radius() + 0.5 { return true }
  (bough, feet) = (bough_to(limb), place - at(0.0, limb.radius()))
  for i in 1..bough.size {
    if feet.distance_to_segment(bough[i - 1], bough[i]) < 0.02 { return true }
  }

  false
}

// Each limb of a bridge that they cross bears every monkey, but never two at once.
fn expect_one_at_a_time(span: Span) {
  for bend in span.bridge.bends {
    var borne = Set<Int>()
    for frame in 0..900 {
      aboard = [0, 1, 2].filter(
        member => is_on(bend.limb, monkey_at(span, member, F64(frame) / 20.0).place)
      )
      expect aboard.size <= 1
      for member in aboard { borne.add(member) }
    }

    expect borne.size == troop_size
  }
}

test "no limb on the trail bears two monkeys" {
  index = each(0..trail.size)
  span = span_of(index, trail[index].solution)
  expect_one_at_a_time(span)

  // Nor are they said to be across while one is still on the near half of the road.
  for member in 0..troop_size {
    expect monkey_at(span, member, seconds_to_decide(span)).place.x > road_middle
  }
}

fn sound_limb(x: F64, y: F64) -> Limb {
  Limb { center: at(x, y), holds: 20, bark: :smooth, side: if x < 20.0 { :near } else { :far } }
}

fn trusted(limbs: [Limb], degrees: [u16]) -> Span {
  bends =
    List.filled_by(limbs.size, i => Bend { limb: limbs[i], turn: :clockwise, degrees: degrees[i] })
  Span(Bridge { bends, verdict: :crossed })
}

// No limb grows more than 7.5 m from its trunk, or holds more than 20 kg.
test "even the longest and thickest boughs never bear two monkeys" {
  y = each(9.0, 12.0, 15.0, 18.0, 21.0)
  expect_one_at_a_time(trusted([sound_limb(17.5, y), sound_limb(each(22.5, 37.5), y)], [30, 90]))
}

test "over a bridge that comes back to a limb, they follow it round, and still never meet there" {
  (first, turning, last) = (sound_limb(13.0, 12.0), sound_limb(17.0, 11.0), sound_limb(25.0, 15.0))
  span = trusted([first, turning, first, last], [61, 180, 152, 104])
  expect_bends(span.line, span.bridge.bends, [first, turning, last])
  expect track(span, 0).any(place => place.distance_to(at(12.3, 12.0)) < 0.1)
  expect_one_at_a_time(span)
}

test "no monkey goes near a bridge that they refuse" {
  span = span_of(2, Aim { weight: :lime, angle: 62, power: 100 })
  expect span.bridge.verdict is :refused(_)
  for member in 0..troop_size {
    for place in track(span, member) {
      expect span.bridge.bends.all(bend => place.distance_to(bend.limb.center) > 2.0)
    }

    expect monkey_at(span, member, 15.0).place == waiting(member).place
  }

  expect monkey_at(span, 0, seconds_to_decide(span)).pose == :alarmed
}

type Position = Int where 0 <= it < 20

test "whatever the throw, its bridge lies over the limbs that the weight did, and monkeys never jump" (
  position: Position,
  aim: Aim,
) {
  set_time_limit(120s)
  crossing = crossing_at(position)
  attempt = crossing.attempt(aim)
  span = Span(attempt.bridge else return)
  limbs = crossing.forest.limbs
  flown = attempt.flight.frames.map(frame => frame.cord.end)
  expect limbs_passed_over(span.line, limbs) == limbs_passed_over(flown, limbs)
  expect stays_clear(span.line, limbs)
  expect_bends(span.line, attempt.bends, limbs)

  places = track(span, 0)
  for i in 1..places.size { expect places[i].distance_to(places[i - 1]) < 0.12 }
}
