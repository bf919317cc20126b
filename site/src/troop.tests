import ./aim { Aim }
import ./plain_cord { expect_bends, limbs_passed_over, stays_clear }
import ./trail { trail }
import ./wild { crossing_at }

fn span_of(index: Int, aim: Aim) -> Span {
  Span(trail[index].attempt(aim).bridge else panic("the throw raised no bridge"))
}

// The places that a monkey passes through in a quarter of a minute.
fn track(span: Span, member: Int) -> List<Point> {
  List.filled_by(900, frame => monkey_at(span, member, F64(frame) / 60.0).place)
}

test "over a bridge that they trust, each monkey runs by every limb in order, and reaches the figs" {
  index = each(0..trail.size)
  span = span_of(index, trail[index].solution)
  for member in 0..troop_size {
    places = track(span, member)
    visits = span.bridge.bends.map(bend => {
      places.find_where(place => place.distance_to(bend.limb.center) < bend.limb.radius() + 0.1)
        else panic("a monkey missed a limb")
    })

    expect visits == visits.sorted()
    for i in 1..places.size { expect places[i].distance_to(places[i - 1]) < 0.12 }
    expect monkey_at(span, member, 15.0).pose == :feasting and places[899].x > 31.0
  }
}

test "no monkey goes near a bridge that they refuse" {
  span = span_of(2, Aim { weight: :lime, angle: 62, power: 100 })
  expect span.bridge.verdict is :refused(_)
  for member in 0..troop_size {
    for place in track(span, member) {
      expect span.bridge.bends.all(bend => place.distance_to(bend.limb.center) > 2.0)
    }

    expect monkey_at(span, member, 15.0).place == waiting(member).place
  }

  expect monkey_at(span, 0, seconds_to_decide(span)).pose == :alarmed
}

type Position = Int where 0 <= it < 20

test "whatever the throw, its bridge lies over the limbs that the weight did, and monkeys never jump" (
  position: Position,
  aim: Aim,
) {
  set_time_limit(120s)
  crossing = crossing_at(position)
  attempt = crossing.attempt(aim)
  span = Span(attempt.bridge else return)
  limbs = crossing.forest.limbs
  flown = attempt.flight.frames.map(frame => frame.cord.end)
  expect limbs_passed_over(span.line, limbs) == limbs_passed_over(flown, limbs)
  expect stays_clear(span.line, limbs)
  expect_bends(span.line, attempt.bends, limbs)

  places = track(span, 0)
  for i in 1..places.size { expect places[i].distance_to(places[i - 1]) < 0.12 }
}
