import ./aim { Aim }
import ./forest { hand }
import ./samples { feeble, light_and_far, over_two, two_limbs_too_far }
import ./trail { trail }

test "a replay carries the weight from the hand to the crew, and never lifts it once it hangs" {
  replay = Replay(trail[0].attempt(trail[0].solution))
  expect replay.stage(0.0) == :flying and replay.weight_place(0.0) == hand
  expect replay.stage(replay.hangs_at) == :sliding and replay.slid(replay.hangs_at) == 0
  for tenth in 0..50 {
    seconds = replay.hangs_at + F64(tenth) / 10.0
    expect replay.slid(seconds) <= replay.slid(seconds + 0.1)
  }

  expect replay.weight_place(replay.stops_at).y.is_near(2.2, 0.01)
  expect replay.stage(replay.ends_at) == :over
}

test "a cord that caught nothing has no slide to watch" {
  replay = Replay(trail[0].attempt(feeble))
  expect replay.stage(replay.hangs_at) == :flying
}

test "a slide starts gently, is half done at half time, and never jumps" {
  replay = Replay(trail[0].attempt(over_two))
  (start, whole) = (replay.hangs_at + suspense, F64(replay.attempt.slid))
  shown = List.filled_by(101, i => replay.slid(start + (replay.stops_at - start) * F64(i) / 100.0))
  expect (F64(shown[25]) / whole).is_near(5.0 / 32.0, 0.005)
  expect (F64(shown[50]) / whole).is_near(0.5, 0.005)
  for i in 1..shown.size { expect F64(shown[i] - shown[i - 1]) < 0.02 * whole }
}

test "a weight that stalls is shown where it stalled, for good" {
  replay = Replay(trail[7].attempt(Aim { weight: :lime, angle: 66, power: 88 }))
  expect replay.attempt.height == 896 and replay.attempt.slid == 17 and replay.span is none
  for seconds in [replay.ends_at, 1e9] {
    expect replay.stage(seconds) == :over and replay.weight_place(seconds).y.is_near(8.79, 0.005)
  }
}

// Each stage in turn, with the weight that's shown on the cord.
fn story_of(replay: Replay) -> Text {
  var story = List<Text>()
  for tick in 0..600 {
    seconds = F64(tick) / 20.0
    part = "{replay.stage(seconds).name} {replay.weight(seconds).name}"
    if story.last() != some(part) { story.push(part) }
  }

  story.join(", ")
}

fn tugged_at_end(miss: Replay, chosen: Weight) -> Replay { miss.tugged(chosen, miss.ends_at) }

test "a tug lowers a bridge only if there's one, and ties on a weight only if it's another" {
  thrown = Replay(trail[2].attempt(light_and_far))
  expect story_of(tugged_at_end(thrown, :mango))
    == "lowering pebble, tying mango, drawing mango, "
      + "flying mango, sliding mango, hauling mango, trying mango, over mango"

  dangling = tugged_at_end(thrown, :pebble)
  expect story_of(dangling)
    == "lowering pebble, drawing pebble, flying pebble, sliding pebble, over pebble"
  expect story_of(tugged_at_end(dangling, :coconut)).starts_with("drawing pebble, flying pebble, ")
}

test "a tug takes the weight from just where it was last shown, and it never jumps" {
  aim = each(light_and_far, two_limbs_too_far)
  var replay = Replay(trail[2].attempt(aim))
  while replay.attempt.can_be_tugged() {
    var place = replay.weight_place(replay.ends_at)
    replay = tugged_at_end(replay, :pebble)
    expect replay.weight_place(0.0) == place and replay.weight_place(replay.moves_at) == place
    for tick in 0..2000 {
      next = replay.weight_place(F64(tick) / 100.0)
      expect next.distance_to(place) < 0.3
      place = next
    }
  }
}
