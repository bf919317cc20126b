import ./aim { Aim }
import ./forest { hand }
import ./trail { trail }

test "a replay carries the weight from the hand to the crew, and never lifts it once it hangs" {
  replay = Replay(trail[0].attempt(trail[0].solution))
  expect replay.stage(0.0) == :flying and replay.weight_place(0.0) == hand
  expect replay.stage(replay.hangs_at) == :sliding and replay.slid(replay.hangs_at) == 0
  for tenth in 0..50 {
    seconds = replay.hangs_at + F64(tenth) / 10.0
    expect replay.slid(seconds) <= replay.slid(seconds + 0.1)
  }

  expect replay.weight_place(replay.stops_at).y.is_near(2.2, 0.01)
  expect replay.stage(replay.ends_at) == :over
}

test "a cord that caught nothing has no slide to watch" {
  replay = Replay(trail[0].attempt(Aim { weight: :lime, angle: 30, power: 40 }))
  expect replay.stage(replay.hangs_at) == :flying
}
