import ./aim { Aim }
import ./samples { over_two }
import ./trail { trail }

fn all_cues(replay: Replay) -> List<Cue> {
  var cues = List<Cue>()
  for tick in 0..400 {
    cues.extend(cues_between(replay, F64(tick) / 20.0, F64(tick + 1) / 20.0))
  }

  cues
}

test "a winning throw creaks down 5.4 m, is caught, and ends in one fanfare" {
  replay = Replay(trail[0].attempt(over_two))
  cues = all_cues(replay)
  expect cues.filter(cue => cue != :creak) == [Cue.caught, Cue.fanfare]
  expect cues.count(cue => cue == :creak) == replay.attempt.slid / 45
  expect cues_between(replay, 1.0, replay.ends_at) == [Cue.fanfare]
}

test "a weight that never moves doesn't creak, and a refused bridge gets no fanfare" {
  expect all_cues(Replay(trail[1].attempt(Aim { weight: :lime, angle: 57, power: 84 })))
    == [Cue.groan]
  refused = all_cues(Replay(trail[2].attempt(Aim { weight: :lime, angle: 64, power: 84 })))
  expect refused.last() == some(:chatter)
}

test "a tugged cord creaks as it's drawn back, and groans if it comes free" {
  miss = Replay(trail[0].attempt(Aim { weight: :lime, angle: 60, power: 80 }))
  cues = all_cues(miss.tugged(:lime, miss.ends_at))
  expect cues.filter(cue => cue != :creak) == [Cue.groan] and cues.size > 5
}
