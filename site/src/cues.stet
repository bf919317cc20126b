// Which sounds belong to each stretch of a replay.
import ./replay { Replay }

pub type Cue = whoosh | knock | rustle | creak | caught | groan | chatter | fanfare

// The cord creaks each time that this many centimeters run over the bark.
const creak_gap = 45

// While the crew draws it back, it creaks once in this many frames.
const creak_frames = 12

// The sounds after `from` and up to `to`. If the player skips ahead, they only hear the ending.
pub fn cues_between(replay: Replay, from: F64, to: F64) -> List<Cue> {
  claim result.has(:fanfare)
    == (replay.attempt.is_crossed() and replay.stage(from) != :over and replay.stage(to) == :over)

  (before, after) = (replay.stage(from), replay.stage(to))
  if after == :over {
    return if before == :over { [] } else { [ending_of(replay)] }
  }

  var cues = List<Cue>()
  (seen, frames) = (replay.frames(from), replay.frames(to))
  fresh = frames[seen.size..]
  if fresh.any(frame => frame.has_knocked) { cues.push(:knock) }
  if fresh.any(frame => frame.is_in_leaves) { cues.push(:rustle) }
  if replay.slid(from) / creak_gap != replay.slid(to) / creak_gap { cues.push(:creak) }
  if after == :drawing and seen.size / creak_frames != frames.size / creak_frames {
    cues.push(:creak)
  }

  if after == :hauling and before != :hauling { cues.push(:caught) }
  cues
}

fn ending_of(replay: Replay) -> Cue {
  bridge = replay.attempt.bridge else return :groan
  if bridge.verdict == :crossed { :fanfare } else { :chatter }
}
