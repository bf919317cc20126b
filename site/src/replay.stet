// The pace at which an attempt is shown. Nothing here decides anything: it says how much of the
// attempt has happened after so many seconds.
import ./attempt { Attempt }
import ./flight { Frame, frames_a_second }
import ./friction { Centimeters }
import ./point { Point, at }
import ./span { Span }
import ./troop { seconds_to_decide }

pub type Stage = flying | sliding | hauling | trying | over

// The weight hangs for a moment before it slides.
const suspense = 0.35

const hauling_seconds = 2.0

// Each moment is in seconds since the throw. The monkeys play on after the end.
pub data Replay {
  attempt: Attempt,
  span: Span?,
  hangs_at: F64,
  stops_at: F64,
  raised_at: F64,
  ends_at: F64,
}

pub fn Replay.new(take attempt: Attempt) -> Replay {
  span = attempt.bridge.map(bridge => Span(bridge))
  hangs_at = F64(attempt.flight.frames.size) / F64(frames_a_second)
  stops_at = hangs_at + suspense + 0.5 + F64(attempt.slid) / 550.0
  raised_at = stops_at + (if span is none { 0.0 } else { hauling_seconds })
  ends_at = raised_at + (span.map(it => seconds_to_decide(it)) else 0.0)
  Replay { attempt, span, hangs_at, stops_at, raised_at, ends_at }
}

pub fn Replay.stage(self, seconds: F64) -> Stage {
  if seconds >= @ends_at { return :over }
  if seconds >= @raised_at { return :trying }
  if seconds >= @stops_at { return :hauling }
  if seconds < @hangs_at or @attempt.bends.is_empty() { :flying } else { :sliding }
}

// The frames of the flight so far, of which there's always at least one.
pub fn Replay.frames(self, seconds: F64) -> [Frame] {
  frames = @attempt.flight.frames
  frames[..(seconds * F64(frames_a_second)).to_int_clamped(0, frames.size - 1) + 1]
}

pub fn Replay.slid(self, seconds: F64) -> Centimeters {
  claim result <= @attempt.slid

  share = eased(seconds, @hangs_at + suspense, @stops_at)
  (F64(@attempt.slid) * share).round().to_int_clamped(0, @attempt.slid)
}

pub fn Replay.weight_place(self, seconds: F64) -> Point {
  frames = @frames(seconds)
  frames[frames.size - 1].cord.end - at(0.0, F64(@slid(seconds)) / 100.0)
}

// Goes from 0 at `start` to 1 at `end`, gently at both.
pub fn eased(now: F64, start: F64, end: F64) -> F64 {
  if now >= end { return 1.0 }
  if now <= start { return 0.0 }
  share = (now - start) / (end - start)
  share * share * (3.0 - 2.0 * share)
}
