// The pace at which an attempt is shown. Nothing here decides anything: it says how much of the
// attempt has happened after so many seconds.
//
// There are three ways to tell the time, and each has its own name. `seconds` run from the start of
// the throw or the tug. The monkeys go by `bridge_age`, which runs from when their bridge was
// raised. The painters' `clock` drives only the motion that's there for show.
import ./attempt { Attempt }
import ./flight { Frame, frames_a_second }
import ./friction { Centimeters }
import ./point { Point, at }
import ./span { Span }
import ./troop { seconds_to_decide }
import ./weight { Weight }

// Only a tug has the first three.
pub type Stage = lowering | tying | drawing | flying | sliding | hauling | trying | over

// The weight hangs for a moment before it slides.
const suspense = 0.35

const lowering_seconds = 1.2
const tying_seconds = 1.0
const hauling_seconds = 2.0

// The bridge that a tug begins by lowering, and its age at that moment. The monkey that looked at
// it may not be home yet.
pub data OldBridge { span: Span, age_at_tug: F64 }

// Each moment is in seconds since the throw or the tug began. The monkeys play on after the end.
pub type Replay {
  pub readonly attempt: Attempt,
  pub readonly span: Span?,
  pub readonly old_bridge: OldBridge?,
  pub readonly lowered_at: F64,
  pub readonly moves_at: F64,
  pub readonly hangs_at: F64,
  pub readonly stops_at: F64,
  pub readonly raised_at: F64,
  pub readonly ends_at: F64,
}
  // The bridge that's shown is the attempt's, and there's none to show if it raised none.
  claim identical(@span?.bridge, @attempt.bridge)

  // So it is with the bridge that's lowered, and the attempt that was tugged.
  claim identical(@old_bridge?.span.bridge, @attempt.before?.bridge)

  // The whole flight is shown before the weight hangs, and the slide begins after that.
  claim 0.0 <= @lowered_at <= @moves_at <= 3.0
  claim @hangs_at == @moves_at + F64(@attempt.flight.frames.size) / F64(frames_a_second)
  claim 0.1 <= @stops_at - (@hangs_at + suspense) <= 60.0

pub fn Replay.new(take thrown: Attempt) -> Replay {
  require thrown.before is none
  claim identical(result.attempt, thrown)

  paced(thrown, none)
}

// The replay of a tug that's made so many seconds into this one.
pub fn Replay.tugged(self, chosen: Weight, seconds: F64) -> Replay {
  require @attempt.can_be_tugged()
  claim identical(result.attempt, @attempt.tugged(chosen))

  old_bridge = @span.map(span => OldBridge { span, age_at_tug: @bridge_age(seconds) })
  paced(@attempt.tugged(chosen), old_bridge)
}

fn paced(take attempt: Attempt, take old_bridge: OldBridge?) -> Replay {
  proved require identical(old_bridge?.span.bridge, attempt.before?.bridge)
  claim identical(result.attempt, attempt)

  span = attempt.bridge.map(bridge => Span(bridge))
  lowered_at = if old_bridge is none { 0.0 } else { lowering_seconds }
  is_retied = attempt.before is some(before) and before.weight != attempt.weight
  moves_at = lowered_at + (if is_retied { tying_seconds } else { 0.0 })
  hangs_at = moves_at + F64(attempt.flight.frames.size) / F64(frames_a_second)
  stops_at = hangs_at + suspense + 0.5 + F64(attempt.slid) / 550.0
  raised_at = stops_at + (if span is none { 0.0 } else { hauling_seconds })
  ends_at = raised_at + (span.map(it => seconds_to_decide(it)) else 0.0)
  Replay { attempt, span, old_bridge, lowered_at, moves_at, hangs_at, stops_at, raised_at, ends_at }
}

// This is negative until the bridge has been raised.
pub fn Replay.bridge_age(self, seconds: F64) -> F64 { seconds - @raised_at }

pub fn Replay.stage(self, seconds: F64) -> Stage {
  if seconds >= @stops_at {
    if seconds >= @ends_at { return :over }
    return if seconds >= @raised_at { :trying } else { :hauling }
  }

  if seconds < @moves_at {
    return if seconds < @lowered_at { :lowering } else { :tying }
  }

  if seconds >= @hangs_at and not @attempt.bends.is_empty() { return :sliding }
  if @frames(seconds).last()?.motion == some(:drawn) { :drawing } else { :flying }
}

// The old weight stays on the cord until the old bridge is down.
pub fn Replay.weight(self, seconds: F64) -> Weight {
  claim if seconds >= @moves_at { result == @attempt.weight }

  if seconds < @lowered_at and @attempt.before is some(before) {
    before.weight
  } else {
    @attempt.weight
  }
}

// The frames of the flight so far, of which there's always at least one.
pub fn Replay.frames(self, seconds: F64) -> [Frame] {
  frames = @attempt.flight.frames
  if seconds >= @hangs_at { return frames }
  frames[..((seconds - @moves_at) * F64(frames_a_second)).to_int_clamped(0, frames.size - 1) + 1]
}

pub fn Replay.slid(self, seconds: F64) -> Centimeters {
  claim result <= @attempt.slid
  claim if seconds <= @hangs_at { result == 0 }

  // By the time that the bridge is hauled up or the outcome is told, it has slid all the way.
  claim if @stage(seconds) is :hauling | :trying | :over { result == @attempt.slid }

  if seconds >= @stops_at { return @attempt.slid }
  prove if seconds <= @hangs_at { time_gone(seconds, @hangs_at + suspense, @stops_at) == 0 }
  eased_part(@attempt.slid, time_gone(seconds, @hangs_at + suspense, @stops_at))
}

type Thousandths = Int where 0 <= it <= 1000

fn time_gone(now: F64, start: F64, end: F64) -> Thousandths {
  ((now - start) / (end - start) * 1000.0).to_int_clamped(0, 1000)
}

// The curve of `eased`, in whole numbers, so that rounding can't take a step back.
fn eased_part(whole: Centimeters, time: Thousandths) -> Centimeters {
  whole * (time * time * (3000 - 2 * time)) / 1_000_000_000
}

pub fn Replay.weight_place(self, seconds: F64) -> Point {
  // Once it hangs, it's straight below where the flight left it, by as much as it has slid.
  claim if seconds >= @hangs_at {
    identical(result, @attempt.flight.cord().end - at(0.0, F64(@slid(seconds)) / 100.0))
  }

  frames = @frames(seconds)
  frames[frames.size - 1].cord.end - at(0.0, F64(@slid(seconds)) / 100.0)
}

// Goes from 0 at `start` to 1 at `end`, gently at both.
pub fn eased(now: F64, start: F64, end: F64) -> F64 {
  if now >= end { return 1.0 }
  if now <= start { return 0.0 }
  share = (now - start) / (end - start)
  share * share * (3.0 - 2.0 * share)
}

pub proof fn never_slides_back_up(replay: Replay, earlier: F64, later: F64) {
  require earlier <= later
  claim replay.slid(earlier) <= replay.slid(later)

  start = replay.hangs_at + suspense
  time_moves_on(earlier, later, start, replay.stops_at)
  easing_moves_on(
    replay.attempt.slid,
    time_gone(earlier, start, replay.stops_at),
    time_gone(later, start, replay.stops_at),
  )
}

proof fn time_moves_on(earlier: F64, later: F64, start: F64, end: F64) {
  require earlier <= later and 0.0 <= start <= 60.0 and 0.1 <= end - start <= 60.0
  claim time_gone(earlier, start, end) <= time_gone(later, start, end)
}

proof fn easing_moves_on(whole: Centimeters, earlier: Thousandths, later: Thousandths) {
  require earlier <= later
  claim eased_part(whole, earlier) <= eased_part(whole, later)
}
