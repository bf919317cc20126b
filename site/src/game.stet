// The state of the game, and all that a player can do to it.
import ./aim { Aim }
import ./replay { Replay, Stage }
import ./trail { trail }

// The second press of a double click mustn't skip the throw that the first one made.
const least_seconds_before_skip = 0.5

pub var crossing = trail[0]
pub var aim = Aim { weight: :lime, angle: 60, power: 75 }
pub var throws = 0

// The latest throw, and how much of it has been shown.
pub var replay: Replay? = none
pub var seconds = 0.0

// A cord that failed stays in the trees until the player takes aim again.
var is_reeled_in = true

// This is none while the player is aiming.
pub live stage: Stage? = if @is_reeled_in { none } else { @replay.map(it => it.stage(@seconds)) }
pub live is_watching = @stage is some(stage) and stage != :over
pub live is_won = @stage == some(:over) and @replay is some(replay) and replay.attempt.is_crossed()
pub live has_landed = @replay is some(replay) and @seconds >= replay.hangs_at
pub live can_aim = not @is_watching and not @is_won

pub fn take_aim(aim: Aim) {
  if not @can_aim { return }
  @aim = aim
  @is_reeled_in = true
}

pub fn throw() {
  if not @can_aim { return }
  @replay = Replay(@crossing.attempt(@aim))
  @seconds = 0.0
  @is_reeled_in = false
  @throws += 1
}

pub fn skip_ahead() {
  if not @is_watching or @seconds < least_seconds_before_skip { return }
  if @replay is some(replay) { @seconds = replay.ends_at }
}

task play {
  run while not @is_reeled_in

  var last_frame = await Window.next_frame()
  loop {
    now = await Window.next_frame()

    // A hidden tab gets no frames, so a long gap counts as a short one.
    @seconds += min(now - last_frame, 250.0) / 1000.0
    last_frame = now
  }
}
