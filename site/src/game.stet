// The state of the game, and all that a player can do to it. Stray presses are kept from it by
// presses.stet.
import storage
import ./aim { Aim }
import ./cues { cues_between }
import ./progress { Progress }
import ./replay { Stage }
import ./sound
import ./stop { Stop }
import ./visit { Visit }
import ./weight { Weight }

const throws_before_hint = 5
const first_aim = Aim { weight: :lime, angle: 60, power: 75 }

live saved = storage.slot("progress", Progress())
pub live progress = @saved.value

var visit = Visit(:numbered(@progress.first_unbridged()))
pub live stop = @visit.stop
pub live crossing = @visit.crossing
pub live throws = @visit.throws
pub var aim = first_aim

// The latest throw or tug, and how much of it has been shown.
pub live replay = @visit.replay
pub var seconds = 0.0

// A cord that failed stays in the trees until the player changes the angle or the power, or presses
// on the picture.
var is_reeled_in = true

// This is none while the player is aiming.
pub live stage: Stage? = if @is_reeled_in { none } else { @replay.map(it => it.stage(@seconds)) }
pub live is_watching = @stage is some(stage) and stage != :over
pub live is_won = @stage == some(:over) and @visit.is_bridged()
pub live has_landed = @replay is some(replay) and @seconds >= replay.hangs_at
pub live can_aim = not @is_watching and not @is_won

pub live offers_tug =
  @stage == some(:over) and @replay is some(replay) and replay.attempt.can_be_tugged()

pub live offers_hint = @can_aim and @throws >= throws_before_hint
pub var has_asked_chief = false

// "Next crossing" leads here, and the neighbors come from here.
pub live next_stop = @progress.stop_after(@stop)

pub live neighbors = @visit.neighbors
pub live offers_call = @is_won and @neighbors is none
pub live have_neighbors_finished = @visit.have_neighbors_finished(@seconds)

pub fn go_to(stop: Stop) {
  @visit.go_to(stop)
  @aim = first_aim
  @has_asked_chief = false
  @is_reeled_in = true
}

pub fn take_aim(aim: Aim) {
  claim @aim == if old @can_aim { aim } else { old @aim }

  // Whoever asks, the cord is reeled in just when the angle or the power changes.
  claim @is_reeled_in
    == (old @is_reeled_in or @aim.angle != old @aim.angle or @aim.power != old @aim.power)

  if not @can_aim { return }
  if aim.angle != @aim.angle or aim.power != @aim.power { @is_reeled_in = true }
  @aim = aim
}

pub fn reel_in() {
  if @can_aim { @is_reeled_in = true }
}

pub fn ask_chief() {
  claim if old @can_aim { @aim == @crossing.solution }

  // Asking again never costs the tug that the chief is advising.
  claim if @aim.angle == old @aim.angle and @aim.power == old @aim.power {
    @is_reeled_in == old @is_reeled_in
  }

  take_aim(@crossing.solution)
  @has_asked_chief = true
}

// This leaves the cord where it is, so that the weight can be tied on for a tug.
pub fn choose(weight: Weight) {
  if @can_aim { @aim.weight = weight }
}

pub fn throw() {
  if not @can_aim { return }
  @visit.throw(@aim)
  @seconds = 0.0
  @is_reeled_in = false
  sound.play(:whoosh)
}

pub fn tug() {
  if not @offers_tug { return }
  @visit.tug(@aim.weight, @seconds)
  @seconds = 0.0
}

pub fn call_neighbors() {
  claim never uses Storage.set

  if @offers_call { @visit.call_neighbors(@next_stop, @seconds) }
}

pub fn skip_ahead() {
  if not @is_watching { return }
  if @replay is some(replay) { show_until(replay.ends_at) }
}

// A win is saved as it's shown, so the map can't give away a throw that's still in the air.
fn show_until(moment: F64) {
  (was_won, shown) = (@is_won, @seconds)
  @seconds = moment
  if @replay is some(replay) {
    for cue in cues_between(replay, shown, moment) { sound.play(cue) }
  }

  if @is_won and not was_won { save_win() }
}

fn save_win() {
  won = copy @visit
  @saved.change(it => it.record(won))
}

task play {
  run while not @is_reeled_in

  var last_frame = await Window.next_frame()
  loop {
    now = await Window.next_frame()

    // A hidden tab gets no frames, so a long gap counts as a short one.
    show_until(@seconds + min(now - last_frame, 250.0) / 1000.0)
    last_frame = now
  }
}
