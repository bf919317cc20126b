// The choice of weight, the aim, and the buttons that throw and tug.
import ./aim { highest_angle, least_power, lowest_angle }
import ./game
import ./narration { tug_plan }
import ./point { Point, at }
import ./scene { let_fly }
import ./weight { Weight }

pub fn nudge(degrees: Int = 0, percent: Int = 0) {
  game.take_aim(game.aim.nudged(degrees: degrees, percent: percent))
}

pub fn throw_or_skip() {
  if game.is_watching { game.skip_ahead() } else { let_fly() }
}

pub view Controls() {
  <section class="controls" aria-label="Your throw">
    <div class="weights" role="group" aria-label="Weight">
      for weight in Weight.all {
        <button
          class="plain"
          aria-label="{weight.label}, {weight.grams} g"
          aria-pressed={weight == game.aim.weight}
          disabled={not game.can_aim}
          on.click={game.choose(weight)}
        >
          <span class="bag bag-{weight.name}"></span>
          <b>"{weight.grams} g"</b>
          <small>{weight.label}</small>
        </button>
      }
    </div>
    <Slider
      label="Angle"
      unit="°"
      amount={game.aim.angle}
      least={lowest_angle}
      most={highest_angle}
      on.nudge={nudge(degrees: value)}
    />
    <Slider
      label="Power"
      unit="%"
      amount={game.aim.power}
      least={least_power}
      most={100}
      on.nudge={nudge(percent: value)}
    />
    <div class="moves">
      <button
        class="throw"
        class.primary={game.can_aim}
        disabled={game.is_won}
        on.click={throw_or_skip()}
      >
        if game.is_watching { "Skip ahead" } else { "Throw" }
      </button>
      if game.offers_tug {
        <button class="tug" aria-describedby="tug-plan" on.click={game.tug()}>"Tug back"</button>
      }
    </div>
    if game.offers_tug and game.replay is some(replay) {
      plan = tug_plan(replay.attempt, game.aim.weight)
      <div class="tug-plan" id="tug-plan" aria-live="polite">
        <span class="bag bag-{replay.attempt.weight_to_tug(game.aim.weight).name}"></span>
        <p><b>{plan.headline}</b><span>{plan.detail}</span></p>
      </div>
    }
  </section>
}

// A finger that goes further up or down than this many pixels is swiping, and not tapping.
const tap_room = 16.0

// A finger on a slider, which may yet turn out to be scrolling.
data Touch { start: Point, moved: Point = at(0.0, 0.0), wanted: Int? = none }

fn Touch.is_sideways(self) -> Bool { @moved.x.abs() > @moved.y.abs() }

// A slider that has the focus keeps the arrow keys for itself.
view Slider(label: Str, unit: Str, amount: Int, least: Int, most: Int, on.nudge: Int) {
  // This lasts until the touch ends. A pointercancel is too soon, since the browser may go on
  // moving the knob while it scrolls.
  var touch: Touch? = none

  fn press(event: PointerEvent) {
    start = at(event.client_x, event.client_y)
    @touch = if event.touch or event.pen { Touch { start } } else { none }
  }

  fn move(event: PointerEvent) {
    if edit @touch is some(touch) {
      touch.moved = at(event.client_x, event.client_y) - touch.start
    }
  }

  // The browser asks for a new amount as soon as a finger lands, before it knows whether that's
  // the start of a scroll. So the request waits until the finger slides sideways, or taps.
  fn ask_for(wanted: Int) {
    if edit @touch is some(touch) and not touch.is_sideways() {
      touch.wanted = wanted
      return
    }

    @touch = none
    on.nudge(wanted - amount)
  }

  fn lift() {
    ended = @touch.take() else return
    if ended.moved.y.abs() <= tap_room and ended.wanted is some(wanted) { ask_for(wanted) }
  }

  <div class="slider" class.resting={game.has_just_ended}>
    <span>{label}</span>
    <input
      type="range"
      aria-label={label}
      min={least}
      max={most}
      value={amount}
      disabled={not game.can_aim}
      on.keydown={if event.key.starts_with("Arrow") { event.stop_propagation() }}
      on.input={ask_for(value)}
      on.pointerdown={press(event)}
      on.pointermove={move(event)}
      on.pointerup={lift()}
      on.touchend={@touch = none}
      on.touchcancel={@touch = none}
    />
    <b>"{amount}{unit}"</b>
  </div>
}
