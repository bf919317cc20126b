// A slider for the aim, which a finger can scroll past without setting.
import ./game
import ./point { at }
import ./presses { Touch }

// A slider that has the focus keeps the arrow keys for itself.
pub view Slider(label: Str, unit: Str, amount: Int, least: Int, most: Int, on.nudge: Int) {
  // This lasts until the touch ends. A pointercancel is too soon, since the browser may go on
  // moving the knob while it scrolls.
  var touch: Touch? = none

  fn press(event: PointerEvent) {
    start = at(event.client_x, event.client_y)
    @touch = if event.touch or event.pen { Touch { start } } else { none }
  }

  fn move(event: PointerEvent) {
    if edit @touch is some(touch) {
      touch.moved = at(event.client_x, event.client_y) - touch.start
    }
  }

  // The browser asks for a new amount as soon as a finger lands, before it knows whether that's
  // the start of a scroll. So the request waits until the finger slides sideways, or taps.
  fn ask_for(wanted: Int) {
    if edit @touch is some(touch) and not touch.is_sideways() {
      touch.wanted = wanted
      return
    }

    @touch = none
    on.nudge(wanted - amount)
  }

  fn lift() {
    ended = @touch.take() else return
    if ended.is_tap() and ended.wanted is some(wanted) { ask_for(wanted) }
  }

  <div class="slider" class.ignores-pointer={presses.sliders_ignore_pointer}>
    <span>{label}</span>
    <input
      type="range"
      aria-label={label}
      min={least}
      max={most}
      value={amount}
      disabled={not game.can_aim}
      on.keydown={if event.key.starts_with("Arrow") { event.stop_propagation() }}
      on.input={ask_for(value)}
      on.pointerdown={press(event)}
      on.pointermove={move(event)}
      on.pointerup={lift()}
      on.touchend={@touch = none}
      on.touchcancel={@touch = none}
    />
    <b>"{amount}{unit}"</b>
  </div>
}
