// A press may close a dialog. The shield then takes the rest of a double press, which would
// otherwise reach whatever lay beneath. Any other press goes to the game as usual.
import browser
import ./point { Point, at }
import ./presses { double_press_time, presses_a_button, shield_reach }

// A place is in pixels, from the window's top left corner.
type Press = pointer(Point) | keyboard

var press_on_dialog: Press? = none

action lower_soon() {
  restart if running

  await sleep(double_press_time)
  @press_on_dialog = none
}

fn is_dialog_open() -> Bool { document.query_selector("dialog") is not none }

// A dialog keeps its events to itself, so they're heard on their way in.
fn listen() {
  document.on_click(click => {
    if not is_dialog_open() { return }

    // A click that Enter or Space made has no count.
    is_key = click.detail == 0
    @press_on_dialog = if is_key { :keyboard } else { :pointer(at(click.client_x, click.client_y)) }
    lower_soon()
  }, capture: true)
}

// The focus has gone back to where it was before the dialog, which may be on Throw.
pub fn take_key(event: KeyEvent) {
  if @press_on_dialog == some(:keyboard) and presses_a_button(event) { event.prevent_default() }
}

pub view Shield() {
  <div on.mount={listen()}>
    if @press_on_dialog is some(:pointer(place)) {
      // It has to outlast a press that lands on it, and mustn't move the focus or select any text.
      <div
        class="shield"
        style.left="{place.x}px"
        style.top="{place.y}px"
        style.width="{2.0 * shield_reach}px"
        style.height="{2.0 * shield_reach}px"
        on.pointerdown={lower_soon()}
        on.mousedown={event.prevent_default()}
      ></div>
    }
  </div>
}
