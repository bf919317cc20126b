// Which presses the page ignores, and why. Every throw, tug and skip comes through here on its way
// to the game, so that a slip of the hand can't spend a throw or lose a tug. It ignores these:
//
// - The rest of a double press, just after a throw or a tug has begun or ended.
// - The rest of a double press that closed a dialog.
// - A key that's held down.
// - In the picture, another button or finger, and letting go of a drag that has hardly moved.
// - On a slider, a finger that's only scrolling.
//
// The rest of a double press on "Call the neighbors" needs no guard, since that button stays where
// it is, disabled.
import ./drag
import ./game
import ./point { Point, at }

// A second press that comes within this time belongs with the first.
pub const double_press_time = 500ms

// Whatever skips a throw has another job before and after it. So a double press could skip the
// throw that it had just made, or clear away the outcome that it had skipped to. These two guards
// go by the replay's time, which stands still in a hidden tab.
const double_press_seconds = F64(double_press_time.ms()) / 1000.0

live has_just_begun = game.seconds < double_press_seconds

live has_just_ended = game.stage == some(:over)
  and game.replay is some(replay)
  and game.seconds < replay.ends_at + double_press_seconds

// On a phone, a long caption can push a slider under the second half of a double press on Skip.
pub live sliders_ignore_pointer = @has_just_ended

// If Enter was pressed twice to skip to a win, the second would press "Next crossing" and leave
// before the win had been seen. So that button waits to take the focus, though it can be clicked.
pub live next_crossing_takes_focus = not @has_just_ended

pub fn throw_or_skip() {
  if game.is_watching { skip_ahead() } else { throw() }
}

// A throw ends the drag that aimed it, even if a key or another finger asked for the throw.
fn throw() {
  drag.forget()
  if not @has_just_ended { game.throw() }
}

fn skip_ahead() {
  if not @has_just_begun { game.skip_ahead() }
}

pub fn tug() {
  if not @has_just_ended { game.tug() }
}

// The rest of a double press that closed a dialog would reach whatever lay beneath. So shield.stet
// takes any press within this many pixels, across and down, which allows for a finger that comes
// down a little way off. If a key closed the dialog, it takes the keys that would press whatever
// has the focus back. This guard goes by the real time, and a press that lands on it starts it
// afresh.
pub const shield_reach = 40.0

pub fn presses_a_button(event: KeyEvent) -> Bool { event.key is "Enter" | " " }

// A key that's held down mustn't spend one throw or tug after another.
pub fn is_held_down(event: KeyEvent) -> Bool { event.repeat }

// Only the main button aims, and only one finger at a time.
pub fn press_picture(event: PointerEvent) {
  if event.button != 0 or drag.is_under_way or @has_just_ended { return }
  if game.can_aim { drag.begin(event) } else { skip_ahead() }
}

// A press that moves fewer pixels than this only aims, so that a stray tap doesn't spend a throw.
const least_drag = 8.0

pub fn release_picture(event: PointerEvent) {
  pixels = drag.finish(event) else return
  if pixels >= least_drag { throw() }
}

// A finger on a slider may yet turn out to be scrolling. So it sets the slider only once it slides
// sideways, or lifts having gone no further up or down than this many pixels.
const tap_room = 16.0

// `wanted` is the amount that it has asked for meanwhile.
pub data Touch { start: Point, moved: Point = at(0.0, 0.0), wanted: Int? = none }

pub fn Touch.is_sideways(self) -> Bool { @moved.x.abs() > @moved.y.abs() }

pub fn Touch.is_tap(self) -> Bool { @moved.y.abs() <= tap_room }
