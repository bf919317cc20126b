// The picture of the crossing, in which the player aims by dragging.
import browser
import ./aim { Aim, aim_at }
import ./art/action { draw_aiming, draw_throw }
import ./art/brush { Brush, brush_for, canvas_height, canvas_width, place_in_view }
import ./art/scenery { paint_scenery }
import ./forest { hand }
import ./game
import ./point { Point, at }
import ./tableau { Tableau }
import ./tags { Tags }

// A press that moves fewer pixels than this only aims, so that a stray tap doesn't spend a throw.
const least_drag = 8.0

data Drag { pointer: Int, start: Point, aim_before: Aim, has_moved: Bool = false }

var drag: Drag? = none

// A drag aims one throw. If it outlasted that, letting go would spend another.
tested claim @drag is none or game.can_aim

fn place_of(event: PointerEvent) -> Point {
  place_in_view(event.x / event.width, event.y / event.height)
}

fn press(event: PointerEvent) {
  if event.button != 0 or @drag is not none or game.has_just_ended { return }
  if not game.can_aim {
    game.skip_ahead()
    return
  }

  @drag = Drag { pointer: event.id, start: at(event.x, event.y), aim_before: game.aim }
  game.reel_in()
  move(event)
}

fn move(event: PointerEvent) {
  if edit @drag is some(drag) and drag.pointer == event.id {
    if drag.start.distance_to(at(event.x, event.y)) >= least_drag { drag.has_moved = true }
    game.take_aim(aim_at(place_of(event), game.aim.weight))
  }
}

// Letting go down by the ground calls the throw off.
fn release(event: PointerEvent) {
  ended = copy @drag else return
  if ended.pointer != event.id { return }
  if place_of(event).y < hand.y {
    cancel_drag()
    return
  }

  if ended.has_moved { let_fly() } else { @drag = none }
}

// A throw ends the drag that aimed it, even if a key or another finger asked for the throw.
pub fn let_fly() {
  @drag = none
  game.throw()
}

pub fn cancel_drag() {
  ended = @drag.take() else return
  game.take_aim(Aim { ..ended.aim_before, weight: game.aim.weight })
}

fn draw(brush: Brush, clock: F64) {
  brush.clear()
  if game.stage is not none and game.replay is some(replay) {
    draw_throw(brush, game.crossing, Tableau(replay, game.neighbors, game.seconds), clock)
  } else {
    draw_aiming(brush, game.crossing, game.aim, game.replay, clock)
  }
}

// A browser that resets its graphics wipes each canvas, and its brush's settings too. So the
// scenery is painted again, and each frame starts with a new brush.
fn keep_painted(canvas: HTMLCanvasElement) {
  loop {
    if brush_for(canvas) is some(brush) { paint_scenery(brush, game.crossing) }
    _ = await canvas.next_contextrestored()
  }
}

fn animate(canvas: HTMLCanvasElement) {
  is_calm = Window.matches_media("(prefers-reduced-motion: reduce)")
  var clock = 0.0
  loop {
    if brush_for(canvas) is some(brush) { draw(brush, clock) }
    now = await Window.next_frame()
    if not is_calm { clock = now / 1000.0 }
  }
}

pub view Scene() {
  <div class="scene">
    <canvas
      class="scenery"
      key={game.stop.label()}
      width={canvas_width}
      height={canvas_height}
      aria-hidden="true"
      on.mount={await keep_painted(element)}
    ></canvas>
    <canvas
      class="action"
      width={canvas_width}
      height={canvas_height}
      role="img"
      aria-label="Two tall trees, with a road between them"
      on.mount={await animate(element)}
      on.pointerdown={press(event)}
      on.pointermove={move(event)}
      on.pointerup={release(event)}
      on.pointercancel={cancel_drag()}
    ></canvas>
    // The tags go in front, so that nothing that's drawn can cover them.
    <Tags/>
  </div>
}
