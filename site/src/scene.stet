// The picture of the crossing, in which the player aims by dragging.
import browser
import ./art/action { draw_aiming, draw_throw }
import ./art/brush { Brush, brush_for, canvas_height, canvas_width }
import ./art/scenery { paint_scenery }
import ./drag
import ./game
import ./presses
import ./tableau { Tableau }
import ./tags { Tags }

fn draw(brush: Brush, clock: F64) {
  brush.clear()
  if game.stage is not none and game.replay is some(replay) {
    draw_throw(brush, game.crossing, Tableau(replay, game.neighbors, game.seconds), clock)
  } else {
    draw_aiming(brush, game.crossing, game.aim, game.replay, clock)
  }
}

// A browser that resets its graphics wipes each canvas, and its brush's settings too. So the
// scenery is painted again, and each frame starts with a new brush.
fn keep_painted(canvas: HTMLCanvasElement) {
  loop {
    if brush_for(canvas) is some(brush) { paint_scenery(brush, game.crossing) }
    _ = await canvas.next_contextrestored()
  }
}

fn animate(canvas: HTMLCanvasElement) {
  is_calm = Window.matches_media("(prefers-reduced-motion: reduce)")
  var clock = 0.0
  loop {
    if brush_for(canvas) is some(brush) { draw(brush, clock) }
    now = await Window.next_frame()
    if not is_calm { clock = now / 1000.0 }
  }
}

pub view Scene() {
  <div class="scene">
    <canvas
      class="scenery"
      key={game.stop.label()}
      width={canvas_width}
      height={canvas_height}
      aria-hidden="true"
      on.mount={await keep_painted(element)}
    ></canvas>
    <canvas
      class="action"
      width={canvas_width}
      height={canvas_height}
      role="img"
      aria-label="Two tall trees, with a road between them"
      on.mount={await animate(element)}
      on.pointerdown={presses.press_picture(event)}
      on.pointermove={drag.move(event)}
      on.pointerup={presses.release_picture(event)}
      on.pointercancel={drag.call_off()}
    ></canvas>
    // The tags go in front, so that nothing that's drawn can cover them.
    <Tags/>
  </div>
}
