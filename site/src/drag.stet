// A drag in the picture, which places the top of the arc.
import ./aim { Aim, aim_at }
import ./art/brush { place_in_view }
import ./forest { hand }
import ./game
import ./point { Point, at }

// `furthest` is the most pixels that the pointer has been from its start.
data Drag { pointer: Int, start: Point, aim_before: Aim, furthest: F64 = 0.0 }

var drag: Drag? = none
pub live is_under_way = @drag is not none

// A drag aims one throw. If it outlasted that, letting go would spend another.
tested claim @drag is none or game.can_aim

fn place_of(event: PointerEvent) -> Point {
  place_in_view(event.x / event.width, event.y / event.height)
}

pub fn begin(event: PointerEvent) {
  @drag = Drag { pointer: event.id, start: at(event.x, event.y), aim_before: game.aim }
  game.reel_in()
  move(event)
}

pub fn move(event: PointerEvent) {
  if edit @drag is some(drag) and drag.pointer == event.id {
    drag.furthest = max(drag.furthest, drag.start.distance_to(at(event.x, event.y)))
    game.take_aim(aim_at(place_of(event), game.aim.weight))
  }
}

// Returns how far this pointer's drag went, in pixels. Letting go down by the ground calls it off,
// and then there's none.
pub fn finish(event: PointerEvent) -> F64? {
  ended = try copy @drag
  if ended.pointer != event.id { return none }
  if place_of(event).y < hand.y {
    call_off()
    return none
  }

  forget()
  ended.furthest
}

// Ends any drag, and keeps its aim.
pub fn forget() { @drag = none }

// Ends any drag, and goes back to the angle and the power from before it.
pub fn call_off() {
  ended = @drag.take() else return
  game.take_aim(Aim { ..ended.aim_before, weight: game.aim.weight })
}
