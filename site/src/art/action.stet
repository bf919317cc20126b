// Everything that moves. It's drawn afresh for each frame, on a canvas in front of the scenery.
import ../aim { Aim }
import ../crossing { Crossing }
import ../flight { climb }
import ../forest { hand }
import ../replay { Replay }
import ./brush { Brush }
import ./rigging { draw_cord, draw_guide, draw_last_flight, draw_weight }

pub fn draw_aiming(brush: Brush, crossing: Crossing, aim: Aim) {
  draw_guide(brush, climb(crossing.forest, aim))
  draw_weight(brush, aim.weight, hand)
}

pub fn draw_throw(brush: Brush, replay: Replay, seconds: F64) {
  if seconds >= replay.ends_at and not replay.attempt.is_crossed() {
    draw_last_flight(brush, replay)
  }

  draw_cord(brush, replay, seconds)
  draw_weight(brush, replay.attempt.aim.weight, replay.weight_place(seconds))
}
