// The conservation crew: a thrower, and a catcher on each side of the road.
import ../attempt { Attempt }
import ../crossing { side_at }
import ../forest { hand }
import ../limb { Side }
import ../path { curve }
import ../point { Point, at }
import ../replay { Replay, eased }
import ./brush { Brush }
import ./color { Color, black, rgb, white }
import ./rigging { draw_rope }

// The hands are measured from between the feet, for a person who faces right.
data Person {
  x: F64,
  skin: Color,
  helmet: Color,
  facing: F64 = 1.0,
  front_hand: Point = at(0.22, 0.92),
  back_hand: Point = at(-0.28, 0.92),
  stride: F64 = 0.4,
}

const thrower = Person {
  x: hand.x - 0.6,
  skin: rgb(0xa86b45),
  helmet: rgb(0xfff6dd),
  front_hand: at(0.6, hand.y),
  stride: 0.9,
}

table catcher_on(side: Side) -> Person {
  :near => Person { x: 14.2, skin: rgb(0xe0aa82), helmet: rgb(0x4fb3e8) }
  :far  => Person { x: 26.2, skin: rgb(0x6f432b), helmet: rgb(0xffd23f), facing: -1.0 }
}

pub fn draw_waiting_crew(brush: Brush) {
  draw_bucket(brush)
  for person in [thrower, catcher_on(:near), catcher_on(:far)] { draw_person(brush, person) }
}

pub fn draw_working_crew(brush: Brush, replay: Replay, seconds: F64) {
  draw_bucket(brush)
  is_cheering = seconds >= replay.ends_at and replay.attempt.is_crossed()
  for person in [
    throwing(replay, seconds),
    catching(:near, replay, seconds),
    catching(:far, replay, seconds),
  ] {
    wave = at(-0.45 + 0.15 * (9.0 * seconds + person.x).sin(), 2.15)
    draw_person(brush, if is_cheering { Person { ..person, back_hand: wave } } else { person })
  }
}

// The thrower draws a tugged cord in, hand over hand.
fn throwing(replay: Replay, seconds: F64) -> Person {
  if replay.stage(seconds) != :drawing { return thrower }
  Person { ..thrower, back_hand: at(0.35, 1.6) + at(0.2, 0.3) * (12.0 * seconds).sin() }
}

// Where the catcher on this side has to stand to be beneath the weight, if it hangs on that side.
fn post_for(side: Side, attempt: Attempt) -> F64? {
  target = attempt.flight.cord().end.x
  if attempt.bends.is_empty() or side_at(target) != side { return none }
  target - 0.42 * catcher_on(side).facing
}

// The catcher on the weight's side of the road runs to stand beneath it, and reaches up. In a tug,
// each starts from where the last attempt left them.
fn catching(side: Side, replay: Replay, seconds: F64) -> Person {
  var person = catcher_on(side)
  old_post = if replay.attempt.before is some(before) { post_for(side, before.value) } else { none }
  post = post_for(side, replay.attempt)
  (start, end) = (old_post else person.x, post else person.x)

  run = (end - start) * eased(seconds, replay.hangs_at - 1.2, replay.hangs_at + 0.5)
  person.x = start + run
  if seconds < replay.hangs_at + 0.5 { person.stride += 3.0 * run }
  var reaching = 0.0
  if old_post is not none {
    reaching += 1.0 - eased(seconds, replay.moves_at, replay.moves_at + 0.5)
  }

  if post is not none {
    reaching += eased(seconds, replay.hangs_at, replay.hangs_at + 0.5)
  }

  person.front_hand = person.front_hand.mixed_with(at(0.42, 2.05), reaching)
  is_working = match replay.stage(seconds) {
    :lowering | :tying => old_post is not none
    :hauling => post is not none
    else => false
  }

  if is_working {
    person.back_hand = at(0.42, 1.45 + 0.4 * (12.0 * seconds).sin())
  }

  person
}

fn draw_bucket(brush: Brush) {
  x = hand.x + 0.7
  draw_rope(brush, curve(hand, at(hand.x + 0.1, 0.9), at(x, 0.5)))
  brush.shape(
    [at(x - 0.38, 0.6), at(x + 0.38, 0.6), at(x + 0.3, -0.05), at(x - 0.3, -0.05)],
    rgb(0x2f7fc1),
  )
  brush.line([at(x - 0.38, 0.6), at(x + 0.38, 0.6)], 0.1, rgb(0x8cc6f2))
}

fn draw_person(brush: Brush, person: Person) {
  (trousers, shirt, vest) = (rgb(0x2f3f5c), rgb(0xd9d2b6), rgb(0xff7a1f))
  brush.placed(at(person.x, 0.0), 1.0, facing: person.facing, () => {
    brush.oval(at(0.0, 0.0), 0.6, 0.11, 0.0, black.faded(0.3))
    draw_arm(brush, at(-0.12, 1.48), person.back_hand, shirt.mixed_with(black, 0.25), person.skin)
    for direction in [-1.0, 1.0] {
      foot = at(0.3 * direction * person.stride.sin(), 0.1)
      brush.line([at(0.06 * direction, 0.9), at(foot.x * 0.6 + 0.05, 0.5), foot], 0.22, trousers)
      brush.line([foot + at(-0.02, -0.02), foot + at(0.16, -0.02)], 0.17, rgb(0x3b2617))
    }

    brush.line([at(0.0, 1.08), at(0.0, 1.38)], 0.5, vest)
    brush.line([at(-0.2, 1.15), at(0.2, 1.15)], 0.08, white)
    brush.disc(at(0.03, 1.82), 0.21, person.skin)
    brush.disc(at(0.14, 1.83), 0.03, black)
    brush.oval(at(0.0, 2.0), 0.25, 0.15, 0.15, person.helmet)
    brush.line([at(-0.24, 1.89), at(0.34, 1.98)], 0.06, person.helmet)
    draw_arm(brush, at(0.1, 1.46), person.front_hand, shirt, person.skin)
  })
}

fn draw_arm(brush: Brush, shoulder: Point, wrist: Point, sleeve: Color, skin: Color) {
  elbow = shoulder.mixed_with(wrist, 0.5) + at(0.05, -0.07)
  brush.line([elbow, wrist], 0.13, skin)
  brush.line([shoulder, elbow], 0.17, sleeve)
}
