// The monkeys. Each is drawn about a meter tall with its feet at the origin, and then placed.
import math { pi }
import ../monkeys { Species }
import ../point { Point, at, toward }
import ../troop { Monkey, Pose }
import ./brush { Brush }
import ./color { Color, black, rgb, white }

// The ruff is the fur around the face.
data Coat { fur: Color, ruff: Color, face: Color, eye_size: F64 = 0.03 }

table coat_of(species: Species) -> Coat {
  :tamarin       => Coat { fur: rgb(0xf08a1d), ruff: rgb(0xffb13d), face: rgb(0xc79a86) }
  :night_monkey  => Coat { fur: rgb(0x9b8f80), ruff: rgb(0xc9a06c), face: rgb(0xf5eedd), eye_size: 0.055 }
  :capuchin      => Coat { fur: rgb(0x2e2420), ruff: rgb(0xf4e8c8), face: rgb(0xe8b49c) }
  :howler        => Coat { fur: rgb(0xa8431c), ruff: rgb(0x7d2d14), face: rgb(0x8a7068) }
  :spider_monkey => Coat { fur: rgb(0x262228), ruff: rgb(0x3a333a), face: rgb(0xeda08c) }
  :muriqui       => Coat { fur: rgb(0xd9bd8b), ruff: rgb(0xf0dfb8), face: rgb(0x7d6a66) }
}

const ink = rgb(0x1b1210)

pub fn draw_monkey(brush: Brush, species: Species, monkey: Monkey, clock: F64, has_baby: Bool) {
  coat = coat_of(species)
  size = 1.25 + 0.035 * F64(species.kilograms)
  if monkey.pose is :running(heading, distance) {
    facing = if heading.cos() < 0.0 { -1.0 } else { 1.0 }
    tilt = if facing < 0.0 { heading - pi } else { heading }
    brush.placed(monkey.place, size, tilt: tilt, facing: facing, () => {
      draw_running(brush, coat, 2.6 * distance)
      if has_baby { draw_baby(brush, coat, at(-0.05, 0.72)) }
    })
  } else {
    brush.placed(monkey.place, size, () => {
      if has_baby { draw_baby(brush, coat, at(-0.3, 0.52)) }
      draw_sitting(brush, coat, monkey.pose, clock)
    })
  }
}

fn draw_running(brush: Brush, coat: Coat, stride: F64) {
  bounce = at(0.0, 0.04 * (2.0 * stride).sin())
  (hip, shoulder) = (at(-0.25, 0.42) + bounce, at(0.22, 0.45) + bounce)
  shadowed = coat.fur.mixed_with(black, 0.3)
  draw_leg(brush, hip, stride + pi, shadowed)
  draw_leg(brush, shoulder, stride, shadowed)
  draw_tail(brush, hip, 2.6 + 0.15 * stride.sin(), -1.0, coat.fur)
  brush.oval(hip.mixed_with(shoulder, 0.5), 0.38, 0.17, 0.05, coat.fur)
  draw_leg(brush, hip, stride, coat.fur)
  draw_leg(brush, shoulder, stride + pi, coat.fur)
  draw_head(brush, coat, shoulder + at(0.22, 0.15), 0.06)
}

fn draw_leg(brush: Brush, joint: Point, stride: F64, color: Color) {
  foot = at(joint.x + 0.24 * stride.sin(), 0.03 + max(0.14 * stride.cos(), 0.0))
  brush.line([joint, joint.mixed_with(foot, 0.5) + at(-0.07, 0.0), foot], 0.1, color)
}

fn draw_sitting(brush: Brush, coat: Coat, pose: Pose, clock: F64) {
  draw_tail(brush, at(-0.12, 0.08), 4.3 + 0.22 * (1.3 * clock).sin(), 1.0, coat.fur)
  brush.oval(at(0.0, 0.31), 0.22, 0.33, 0.0, coat.fur)
  brush.oval(at(0.04, 0.33), 0.11, 0.2, 0.0, coat.fur.mixed_with(coat.ruff, 0.55))
  limbs = coat.fur.mixed_with(black, 0.18)
  brush.line([at(-0.1, 0.1), at(-0.24, 0.24), at(-0.17, -0.03)], 0.1, limbs)
  brush.line([at(0.1, 0.1), at(0.28, 0.24), at(0.22, -0.03)], 0.1, limbs)

  glance = if pose == :alarmed { (9.0 * clock).sin() } else { (0.6 * clock).sin() }
  head = at(0.03, 0.75)
  draw_head(brush, coat, head, 0.045 * glance)

  paw = match pose {
    :feasting => at(0.17, 0.54 + 0.07 * (5.0 * clock).sin())
    :puzzled => at(0.2, 0.92 + 0.03 * (10.0 * clock).sin())
    :alarmed => at(0.45, 0.85)
    else => at(0.12, 0.16)
  }

  brush.line([at(0.14, 0.5), at(0.32, 0.25).mixed_with(at(0.4, paw.y), 0.5), paw], 0.085, limbs)
  if pose == :feasting { brush.disc(paw, 0.1, rgb(0xd8476b)) }
  if pose == :alarmed or pose == :puzzled { draw_thought(brush, head + at(0.0, 0.62), pose) }
}

// A tail curls more and more tightly toward its tip.
fn draw_tail(brush: Brush, root: Point, first_heading: F64, curl: F64, color: Color) {
  var points: List<Point> = [root], heading = first_heading
  for i in 0..16 {
    points.push(points[i] + toward(heading) * (0.1 - 0.004 * F64(i)))
    heading += curl * 0.0042 * F64(i * i)
  }

  brush.line(points, 0.075, color)
}

fn draw_head(brush: Brush, coat: Coat, center: Point, glance: F64) {
  for side in [-1.0, 1.0] { brush.disc(center + at(0.21 * side, 0.03), 0.06, coat.face) }
  brush.disc(center, 0.21, coat.fur)
  face = center + at(glance, -0.02)
  brush.disc(face.mixed_with(center, 0.4), 0.185, coat.ruff)
  brush.oval(face + at(0.0, -0.06), 0.095, 0.08, 0.0, coat.face)
  for side in [-1.0, 1.0] { brush.disc(face + at(0.06 * side, 0.03), 0.082, coat.face) }
  for side in [-1.0, 1.0] {
    brush.disc(face + at(0.062 * side, 0.03), coat.eye_size, ink)
  }

  brush.line([face + at(-0.03, -0.08), face + at(0.03, -0.08)], 0.018, ink)
}

fn draw_baby(brush: Brush, coat: Coat, place: Point) {
  brush.placed(place, 0.6, () => {
    brush.oval(at(0.0, -0.25), 0.2, 0.26, 0.0, coat.fur.mixed_with(white, 0.15))
    draw_head(brush, coat, at(0.0, 0.08), 0.0)
  })
}

// A bubble with an exclamation mark or a question mark in it.
fn draw_thought(brush: Brush, center: Point, pose: Pose) {
  brush.placed(center, 1.0, () => {
    brush.disc(at(0.0, 0.0), 0.29, white)
    brush.shape([at(-0.1, -0.24), at(0.1, -0.24), at(0.0, -0.38)], white)
    color = if pose == :alarmed { rgb(0xd92d1c) } else { ink }
    hook = [at(-0.09, 0.11), at(-0.03, 0.18), at(0.07, 0.16), at(0.09, 0.08), at(0.0, 0.01)]
    if pose == :puzzled { brush.line(hook, 0.06, color) }
    brush.line([at(0.0, if pose == :alarmed { 0.17 } else { 0.01 }), at(0.0, -0.04)], 0.07, color)
    brush.disc(at(0.0, -0.16), 0.045, color)
  })
}
