// The two great trees, with the limbs and thickets that a throw can meet.
import math { tau }
import ../boughs { bough_to, on_trunk, perch_on }
import ../crossing { Crossing, side_at }
import ../forest { Thicket }
import ../limb { Bark, Limb, Side }
import ../path { curve }
import ../point { Point, at, toward }
import ./brush { view_top }
import ./color { Color, black, rgb }
import ./painter { Painter }

pub fn paint_trees(edit painter: Painter, crossing: Crossing) {
  is_weak = crossing.forest.limbs.map(limb => crossing.species.is_too_heavy_for(limb))
  for thicket in crossing.forest.thickets { paint_stalk(edit painter, thicket) }
  for i, limb in crossing.forest.limbs {
    paint_twigs(edit painter, limb, is_weak: is_weak[i])
    paint_wood(edit painter, bough_to(limb), 0.35 + 1.1 * limb.radius(), 1.1 * limb.radius())
  }

  for side in Side.all {
    paint_perch(edit painter, side)
    paint_top_boughs(edit painter, side)
    paint_trunk(edit painter, side)
    paint_crown(edit painter, side)
  }

  for thicket in crossing.forest.thickets { paint_thicket(edit painter, thicket) }
  for i, limb in crossing.forest.limbs {
    paint_limb(edit painter, limb)
    if is_weak[i] { paint_crack(edit painter, limb) }
  }
}

fn paint_wood(edit painter: Painter, line: [Point], first_width: F64, last_width: F64) {
  palette = painter.palette
  painter.brush.tapered(line, first_width, last_width, palette.wood.mixed_with(palette.shade, 0.4))
  upper = line.map(point => point + at(0.0, 0.2 * last_width))
  painter.brush.tapered(upper, 0.55 * first_width, 0.5 * last_width, palette.wood)
}

fn paint_trunk(edit painter: Painter, side: Side) {
  (brush, palette) = (painter.brush, painter.palette)
  dark = palette.wood.mixed_with(palette.shade, 0.4)
  foot = on_trunk(side, 0.0)
  brush.oval(foot + at(0.0, 0.1), 3.6, 0.45, 0.0, palette.shade.faded(0.5))
  brush.shape(grain(side, -1.0) + grain(side, 1.0).reversed(), dark)

  // The side that faces the road catches the light.
  lit_side = if side == :near { 1.0 } else { -1.0 }
  brush.shape(grain(side, -0.3 * lit_side) + grain(side, lit_side).reversed(), palette.wood)
  rim = palette.wood.mixed_with(palette.haze, 0.25)
  brush.shape(grain(side, 0.72 * lit_side) + grain(side, lit_side).reversed(), rim)
  for _ in 0..60 {
    start = painter.rng.below(42)
    furrow = grain(side, painter.between(-0.9, 0.9))
    brush.line(furrow[start..start + 3 + painter.rng.below(4)], 0.05, palette.shade.faded(0.25))
  }

  paint_vine(edit painter, side)
  for step in -4..=4 {
    tuft = foot + at(0.72 * F64(step), painter.between(-0.15, 0.1))
    green = palette.shade.mixed_with(palette.leaf, 0.35)
    painter.foliage(tuft, painter.between(0.55, 0.9), green, palette.leaf, leaf_size: 0.36)
  }
}

// A line up the trunk, from -1 at its left edge to 1 at its right. It flares out into the roots.
fn grain(side: Side, across: F64) -> List<Point> {
  List.filled_by(49, i => {
    y = view_top * F64(i) / 48.0
    half_width = 0.92 - 0.022 * y + 1.9 * (-0.85 * y).exp()
    on_trunk(side, y) + at(across * half_width, 0.0)
  })
}

fn paint_vine(edit painter: Painter, side: Side) {
  (brush, palette) = (painter.brush, painter.palette)
  for step in 0..110 {
    y = 0.8 + 0.18 * F64(step)

    // The vine winds up the trunk, so half of it is out of sight.
    if (0.9 * y).cos() < -0.2 { continue }
    stalk = on_trunk(side, y) + at((0.95 - 0.022 * y) * (0.9 * y).sin(), 0.0)
    color = palette.shade.mixed_with(palette.leaf, painter.between(0.45, 1.0))
    brush.leaf(stalk, stalk + toward(painter.between(0.0, tau)) * 0.45, color, plumpness: 0.55)
  }
}

fn paint_top_boughs(edit painter: Painter, side: Side) {
  for across in [-6.5, -3.5, 3.0, 6.0] {
    root = on_trunk(side, 21.5 - 0.4 * across.abs())
    tip = at(root.x + across, view_top)
    paint_wood(
      edit painter,
      curve(root, at(root.x + across * 0.3, view_top - 1.0), tip),
      0.55,
      0.15,
    )
  }
}

fn paint_crown(edit painter: Painter, side: Side) {
  (brush, palette) = (painter.brush, painter.palette)
  top = on_trunk(side, 19.0)
  lit = palette.leaf.mixed_with(palette.shade, 0.15)
  dark = palette.shade.mixed_with(palette.leaf, 0.12)
  outward = if side == :near { -1.0 } else { 1.0 }
  for step in 0..15 {
    across = outward * (10.5 - 1.2 * F64(step))
    center = at(top.x + across, view_top + painter.between(-1.0, 0.6) + 0.05 * across.abs())
    painter.foliage(center, painter.between(1.7, 2.5), dark, lit)
  }

  for _ in 0..5 {
    start = at(top.x + outward * painter.between(2.0, 9.5), view_top - 1.0)
    end = start + at(painter.between(-0.3, 0.3), -painter.between(2.0, 5.5))
    liana = curve(start, start.mixed_with(end, 0.5) + at(0.4, 0.0), end)
    brush.line(liana, 0.04, dark.faded(0.7))
    for stalk in liana {
      brush.leaf(stalk, stalk + toward(painter.between(3.4, 6.0)) * 0.32, dark.mixed_with(lit, 0.5))
    }
  }
}

fn paint_perch(edit painter: Painter, side: Side) {
  (brush, palette) = (painter.brush, painter.palette)
  perch = perch_on(side)
  paint_wood(edit painter, perch, 0.6, 0.18)
  tip = perch[perch.size - 1]
  for turn in [-0.7, 0.0, 0.7] { brush.leaf(tip, tip + toward(turn) * 0.7, palette.leaf) }
  if side == :near { return }
  for i in 4..perch.size {
    brush.leaf(perch[i], perch[i] + toward(painter.between(4.0, 5.8)) * 0.95, palette.leaf)
    for _ in 0..2 {
      fig = perch[i] + at(0.0, -0.38) + painter.scatter(0.24)
      brush.disc(fig, 0.16, rgb(0x8e2f6b).mixed_with(rgb(0xee6a55), painter.rng.float()))
      brush.disc(fig + at(-0.05, 0.05), 0.04, palette.sun.faded(0.7))
    }
  }
}

// A sound limb ends in a spray of leaves, and a weak one in bare twigs.
fn paint_twigs(edit painter: Painter, limb: Limb, is_weak: Bool) {
  (brush, palette) = (painter.brush, painter.palette)
  bough = bough_to(limb)
  onward = (limb.center - bough[bough.size - 2]).heading()
  for turn in [-0.5, 0.1, 0.7] {
    tip = limb.center + toward(onward + turn) * painter.between(0.9, 1.4)
    twig = curve(limb.center, limb.center + toward(onward) * 0.6, tip)
    brush.tapered(twig, 0.18, 0.03, palette.wood.mixed_with(palette.shade, 0.3))
    if is_weak { continue }
    for stalk in twig[7..] {
      color = palette.leaf.mixed_with(palette.shade, painter.between(0.1, 0.55))
      brush.leaf(stalk, stalk + toward(onward + turn + painter.between(-1.3, 1.3)) * 0.5, color)
    }
  }
}

table color_of(bark: Bark) -> Color {
  :smooth => rgb(0xeadfc2)
  :rough  => rgb(0xb9733b)
  :mossy  => rgb(0x86b83a)
}

// A limb keeps its colors at every time of day, since the player has to read them.
fn paint_limb(edit painter: Painter, limb: Limb) {
  (brush, color, radius) = (painter.brush, color_of(limb.bark), limb.radius())
  dark = color.mixed_with(black, 0.45)
  brush.disc(limb.center, radius + 0.04, color.mixed_with(black, 0.72))
  for step in 0..16 {
    outward = toward(tau * F64(step) / 16.0)
    edge = limb.center + outward * (radius - 0.03)
    match limb.bark {
      :smooth => continue
      :rough => brush.leaf(limb.center, edge + outward * 0.17, dark, plumpness: 0.3)
      :mossy => {
        brush.disc(edge, 0.11, dark.mixed_with(color, 0.4))
        beard = edge + at(0.0, -painter.between(0.2, 0.6))
        if outward.y < 0.0 { brush.line([edge, beard], 0.06, color.mixed_with(dark, 0.3)) }
      }
    }
  }

  brush.disc(limb.center, radius - 0.03, color)
  brush.disc(limb.center, radius * 0.66, color.mixed_with(dark, 0.4))
  brush.disc(limb.center, radius * 0.54, color)
  brush.disc(limb.center, radius * 0.22, color.mixed_with(dark, 0.6))
}

fn paint_crack(edit painter: Painter, limb: Limb) {
  zigzag = [at(0.25, 1.0), at(-0.2, 0.35), at(0.25, -0.05), at(-0.15, -0.5), at(0.0, -1.0)]
  painter.brush.line(
    zigzag.map(corner => limb.center + corner * limb.radius()),
    0.09,
    rgb(0x24120c),
  )
}

fn paint_stalk(edit painter: Painter, thicket: Thicket) {
  root = on_trunk(side_at(thicket.center.x), thicket.center.y - 3.0)
  pull = root.mixed_with(thicket.center, 0.5) + at(0.0, -0.8)
  paint_wood(edit painter, curve(root, pull, thicket.center), 0.3, 0.12)
}

fn paint_thicket(edit painter: Painter, thicket: Thicket) {
  palette = painter.palette
  dark = palette.leaf.mixed_with(palette.shade, 0.55)
  lit = palette.leaf.mixed_with(rgb(0xd3ee6b), 0.5)
  painter.foliage(thicket.center, thicket.radius, dark, lit, leaf_size: 0.5, squash: 1.0)
  for _ in 0..7 {
    flower = thicket.center + painter.scatter(thicket.radius * 0.85)
    for petal in 0..5 {
      painter.brush.leaf(
        flower,
        flower + toward(tau * F64(petal) / 5.0) * 0.2,
        rgb(0xff8fb1),
        plumpness: 0.7,
      )
    }
  }
}
