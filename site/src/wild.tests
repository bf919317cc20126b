import ./checks {
  Checked, check_every_run_of_tugs, every_aim, expect_cord_follows_weight,
  expect_limbs_on_their_trees, expect_no_weak_limb_beneath,
}
import ./cord { draped }
import ./limb { Bend, Turn }
import ./plain_cord { stays_clear }
import ./span { Span }

test "each limb on the trail is within 7.5 m of its own tree's trunk" {
  expect_limbs_on_their_trees(trail[each(0..trail.size)])
}

test "the first sixty wild crossings are crowded, differ from each other, and can be bridged" {
  set_time_limit(120s)
  var solutions = Set<Aim>()
  for position in trail.size..trail.size + 60 {
    crossing = crossing_at(position)
    expect crossing.forest.limbs.size >= 5
    expect crossing.forest.limbs.any(limb => limb.holds < crossing.species.kilograms)
    expect crossing.attempt(crossing.solution).is_crossed()
    expect_limbs_on_their_trees(crossing)
    wide = crossing.solution.nudged(degrees: 3, percent: -4)
    expect_cord_follows_weight(fly(crossing.forest, wide), crossing.forest)
    solutions.add(crossing.solution)
  }

  expect solutions.size > 45
  expect Weight.all.all(weight => solutions.any(aim => aim.weight == weight))
}

expect crossing_at(8).name == "The Last Muriquis"
expect crossing_at(20) == crossing_at(20)

// In each, the cord is straightening away from beneath a limb when it meets a further one, which
// holds it on. At position 276, the limb that it stays on is too weak for the monkeys.
test "a cord stays on a limb that it's about to leave, if another catches it first" {
  (position, aim, limbs_across) = each(
    (50, Aim { weight: :pebble, angle: 77, power: 93 }, "6.2 17.2 24.7 27.2"),
    (276, Aim { weight: :pebble, angle: 38, power: 99 }, "26.0 32.4"),
  )
  crossing = crossing_at(position)
  bends = crossing.attempt(aim).bends
  expect bends.map(bend => bend.limb.center.x.to_fixed(1)).join(" ") == limbs_across
  expect_cord_follows_weight(fly(crossing.forest, aim), crossing.forest)
}

// Ropes and limbs are outlined, so they're drawn touching when they're 14 cm apart.
test "the chief's bridge at Macaw Creek doesn't seem to rest on a cracked limb" {
  crossing = crossing_at(18)
  span = Span(crossing.attempt(crossing.solution).bridge else panic("the chief raised no bridge"))
  for limb in crossing.forest.limbs.filter(it => it.holds < crossing.species.kilograms) {
    expect stays_clear(span.line, [Limb { ..limb, center: limb.center + at(0.0, 0.15) }])
  }
}

// Whether or not a throw can raise it, a bridge might run between any two sound limbs.
test "in any wild crossing, no bridge that they'd trust seems to rest on a weak limb" (
  beyond: u16,
) {
  set_time_limit(120s)
  crossing = crossing_at(trail.size + Int(beyond))
  (limbs, kilograms) = (crossing.forest.limbs, crossing.species.kilograms)
  bends = limbs
    .filter(limb => limb.holds >= kilograms)
    .flat_map(limb => Turn.all.map(turn => Bend { limb, turn, degrees: 0 }))

  for first in bends {
    for last in bends.filter(bend => bend.limb != first.limb) {
      // Its ends carry straight on for a while, so that it hardly bends.
      onward = last.limb.center - first.limb.center
      rope = draped(first.limb.center - onward, [first, last], last.limb.center + onward)
      line = rope.points()
      if stays_clear(line[1..line.size - 1], limbs) {
        expect_no_weak_limb_beneath(rope, limbs, kilograms)
      }
    }
  }
}

test "in any wild crossing, any run of tugs leaves a sound cord, and a sound bridge or none" (
  beyond: u16,
  aim: Aim,
) {
  set_time_limit(120s)
  crossing = crossing_at(trail.size + Int(beyond))
  var checked = Checked {}

  // Most drawn aims catch nothing, but one that's harder than the chief's goes too far.
  for thrown in [aim, Aim { ..crossing.solution, power: 100 }] {
    check_every_run_of_tugs(crossing.attempt(thrown), edit checked)
  }
}

// A number that changes with a crossing's name or limbs, or with the outcome of any of these
// throws.
fn fingerprint(crossing: Crossing, stride: Int) -> Int {
  var facts = "{crossing.name} {crossing.species.name}"
  for limb in crossing.forest.limbs {
    facts.add(
      " {limb.center.x.to_fixed(3)} {limb.center.y.to_fixed(3)} {limb.holds} {limb.bark.name}"
    )
  }

  for aim in every_aim() {
    if (aim.angle + aim.power) % stride != 0 { continue }
    attempt = crossing.attempt(aim)
    facts.add(" {attempt.height} {attempt.slid} {attempt.is_crossed()}")
    for bend in attempt.bends {
      facts.add(" {bend.limb.holds} {bend.turn.name} {bend.degrees}")
    }
  }

  var hash = 0
  for byte in facts.bytes { hash = (hash * 257 + Int(byte)) % 1_000_000_007 }
  hash
}

// These were worked out by the game as it was before there were tugs. Saved stars rely on them.
const old_fingerprints = [
  722498525, 558584894, 70855199, 486513012, 865177652, 719479983, 374221129, 441589806, 877280229,
  449816998, 415071309, 286126755, 538614174, 129300696, 894919703, 280787387, 411346007, 723413760,
  285171676, 808440517,
]

test "a numbered crossing keeps its limbs, and the outcome of each throw" {
  set_time_limit(120s)
  position = each(0..old_fingerprints.size)
  stride = if position < trail.size { 1 } else { 5 }
  expect fingerprint(crossing_at(position), stride) == old_fingerprints[position]
}
