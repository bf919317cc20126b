// The crossings past the end of the trail. Each is grown around a throw: sound limbs go just under
// its arc, and weak ones go wherever a worse throw would find them.
import random { Rng }
import ./aim { Aim, aim_at }
import ./cord { stretch_between }
import ./crossing { Crossing, Sky, side_at, trunk_x }
import ./flight { fly }
import ./forest { Forest, Thicket }
import ./limb { Bark, Kilograms, Limb, Turn }
import ./monkeys { Species }
import ./point { Point, at }
import ./trail { trail }
import ./weight { Weight }

const adjectives: List<Text> = ["Toucan", "Orchid", "Jaguar", "Sloth", "Macaw", "Kapok", "Tapir"]
const places: List<Text> = ["Gap", "Cutting", "Creek", "Rise", "Gully", "Pass", "Grove", "Bend"]

// The lightest monkeys are left out, since hardly any limb is too weak for them.
const troops = [Species.capuchin, Species.howler, Species.spider_monkey, Species.muriqui]

// A bridge is drawn with thick rope, so it seems to rest on a limb that it clears by less than
// this.
const least_clearance = 0.2

pub fn crossing_at(position: Size) -> Crossing {
  if position < trail.size { trail[position] } else { wild_crossing(position) }
}

// The same position always gives the same crossing, so that friends can compare their throws.
fn wild_crossing(position: Size) -> Crossing {
  claim result.attempt(result.solution).is_crossed()

  var rng = random.new(position)
  loop {
    crossing = propose(edit rng, position)
    if is_fair(crossing) { return crossing }
  }
}

// A fair crossing forgives a throw that's a little off, but not one that's far off.
fn is_fair(crossing: Crossing) -> Bool {
  aim = crossing.solution
  near_misses = [
    aim.nudged(degrees: 1),
    aim.nudged(degrees: -1),
    aim.nudged(percent: 1),
    aim.nudged(percent: -1),
  ]
  crossing.attempt(aim).is_crossed()
    and near_misses.all(other => crossing.attempt(other).is_crossed())
    and not crossing.attempt(Aim { weight: :lime, angle: 62, power: 100 }).is_crossed()
}

fn propose(edit rng: Rng, position: Size) -> Crossing {
  species = troops[rng.below(troops.size)]
  weight = Weight.all[rng.below(Weight.all.size)]
  solution = aim_at(at(between(edit rng, 18.0, 23.0), between(edit rng, 14.5, 21.0)), weight)
  var forest = Forest { limbs: [], wind: if rng.chance(0.4) { 4 * rng.between(-4, 4) } else { 0 } }
  for x in [between(edit rng, 5.0, 17.0), between(edit rng, 23.0, 36.0)] {
    center = at(x, between(edit rng, 15.0, 19.5))
    if rng.chance(0.6) {
      forest.thickets.push(Thicket { center, radius: between(edit rng, 1.5, 2.2) })
    }
  }

  arc = fly(forest, solution).frames.map(frame => frame.cord.end)
  grow_limbs(edit rng, edit forest, arc, species)

  // The monkeys mustn't be seen to cross a bridge that seems to rest on a weak limb.
  sound = forest.limbs.filter(limb => not species.is_too_heavy_for(limb))
  forest.limbs.retain(limb => not (species.is_too_heavy_for(limb) and is_skimmed(limb, sound)))
  Crossing {
    name: "{adjectives[position % adjectives.size]} {places[position % places.size]}",
    brief: "Nobody has surveyed this stretch of road. Read the limbs, and choose your weight.",
    species,
    sky: Sky.all[position % Sky.all.size],
    forest,
    solution,
  }
}

fn grow_limbs(edit rng: Rng, edit forest: Forest, arc: [Point], species: Species) {
  for x in [between(edit rng, 12.5, 17.0), between(edit rng, 23.0, 27.5)] {
    passing = arc.first_where(point => point.x >= x) else return
    grow(edit rng, edit forest, passing - at(0.0, 1.9), species.kilograms + rng.below(5))
    grow(edit rng, edit forest, passing + at(0.0, 2.3), 1 + rng.below(species.kilograms - 1))
  }

  for _ in 0..40 {
    center = at(between(edit rng, 5.0, 36.0), between(edit rng, 9.0, 20.5))
    is_clear_of_arc = arc.all(point => point.distance_to(center) > 1.7)
    if forest.limbs.size < 11 and is_clear_of_arc {
      grow(edit rng, edit forest, center, 1 + rng.below(species.kilograms + 1))
    }
  }
}

// Adds a limb, unless it would be out of a tree's reach or crowd something else.
fn grow(edit rng: Rng, edit forest: Forest, center: Point, holds: Int) {
  side = side_at(center.x)
  has_room = 2.3 <= (center.x - trunk_x(side)).abs() <= 7.5
    and 9.0 <= center.y <= 21.0
    and forest.limbs.all(other => other.center.distance_to(center) > 3.2)
    and forest.thickets.all(thicket => thicket.center.distance_to(center) > thicket.radius + 1.0)
  if not has_room { return }
  forest.limbs.push(Limb {
    center,
    holds: Kilograms(holds),
    bark: Bark.all[rng.below(Bark.all.size)],
    side,
  })
}

// Whether a bridge between two of these supports could pass just above the limb, without bending.
fn is_skimmed(limb: Limb, supports: [Limb]) -> Bool {
  ends = supports.flat_map(support => Turn.all.map(turn => (support, turn)))
  for (left, leaving) in ends {
    for (right, arriving) in ends {
      if left == right { continue }
      (from, to) = stretch_between(left, leaving, right, arriving)
      if from.x > to.x { continue }
      is_beneath = (limb.center - from).dot((to - from).turned_left()) < 0.0

      // A cord can dip a hair into a limb without catching.
      clearance = limb.center.distance_to_segment(from, to) - limb.radius()
      if is_beneath and -0.001 < clearance < least_clearance { return true }
    }
  }

  false
}

fn between(edit rng: Rng, low: F64, high: F64) -> F64 { low + (high - low) * rng.float() }
