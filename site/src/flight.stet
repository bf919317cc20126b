// A throw, from the hand until the weight hangs still. The weight flies on a slack cord until it
// has dropped clear of the limbs. Then the thrower checks the cord, and the weight swings in to
// hang beneath the last limb. A tug ends in the same way, once the crew has drawn the weight back
// over that limb and let it go.
import math { pi }
import ./aim { Aim, gravity }
import ./cord { Cord, Wrap }
import ./forest { Forest, forest_width, hand }
import ./limb { Limb }
import ./path { spaced_along }
import ./point { Point, at, toward }
import ./weight { Weight }

pub const frames_a_second = 60
pub const bag_radius = 0.2

// At this rate, the fastest weight moves less than half of the thinnest limb's radius in a step.
const steps_a_frame = 4
const step_seconds = 1.0 / F64(frames_a_second * steps_a_frame)

// No throw that's been tried at a crossing lasts half as long, but this makes sure that all end.
pub const most_frames = 20 * frames_a_second

// A bag of shot keeps only this share of its speed into a limb.
const bounciness = 0.3

// These two are forces, so they move a light weight more than a heavy one.
const leaf_drag = 190.0
const wind_push = 14.0

// The crew draws a weight up the cord and eases it over a limb at these speeds, in meters a second.
const drawing_speed = 7.0
const easing_speed = 2.5

// A weight that's drawn over a limb clears it by this much.
const clearance = 0.05

// The weight is being drawn by the crew, or is loose in the air, or is swinging in.
pub type Motion = drawn | loose | checked

pub data Frame { cord: Cord, motion: Motion, is_in_leaves: Bool, has_knocked: Bool }

pub data Flight { frames: List<Frame> } where 0 < frames.size <= most_frames

pub fn Flight.cord(self) -> read Cord { @frames[@frames.size - 1].cord }

pub fn fly(forest: Forest, aim: Aim) -> Flight {
  // The cord runs from the thrower's hand, and catches on no limbs but this forest's.
  claim every frame in result.frames {
    identical(frame.cord.start, hand) and frame.cord.touches_only(forest.limbs)
  }

  let_go(forest, Bag(aim), Cord(hand), [])
}

// Draws the weight up from `place`, which is straight below the cord's end, and over the last limb.
pub fn tug(forest: Forest, weight: Weight, hanging: Cord, place: Point) -> Flight {
  require hanging.wraps.size > 0

  // It's still the same cord, and it catches on no limbs but this forest's.
  claim every frame in result.frames {
    identical(frame.cord.start, hanging.start)
      and if hanging.touches_only(forest.limbs) { frame.cord.touches_only(forest.limbs) }
  }

  var cord = hanging
  var frames = List<Frame>()
  for step, next in way_over(hanging.wraps[hanging.wraps.size - 1], place) {
    cord.follow(next, forest.limbs)
    if step % steps_a_frame != 0 { continue }
    is_in_leaves = forest.has_leaves_at(next)
    frames.push(Frame { cord, motion: :drawn, is_in_leaves, has_knocked: false })
  }

  bag = Bag { grams: F64(weight.grams), velocity: at(0.0, 0.0), place: cord.end }
  let_go(forest, bag, cord, frames)
}

// Where the weight is at each step, until it's level with the limb on the other side.
fn way_over(wrap: Wrap, place: Point) -> List<Point> {
  orbit = wrap.limb.radius() + bag_radius + clearance
  hanging_side = wrap.turn.sign()

  // The weight meets the limb this many radians below its middle, and rolls around it from there.
  meeting = (wrap.limb.radius() / orbit).acos()
  steps = (orbit * (meeting + pi) / (easing_speed * step_seconds)).to_int()
    else panic("a limb has a size")
  around = List.filled_by(steps + 1, step => {
    outward = toward((meeting + pi) * F64(step) / F64(steps) - meeting) * orbit
    wrap.limb.center + at(hanging_side * outward.x, outward.y)
  })

  spaced_along([place, around[0]], drawing_speed * step_seconds) + around
}

// Adds frames to those that there are, until the weight is still.
fn let_go(forest: Forest, released: Bag, take cord: Cord, take frames: List<Frame>) -> Flight {
  var bag = released
  loop {
    frames.push(Frame {
      cord,
      motion: if bag.is_checked { :checked } else { :loose },
      is_in_leaves: forest.has_leaves_at(bag.place),
      has_knocked: replace(edit bag.has_knocked, false),
    })

    if bag.is_still or frames.size == most_frames { return Flight { frames } }
    for _ in 0..steps_a_frame {
      bag.step(forest, cord)
      cord.follow(bag.place, forest.limbs)
    }
  }
}

// The start of a throw, as far as its peak or the first limb that it strikes.
pub fn climb(forest: Forest, aim: Aim) -> List<Point> {
  var bag = Bag(aim)
  var places: List<Point> = [hand]
  while bag.velocity.y > 0.0 and not bag.has_knocked {
    for _ in 0..steps_a_frame { bag.fall(forest) }
    places.push(bag.place)
  }

  places
}

type Bag {
  grams: F64,
  velocity: Point,
  place: Point = hand,
  has_knocked: Bool = false,
  is_checked: Bool = false,
  is_still: Bool = false,
}

fn Bag.new(aim: Aim) -> Bag {
  Bag { grams: F64(aim.weight.grams), velocity: aim.velocity() }
}

fn Bag.step(edit self, forest: Forest, cord: Cord) {
  if @is_still { return }
  if cord.wraps.is_empty() {
    @is_checked = false
  } else if not @is_checked and @velocity.y < 0.0 and @is_below_limbs(forest, cord) {
    @is_checked = true
    @velocity.x *= 0.4
  }

  if @is_checked { @swing(forest, cord) } else { @fall(forest) }
}

// Whether it could swing in and then slide to the ground without touching a limb.
fn Bag.is_below_limbs(self, forest: Forest, cord: Cord) -> Bool {
  leftmost = min(@place.x, cord.plumb_line()) - 2.5
  forest.limbs.all(limb => limb.center.x < leftmost or @place.y < limb.center.y - 1.2)
}

fn Bag.fall(edit self, forest: Forest) {
  var push = at(wind_push * F64(forest.wind) / @grams, -gravity)
  if forest.has_leaves_at(@place) { push -= @velocity * (leaf_drag / @grams) }
  @move(push, forest)
  if @place.y <= bag_radius {
    @place.y = bag_radius
    @is_still = true
  }
}

// The thrower takes in the slack as it swings, so it moves like a damped spring and stays level.
fn Bag.swing(edit self, forest: Forest, cord: Cord) {
  offset = @place.x - cord.plumb_line()
  is_clear = @is_below_limbs(forest, cord)
  if is_clear and offset.abs() < 0.03 and @velocity.length() < 0.2 {
    // Even this last small move can change the last limb, so it's still only once it hasn't.
    @place.x = cord.plumb_line()
    @is_still = offset == 0.0
    return
  }

  sinking = if is_clear { 0.0 } else { 4.0 }
  @move(at(-22.0 * offset - 5.5 * @velocity.x, -16.0 * (@velocity.y + sinking)), forest)
}

fn Bag.move(edit self, push: Point, forest: Forest) {
  @velocity += push * step_seconds
  @place += @velocity * step_seconds
  for limb in forest.limbs { @bounce_off(limb) }

  // The jungle at each edge of the picture is too thick to throw through.
  inside = @place.x.clamp(0.5, forest_width - 0.5)
  if inside != @place.x {
    @place.x = inside
    @velocity.x = 0.0
  }
}

fn Bag.bounce_off(edit self, limb: Limb) {
  touching = limb.radius() + bag_radius
  distance = limb.center.distance_to(@place)
  if distance >= touching { return }

  outward = (@place - limb.center) / distance
  @place = limb.center + outward * touching
  impact = -@velocity.dot(outward)
  if impact > 0.0 { @velocity += outward * (impact * (1.0 + bounciness)) }
  if impact > 1.0 { @has_knocked = true }
}
