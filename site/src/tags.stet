// The labels on the limbs. They're text over the canvas, so they stay legible at any size.
import ./art/brush { share_of_view }
import ./forest { forest_width }
import ./game
import ./limb { Limb }
import ./point { Point, at }

// On a small phone, where it's largest beside the forest, a tag is up to this many meters tall.
const tallest_tag = 1.8

// A tag keeps this far from the middle of a dangling weight.
const weight_room = 0.5

fn top_of_tag(limb: Limb) -> Point { limb.center - at(0.0, limb.radius() + 0.3) }

// How far to the right of this tag's middle the weight comes to rest, if they're level.
fn weight_beside(top: Point) -> F64? {
  if game.stage is none or not game.has_landed { return none }
  weight = (try game.replay).attempt.resting_place()
  if not (-weight_room < top.y - weight.y < tallest_tag + weight_room) { return none }
  weight.x - top.x
}

fn percent_of_view(meters: F64) -> F64 { 100.0 * meters / forest_width }

// The numbers that the report gives to this limb's bends. A cord may come back to a limb.
fn bend_numbers(limb: Limb) -> List<Int> {
  if game.stage is none or not game.has_landed { return [] }
  replay = game.replay else return []
  var numbers = List<Int>()
  for i, bend in replay.attempt.bends {
    if bend.limb == limb { numbers.push(i + 1) }
  }

  numbers
}

pub view Tags() {
  <ul class="tags" aria-label="What each limb holds">
    for i, limb in game.crossing.forest.limbs key i {
      (across, down) = share_of_view(top_of_tag(limb))
      weight = weight_beside(top_of_tag(limb))
      <li
        class.weak={game.crossing.species.is_too_heavy_for(limb)}
        class.keeps-left={weight is some(meters) and meters >= 0.0}
        class.keeps-right={weight is some(meters) and meters < 0.0}
        style.--room="{percent_of_view((weight else 0.0).abs() - weight_room)}cqw"
        style.left="{100.0 * across}%"
        style.top="{100.0 * down}%"
      >
        for number in bend_numbers(limb) { <span class="order">{number}</span> }
        <span>{limb.holds}<span class="unit">" kg"</span></span>
      </li>
    }
  </ul>
}
