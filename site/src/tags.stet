// The labels on the limbs. They're text over the canvas, so they stay legible at any size.
import ./art/brush { share_of_view }
import ./game
import ./limb { Limb }
import ./point { at }

// The numbers that the report gives to this limb's bends. A cord may come back to a limb.
fn bend_numbers(limb: Limb) -> List<Int> {
  if game.stage is none or not game.has_landed { return [] }
  replay = game.replay else return []
  var numbers = List<Int>()
  for i, bend in replay.attempt.bends {
    if bend.limb == limb { numbers.push(i + 1) }
  }

  numbers
}

pub view Tags() {
  <ul class="tags" aria-label="What each limb holds">
    for i, limb in game.crossing.forest.limbs key i {
      (across, down) = share_of_view(limb.center - at(0.0, limb.radius() + 0.3))
      <li
        class.weak={game.crossing.species.is_too_heavy_for(limb)}
        style.left="{100.0 * across}%"
        style.top="{100.0 * down}%"
      >
        for number in bend_numbers(limb) { <span class="order">{number}</span> }
        <span>{limb.holds}<span class="unit">" kg"</span></span>
      </li>
    }
  </ul>
}
