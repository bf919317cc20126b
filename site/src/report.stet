// The tug of war between the weight and the limbs, bend by bend.
import ./attempt { Attempt }
import ./friction { Centimeters, beats_friction, friction, friction_of }
import ./game
import ./limb { Bark }
import ./narration { distance }

// A full bar stands for this many grams, unless the friction is greater still.
const full_bar = 550

pub view Report() {
  <section class="report" aria-label="The cord">
    if game.replay is some(replay) and game.has_landed and not replay.attempt.bends.is_empty() {
      <Ledger attempt={replay.attempt} slid={replay.slid(game.seconds)}/>
    } else {
      <Legend/>
    }
  </section>
}

view Ledger(attempt: Attempt, slid: Centimeters) {
  live pull = attempt.weight.grams
  live total = friction(attempt.bends, slid)
  live scale = max(full_bar, @total)

  <Bar label="Pull" kind="pull" grams={@pull} scale={@scale}/>
  <Bar
    label="Friction"
    kind={if beats_friction(attempt.weight, attempt.bends, slid) { "losing" } else { "holding" }}
    grams={@total}
    scale={@scale}
  />
  <ol class="bends">
    for i, bend in attempt.bends key i {
      <li class.weak={attempt.species.is_too_heavy_for(bend.limb)}>
        <span class="order">{i + 1}</span>
        <span>"{bend.limb.bark.label}, {bend.degrees}° bend, holds {bend.limb.holds} kg"</span>
        <b>"{friction_of(bend)} g"</b>
      </li>
    }
  </ol>
  <p class="sawing">
    <span>"Sawing in, after {distance(slid)}"</span>
    <b>"{@total - friction(attempt.bends, 0)} g"</b>
  </p>
}

view Bar(label: Str, kind: Literal, grams: Int, scale: Int) {
  <div class="bar {kind}">
    <span>{label}</span>
    <div class="track"><div style.width="{100.0 * F64(grams) / F64(scale)}%"></div></div>
    <b>"{grams} g"</b>
  </div>
}

view Legend() {
  <h3>"Reading the limbs"</h3>
  <ul class="legend">
    for bark in Bark.all {
      <li>
        <span class="limb limb-{bark.name}"></span>
        <span>"{bark.label} bark"</span>
        <b>"{bark.grip} g"</b>
      </li>
    }
    <li><span class="limb limb-cracked"></span><span>"Cracked: too weak for this troop"</span></li>
  </ul>
  <small>
    "That's the friction for each 10° of a bend, and just touching a limb counts as 25°."
  </small>
}
