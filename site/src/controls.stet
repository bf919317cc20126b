// The choice of weight, the aim, and the buttons that throw and tug.
import ./aim { highest_angle, least_power, lowest_angle }
import ./game
import ./narration { tug_plan }
import ./presses
import ./slider { Slider }
import ./weight { Weight }

pub fn nudge(degrees: Int = 0, percent: Int = 0) {
  game.take_aim(game.aim.nudged(degrees: degrees, percent: percent))
}

pub view Controls() {
  <section class="controls" aria-label="Your throw">
    <div class="weights" role="group" aria-label="Weight">
      for weight in Weight.all {
        <button
          class="plain"
          aria-label="{weight.label}, {weight.grams} g"
          aria-pressed={weight == game.aim.weight}
          disabled={not game.can_aim}
          on.click={game.choose(weight)}
        >
          <span class="bag bag-{weight.name}"></span>
          <b>"{weight.grams} g"</b>
          <small>{weight.label}</small>
        </button>
      }
    </div>
    <Slider
      label="Angle"
      unit="°"
      amount={game.aim.angle}
      least={lowest_angle}
      most={highest_angle}
      on.nudge={nudge(degrees: value)}
    />
    <Slider
      label="Power"
      unit="%"
      amount={game.aim.power}
      least={least_power}
      most={100}
      on.nudge={nudge(percent: value)}
    />
    <div class="moves">
      <button
        class="throw"
        class.primary={game.can_aim}
        disabled={game.is_won}
        on.click={presses.throw_or_skip()}
      >
        if game.is_watching { "Skip ahead" } else { "Throw" }
      </button>
      if game.offers_tug {
        <button class="tug" aria-describedby="tug-plan" on.click={presses.tug()}>"Tug back"</button>
      }
    </div>
    if game.offers_tug and game.replay is some(replay) {
      plan = tug_plan(replay.attempt, game.aim.weight)
      <div class="tug-plan" id="tug-plan" aria-live="polite">
        <span class="bag bag-{replay.attempt.weight_to_tug(game.aim.weight).name}"></span>
        <p><b>{plan.headline}</b><span>{plan.detail}</span></p>
      </div>
    }
  </section>
}
