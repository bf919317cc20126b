// The choice of weight, the aim, and the button that throws.
import ./aim { Aim, highest_angle, least_power, lowest_angle }
import ./game
import ./scene { let_fly }
import ./weight { Weight }

pub fn choose(weight: Weight) { game.take_aim(Aim { ..game.aim, weight }) }

pub fn nudge(degrees: Int = 0, percent: Int = 0) {
  game.take_aim(game.aim.nudged(degrees: degrees, percent: percent))
}

pub fn throw_or_skip() {
  if game.is_watching { game.skip_ahead() } else { let_fly() }
}

pub view Controls() {
  <section class="controls" aria-label="Your throw">
    <div class="weights" role="group" aria-label="Weight">
      for weight in Weight.all {
        <button
          class="plain"
          aria-label="{weight.label}, {weight.grams} g"
          aria-pressed={weight == game.aim.weight}
          disabled={not game.can_aim}
          on.click={choose(weight)}
        >
          <span class="bag bag-{weight.name}"></span>
          <b>"{weight.grams} g"</b>
          <small>{weight.label}</small>
        </button>
      }
    </div>
    <Slider
      label="Angle"
      unit="°"
      amount={game.aim.angle}
      least={lowest_angle}
      most={highest_angle}
      on.nudge={nudge(degrees: value)}
    />
    <Slider
      label="Power"
      unit="%"
      amount={game.aim.power}
      least={least_power}
      most={100}
      on.nudge={nudge(percent: value)}
    />
    <button
      class="throw"
      class.primary={game.can_aim}
      disabled={game.is_won}
      on.click={throw_or_skip()}
    >
      if game.is_watching { "Skip ahead" } else { "Throw" }
    </button>
  </section>
}

// A slider that has the focus keeps the arrow keys for itself.
view Slider(label: Str, unit: Str, amount: Int, least: Int, most: Int, on.nudge: Int) {
  <div class="slider">
    <span>{label}</span>
    <input
      type="range"
      aria-label={label}
      min={least}
      max={most}
      value={amount}
      disabled={not game.can_aim}
      on.keydown={if event.key.starts_with("Arrow") { event.stop_propagation() }}
      on.input={on.nudge(value - amount)}
    />
    <b>"{amount}{unit}"</b>
  </div>
}
