// A game about throwing a line over a road, so that monkeys can cross it.
import icons { Icon }
import ./controls { Controls }
import ./game
import ./map { Stars, TrailMap }
import ./narration { aiming, caption_for, wind_report }
import ./progress { Throws, stars_for }
import ./report { Report }
import ./scene { Scene, cancel_drag }

view Page() {
  var shows_map = false

  <div class="game dark" on.keydown.escape={cancel_drag()}>
    <header>
      <h1>"A Line for the Monkeys"</h1>
      <button class="ghost" aria-label="Crossings" on.click={@shows_map = true}>
        <Icon name={icons.map}/>
        <span class="wide-only">"Crossings"</span>
      </button>
    </header>
    <main>
      <div class="stage">
        <Scene/>
        <Narrator/>
      </div>
      <div class="panel">
        <Brief/>
        <Controls/>
        <Report/>
      </div>
    </main>
    if @shows_map { <TrailMap on.close={@shows_map = false}/> }
  </div>
}

view Brief() {
  <section class="brief">
    <h2><span class="number">"{game.position + 1} "</span><span>{game.crossing.name}</span></h2>
    <p>{game.crossing.brief}</p>
    <ul class="facts">
      <li>"{game.crossing.species.kilograms} kg {game.crossing.species.label}"</li>
      if game.crossing.forest.wind != 0 {
        <li class="wind">{wind_report(game.crossing.forest.wind)}</li>
      }
      <li>{game.throws.with_noun("throw", "throws")}</li>
    </ul>
  </section>
}

view Narrator() {
  live caption = if game.stage is some(stage) and game.replay is some(replay) {
    caption_for(replay.attempt, stage)
  } else {
    aiming
  }

  <div class="narrator {@caption.mood.name}">
    <p role="status"><strong>{@caption.headline}</strong><span>{@caption.detail}</span></p>
    if game.is_won {
      <Stars count={stars_for(Throws(game.throws))}/>
      <button on.click={game.go_to(game.position)}>"Play again"</button>
      <button class="primary" autofocus on.click={game.go_to(game.position + 1)}>
        "Next crossing"
      </button>
    } else if game.offers_hint {
      <button on.click={game.take_aim(game.crossing.solution)}>"Let the chief aim"</button>
    }
  </div>
}
