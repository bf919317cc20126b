// A game about throwing a line over a road, so that monkeys can cross it.
import icons { Icon }
import widgets/shortcuts
import ./controls { Controls, nudge }
import ./drag
import ./game
import ./help { Help }
import ./keys { commands }
import ./map { Stars, TrailMap }
import ./narration { advice, aiming, caption_for, caption_for_neighbors, wind_report }
import ./presses
import ./progress { Throws, stars_for }
import ./report { Report }
import ./scene { Scene }
import ./shield { Shield }
import ./sound
import ./visit { Visit }

// Nothing writes to the browser's storage but a win and the mute button.
claim never uses Storage.set except [game.save_win, sound.toggle]

// Every throw and tug is the player's, so a visit can't be won by any other.
claim never uses Visit.throw except [game.throw]
claim never uses Visit.tug except [game.tug]

// No throw leaves a drag behind it, and no throw, tug or skip gets around the guards against stray
// presses.
claim never uses game.throw except [presses.throw]
claim never uses game.tug except [presses.tug]
claim never uses game.skip_ahead except [presses.skip_ahead]

// Only a press on the picture reels the cord in without changing the aim.
claim never uses game.reel_in except [presses.press_picture]

type Overlay = map | help

var overlay: Overlay? = none
var listener = shortcuts.Listener()

fn show(wanted: Overlay) {
  drag.call_off()
  @overlay = wanted
}

fn obey(event: KeyEvent) {
  shield.take_key(event)
  order = @listener.press(event, commands) else return
  match order {
    :throw => if not presses.is_held_down(event) { presses.throw_or_skip() }
    :tug => if not presses.is_held_down(event) { presses.tug() }
    :call_neighbors => game.call_neighbors()
    :raise => nudge(degrees: 1)
    :lower => nudge(degrees: -1)
    :harder => nudge(percent: 1)
    :softer => nudge(percent: -1)
    :choose(weight) => game.choose(weight)
    :call_off => drag.call_off()
    :show_map => show(:map)
    :show_help => show(:help)
  }
}

view Page() {
  <div class="game dark" on.keydown={obey(event)}>
    <Masthead/>
    <main>
      <div class="stage">
        <Scene/>
        <Narrator/>
      </div>
      <div class="panel">
        <Brief/>
        <Controls/>
        <Report/>
      </div>
    </main>
    if @overlay == some(:map) { <TrailMap on.close={@overlay = none}/> }
    if @overlay == some(:help) { <Help on.close={@overlay = none}/> }
    <Shield/>
  </div>
}

view Masthead() {
  <header>
    <h1>"A Line for the Monkeys"</h1>
    <p class="tagline">"Throw a cord, raise a bridge, and get them over the road."</p>
    <button class="ghost" aria-label="Crossings" on.click={show(:map)}>
      <Icon name={icons.map}/>
      <span class="wide-only">"Crossings"</span>
    </button>
    <button class="ghost" aria-label="How to play" on.click={show(:help)}>
      <Icon name={icons.book_open}/>
      <span class="wide-only">"How to play"</span>
    </button>
    <button
      class="ghost icon"
      aria-label="Mute"
      aria-pressed={sound.is_muted}
      on.click={sound.toggle()}
    >
      <Icon name={if sound.is_muted { icons.volume_x } else { icons.volume_2 }}/>
    </button>
  </header>
}

view Brief() {
  <section class="brief">
    <h2><span class="number">"{game.stop.label()} "</span><span>{game.crossing.name}</span></h2>
    <p>{game.crossing.brief}</p>
    <ul class="facts">
      <li>"{game.crossing.species.kilograms} kg {game.crossing.species.label}"</li>
      if game.crossing.forest.wind != 0 {
        <li class="wind">{wind_report(game.crossing.forest.wind)}</li>
      }
      <li>{game.throws.with_noun("throw", "throws")}</li>
    </ul>
  </section>
}

view Narrator() {
  live caption = if game.neighbors is some(neighbors) {
    caption_for_neighbors(neighbors, game.have_neighbors_finished)
  } else if game.stage is some(stage) and game.replay is some(replay) {
    caption_for(replay.attempt, stage)
  } else {
    aiming
  }

  <div class="narrator {@caption.mood.name}" class.won={game.is_won}>
    <p role="status">
      <strong>{@caption.headline}</strong>
      <span>{@caption.detail}</span>
      if game.has_asked_chief and not game.is_won and game.crossing.then_tug is some(weight) {
        <span class="advice">{advice(game.crossing.solution, weight)}</span>
      }
    </p>
    if game.is_won {
      <Stars count={stars_for(Throws(game.throws))}/>
      <div class="onward">
        <button disabled={not game.offers_call} on.click={game.call_neighbors()}>
          "Call the neighbors"
        </button>
        <button on.click={game.go_to(game.stop)}>"Play again"</button>
        <button
          class="primary"
          autofocus={presses.next_crossing_takes_focus}
          on.click={game.go_to(game.next_stop)}
        >
          "Next crossing"
        </button>
      </div>
    } else if game.offers_hint {
      <button on.click={game.ask_chief()}>"Let the chief aim"</button>
    }
  </div>
}
