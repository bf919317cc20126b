// A game about throwing a line over a road, so that monkeys can cross it.
import ./controls { Controls }
import ./game
import ./scene { Scene, cancel_drag }

view Page() {
  <div class="game dark" on.keydown.escape={cancel_drag()}>
    <header>
      <h1>"A Line for the Monkeys"</h1>
    </header>
    <main>
      <div class="stage"><Scene/></div>
      <div class="panel">
        <Brief/>
        <Controls/>
      </div>
    </main>
  </div>
}

view Brief() {
  <section class="brief">
    <h2>{game.crossing.name}</h2>
    <p>{game.crossing.brief}</p>
    <ul class="facts">
      <li>"{game.crossing.species.kilograms} kg {game.crossing.species.label}"</li>
      <li>{game.throws.with_noun("throw", "throws")}</li>
    </ul>
  </section>
}
