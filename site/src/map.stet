// The list of crossings, from which the player may go to any.
import widgets/dialog { Dialog }
import ./crossing { Crossing }
import ./game
import ./lessons { lessons }
import ./progress { most_stars }
import ./stop { Lesson, Stop }
import ./trail { trail }

pub view Stars(count: Int) {
  <span class="stars" role="img" aria-label="{count} of {most_stars} stars">
    <span class="earned">{"★".repeat(count)}</span>
    {"★".repeat(most_stars - count)}
  </span>
}

pub view TrailMap(on.close) {
  live wild_bridged = game.progress.fewest_throws.count((position, _) => position >= trail.size)

  fn choose(stop: Stop) {
    game.go_to(stop)
    on.close()
  }

  <Dialog class="notebook" aria-label="Crossings" on.close={on.close()}>
    <header>
      <h2>"Crossings"</h2>
      <button class="ghost" on.click={on.close()}>"Close"</button>
    </header>
    <ol class="map">
      for position, crossing in trail key position {
        <Card stop={:numbered(position)} crossing={crossing} on.choose={choose(value)}/>
      }
      <li class="wild">
        <button
          class="plain sky-night"
          aria-current={game.stop is :numbered(position) and position >= trail.size}
          on.click={choose(:numbered(game.progress.first_unbridged(from: trail.size)))}
        >
          <b>"Into the wild"</b>
          <small>"The road goes on for ever. You've bridged {@wild_bridged} out there."</small>
        </button>
      </li>
    </ol>
    <h3>"Learning to tug"</h3>
    <ol class="map lessons">
      for index, crossing in lessons key index {
        <Card stop={:lesson(Lesson(index))} crossing={crossing} on.choose={choose(value)}/>
      }
    </ol>
    <p class="muted">
      "Bridge a crossing within two throws for three stars, or within five for two. A tug counts as a throw."
    </p>
  </Dialog>
}

view Card(stop: Stop, crossing: Crossing, on.choose: Stop) {
  <li>
    <button
      class="plain sky-{crossing.sky.name}"
      aria-current={stop == game.stop}
      on.click={on.choose(stop)}
    >
      <b>"{stop.label()}. {crossing.name}"</b>
      <small>{crossing.species.label}</small>
      <Stars count={game.progress.stars_at(stop)}/>
    </button>
  </li>
}
