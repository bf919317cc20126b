// The list of crossings, from which the player may go to any.
import widgets/dialog { Dialog }
import ./game
import ./progress { most_stars }
import ./trail { trail }

pub view Stars(count: Int) {
  <span class="stars" role="img" aria-label="{count} of {most_stars} stars">
    <span class="earned">{"★".repeat(count)}</span>
    {"★".repeat(most_stars - count)}
  </span>
}

pub view TrailMap(on.close) {
  live wild_bridged = game.progress.fewest_throws.count((position, _) => position >= trail.size)

  fn choose(position: Size) {
    game.go_to(position)
    on.close()
  }

  <Dialog class="notebook" aria-label="Crossings" on.close={on.close()}>
    <header>
      <h2>"Crossings"</h2>
      <button class="ghost" on.click={on.close()}>"Close"</button>
    </header>
    <ol class="map">
      for position, crossing in trail key position {
        <li>
          <button
            class="plain sky-{crossing.sky.name}"
            aria-current={position == game.position}
            on.click={choose(position)}
          >
            <b>"{position + 1}. {crossing.name}"</b>
            <small>{crossing.species.label}</small>
            <Stars count={game.progress.stars_at(position)}/>
          </button>
        </li>
      }
      <li class="wild">
        <button
          class="plain sky-night"
          aria-current={game.position >= trail.size}
          on.click={choose(game.progress.first_unbridged(from: trail.size))}
        >
          <b>"Into the wild"</b>
          <small>"The road goes on for ever. You've bridged {@wild_bridged} out there."</small>
        </button>
      </li>
    </ol>
    <p class="muted">
      "Bridge a crossing within two throws for three stars, or within five for two."
    </p>
  </Dialog>
}
