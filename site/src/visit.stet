// A player's stay at one crossing. The place, the throws and the latest one change together, so a
// throw can't be carried to another crossing.
import ./aim { Aim }
import ./crossing { Crossing }
import ./neighbors { Neighbors }
import ./replay { Replay }
import ./stop { Stop }
import ./troop { seconds_to_make_way }
import ./weight { Weight }

pub type Visit {
  pub readonly stop: Stop,
  pub readonly crossing: Crossing,
  // A tug counts as a throw.
  pub readonly throws: Int = 0,
  pub readonly replay: Replay? = none,
  pub readonly neighbors: Neighbors? = none,
}
  claim identical(@crossing, @stop.crossing())
  claim @throws >= 0 and (@replay is none) == (@throws == 0)

  // The latest throw or tug was made in this crossing's forest, and judged by its monkeys.
  claim if @replay is some(replay) {
    identical(replay.attempt.forest, @crossing.forest)
      and replay.attempt.species == @crossing.species
  }

  // There are neighbors only at a bridge that was crossed, and it's that very bridge that they try.
  claim if @neighbors is some(neighbors) {
    @replay is some(replay)
      and replay.attempt.is_crossed()
      and identical(neighbors.span.bridge.bends, replay.attempt.bends)
  }

  // They let the first troop get well ahead (`keep_behind_first_troop`, in spacing.stet).
  claim if @neighbors is some(neighbors) and @replay is some(replay) and replay.span is some(won) {
    neighbors.sets_off_at >= seconds_to_make_way(won)
  }

pub fn Visit.new(stop: Stop) -> Visit {
  claim result.stop == stop and result.throws == 0

  Visit { stop, crossing: stop.crossing() }
}

pub fn Visit.go_to(edit self, stop: Stop) {
  claim @stop == stop and @throws == 0 and @neighbors is none

  // A wild crossing takes a while to grow, so one that's played again is kept.
  if stop != @stop { @crossing = stop.crossing() }
  @stop = stop
  @throws = 0
  @replay = none
  @neighbors = none
}

pub fn Visit.throw(edit self, aim: Aim) {
  claim @stop == old @stop and @throws == old @throws + 1
  claim @replay is some(replay) and replay.attempt.aim == aim and replay.attempt.before is none

  @replay = Replay(@crossing.attempt(aim))
  @neighbors = none
  @throws += 1
}

// Tugs back, so many seconds into the replay of a miss.
pub fn Visit.tug(edit self, chosen: Weight, seconds: F64) {
  require @replay is some(replay) and replay.attempt.can_be_tugged()
  claim @stop == old @stop and @throws == old @throws + 1
  claim @replay is some(replay)
    and old @replay is some(miss)
    and replay.attempt.before is some(before)
    and identical(before.value, miss.attempt)
    and replay.attempt.weight == miss.attempt.weight_to_tug(chosen)

  miss = @replay else panic("there's a throw to tug")
  @replay = miss.tugged(chosen, seconds)
  @throws += 1
}

// Calls the kind that lives at `home`, so many seconds into the winning replay.
pub fn Visit.call_neighbors(edit self, home: Stop, seconds: F64) {
  require @is_bridged() and @neighbors is none
  claim @neighbors is some(neighbors) and neighbors.species == home.crossing().species

  // The bridge, the count of throws and the win stay just as they were.
  claim identical(self, Visit { ..old self, neighbors: @neighbors })

  win = @replay else panic("there's a win")
  span = win.span else panic("a win has a bridge")
  @neighbors = Neighbors(home.crossing().species, span, win.bridge_age(seconds))
}

pub fn Visit.have_neighbors_finished(self, seconds: F64) -> Bool {
  @neighbors is some(neighbors)
    and @replay is some(win)
    and neighbors.have_finished(win.bridge_age(seconds))
}

// Whether the monkeys cross in the end, however little of the throw has been shown.
pub fn Visit.is_bridged(self) -> Bool {
  claim result == (@replay is some(replay) and replay.attempt.is_crossed())

  @replay.map(replay => replay.attempt.is_crossed()) else false
}
