// What the player has achieved, which the browser keeps between visits.
import json { Json }
import ./visit { Visit }
import ./wild { crossing_at }

pub type Throws = Int where it >= 1

// The fewest throws that each bridged crossing has taken, by its position on the trail.
// Other modules can't write it, so it only changes by `record`.
pub type Progress { pub readonly fewest_throws: Map<Int, Throws> = Map() }
  // Playing a crossing again never costs a star, there or anywhere else.
  claim every method {
    every position: Int { @stars_at(position) >= (old self).stars_at(position) }
  }

pub Progress is Json

pub fn Progress.new() -> Progress { Progress {} }

pub const most_stars = 3

pub table stars_for(throws: Throws) -> Int {
  1..=2 => 3
  3..=5 => 2
  else  => 1
}

pub fn Progress.stars_at(self, position: Int) -> Int {
  @fewest_throws.get(position).map(throws => stars_for(throws)) else 0
}

pub fn Progress.record(edit self, visit: Visit) {
  // A win is kept only for a bridge that was crossed, and only at the crossing where it was thrown.
  claim every position: Int {
    if @fewest_throws.get(position) != (old @fewest_throws).get(position) {
      position == visit.position
        and visit.replay is some(replay)
        and replay.attempt.is_crossed()
        and identical(replay.attempt.forest, crossing_at(visit.position).forest)
        and replay.attempt.species == crossing_at(visit.position).species
    }
  }

  // Every such win is kept, unless an earlier one there took fewer throws.
  spec best = (old @fewest_throws).get(visit.position) else visit.throws
  claim if visit.is_bridged() {
    @fewest_throws.get(visit.position) == min(visit.throws, best)
  }

  if not visit.is_bridged() { return }
  throws = Throws(visit.throws)
  @fewest_throws[visit.position] = min(throws, @fewest_throws.get(visit.position) else throws)
}

pub fn Progress.first_unbridged(self, from: Size = 0) -> Size {
  var position = from
  while @fewest_throws.has(position) { position += 1 }
  position
}
