// What the player has achieved, which the browser keeps between visits.
import json { Json }
import ./stop { Lesson, Stop }
import ./visit { Visit }

pub type Throws = Int where it >= 1

// The fewest throws that each bridged crossing has taken, by its position on the trail or among the
// lessons.
// Other modules can't write it, so it only changes by `record`.
pub type Progress {
  pub readonly fewest_throws: Map<Int, Throws> = Map(),
  pub readonly lesson_throws: Map<Int, Throws> = Map(),
}
  // Playing a crossing again never costs a star, there or anywhere else.
  claim every method {
    every stop: Stop { @stars_at(stop) >= (old self).stars_at(stop) }
  }

pub Progress is Json

pub fn Progress.new() -> Progress { Progress {} }

pub const most_stars = 3

pub table stars_for(throws: Throws) -> Int {
  1..=2 => 3
  3..=5 => 2
  else  => 1
}

pub fn Progress.fewest_at(self, stop: Stop) -> Throws? {
  // A numbered crossing's record is just where it was saved before there were lessons.
  claim if stop is :numbered(position) { result == @fewest_throws.get(position) }

  match stop {
    :numbered(position) => @fewest_throws.get(position)
    :lesson(index) => @lesson_throws.get(index)
  }
}

pub fn Progress.stars_at(self, stop: Stop) -> Int {
  @fewest_at(stop).map(throws => stars_for(throws)) else 0
}

pub fn Progress.record(edit self, visit: Visit) {
  // A win is kept only for a bridge that was crossed, and only at the crossing where it was thrown.
  claim every stop: Stop {
    if @fewest_at(stop) != (old self).fewest_at(stop) {
      stop == visit.stop
        and visit.replay is some(replay)
        and replay.attempt.is_crossed()
        and identical(replay.attempt.forest, visit.stop.crossing().forest)
        and replay.attempt.species == visit.stop.crossing().species
    }
  }

  // Nothing that's won in a lesson is counted among the numbered crossings.
  claim if visit.stop is :lesson(_) { identical(@fewest_throws, old @fewest_throws) }

  // Every such win is kept, unless an earlier one there took fewer throws.
  spec best = (old self).fewest_at(visit.stop) else visit.throws
  claim if visit.is_bridged() { @fewest_at(visit.stop) == min(visit.throws, best) }

  if not visit.is_bridged() { return }
  throws = Throws(visit.throws)
  fewest = min(throws, @fewest_at(visit.stop) else throws)
  match visit.stop {
    :numbered(position) => @fewest_throws[position] = fewest
    :lesson(index) => @lesson_throws[index] = fewest
  }
}

pub fn Progress.first_unbridged(self, from: Size = 0) -> Size {
  var position = from
  while @fewest_throws.has(position) { position += 1 }
  position
}

// Where "Next crossing" leads.
pub fn Progress.stop_after(self, stop: Stop) -> Stop {
  match stop {
    :numbered(position) => :numbered(position + 1)
    :lesson(index) => if Lesson.of(index + 1) is some(next) {
      :lesson(next)
    } else {
      :numbered(@first_unbridged())
    }
  }
}
