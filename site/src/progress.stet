// What the player has achieved, which the browser keeps between visits.
import json { Json }

pub type Throws = Int where it >= 1

// The fewest throws that each bridged crossing has taken, by its position on the trail.
pub data Progress { fewest_throws: Map<Int, Throws> = Map() }
pub Progress is Json

pub const most_stars = 3

pub table stars_for(throws: Throws) -> Int {
  1..=2 => 3
  3..=5 => 2
  else  => 1
}

pub fn Progress.stars_at(self, position: Int) -> Int {
  @fewest_throws.get(position).map(throws => stars_for(throws)) else 0
}

pub fn Progress.record(edit self, position: Int, throws: Throws) {
  claim @fewest_throws.get(position) == min(throws, (old @fewest_throws).get(position) else throws)

  // Playing a crossing again never costs a star, there or anywhere else.
  claim every other: Int { @stars_at(other) >= (old self).stars_at(other) }

  @fewest_throws[position] = min(throws, @fewest_throws.get(position) else throws)
}

pub fn Progress.first_unbridged(self, from: Size = 0) -> Size {
  var position = from
  while @fewest_throws.has(position) { position += 1 }
  position
}

test "a crossing keeps its best result, and play resumes at the first gap" {
  var progress = Progress {}
  for (position, throws) in [(0, 6), (0, 3), (0, 9), (1, 2), (3, 6)] {
    progress.record(position, throws)
  }

  expect [0, 1, 2, 3].map(position => progress.stars_at(position)) == [2, 3, 0, 1]
  expect progress.first_unbridged() == 2 and progress.first_unbridged(from: 3) == 4
}
