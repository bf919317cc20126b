import ./samples { feeble }

fn won_in(position: Size, throws: Int) -> Visit {
  var visit = Visit(:numbered(position))
  for _ in 1..throws { visit.throw(feeble) }
  visit.throw(copy visit.crossing.solution)
  visit
}

test "a crossing keeps its best result, and play resumes at the first gap" {
  var progress = Progress()
  for (position, throws) in [(0, 6), (0, 3), (0, 9), (1, 2), (3, 6)] {
    progress.record(won_in(position, throws))
  }

  expect [0, 1, 2, 3].map(position => progress.stars_at(:numbered(position))) == [2, 3, 0, 1]
  expect progress.first_unbridged() == 2 and progress.first_unbridged(from: 3) == 4
}

expect [1, 2, 3, 4, 5, 6, 1000].map(throws => stars_for(throws)) == [3, 3, 2, 2, 2, 1, 1]

test "a win that was left behind isn't recorded, here or there" {
  var progress = Progress(), visit = won_in(0, 1)
  visit.go_to(each(Stop.numbered(0), Stop.numbered(1), Stop.lesson(0)))
  progress.record(visit)
  expect progress.fewest_throws.is_empty() and progress.lesson_throws.is_empty()
}

test "the lessons lead to each other, and then to the first numbered crossing that isn't bridged" {
  var progress = Progress()
  for position in [0, 1, 3] { progress.record(won_in(position, 1)) }
  expect [Stop.lesson(0), :lesson(1), :lesson(2), :numbered(0), :numbered(8)].map(
    stop => progress.stop_after(stop)
  ) == [Stop.lesson(1), :lesson(2), :numbered(2), :numbered(1), :numbered(9)]
}
