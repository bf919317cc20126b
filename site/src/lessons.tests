import ./checks { Checked, check_throw_and_tugs, every_aim, expect_limbs_on_their_trees, route_of }

expect lessons.size == 3

test "each lesson is won by the chief's throw and tug, even if the throw is a little off" {
  lesson = lessons[each(0..lessons.size)]
  weight = lesson.then_tug else panic("the chief has no tug")
  for degrees in -1..=1 {
    for percent in -1..=1 {
      thrown = lesson.attempt(lesson.solution.nudged(degrees: degrees, percent: percent))
      expect thrown.can_be_tugged()
      expect thrown.tugged(weight).is_crossed() and thrown.tugged(weight).weight == weight
    }
  }
}

test "the chief's throws are refused, left dangling and refused, as their briefs say" {
  expect lessons.map(lesson => lesson.attempt(lesson.solution).bridge?.verdict)
    == [some(:refused(2)), none, some(:refused(1))]
}

test "over five times as many aims win a lesson with a tug as without one" {
  set_time_limit(120s)
  lesson = lessons[each(0..lessons.size)]
  var alone = 0, with_a_tug = 0
  for aim in every_aim() {
    thrown = lesson.attempt(aim)
    if thrown.is_crossed() { alone += 1 }
    if thrown.can_be_tugged() and thrown.tugged(:coconut).is_crossed() { with_a_tug += 1 }
  }

  expect with_a_tug >= 100 and with_a_tug > 5 * alone
}

test "no throw wins the last lesson, with any number of tugs, unless the weight is changed" {
  set_time_limit(120s)
  for aim in every_aim() {
    var attempt = lessons[2].attempt(aim), seen = Set<Text>()
    while attempt.can_be_tugged() and seen.add(route_of(attempt)) {
      attempt = attempt.tugged(aim.weight)
    }

    expect not attempt.is_crossed()
  }
}

test "every throw and tug in a lesson has a sound flight, and a sound bridge or none" {
  set_time_limit(120s)
  lesson = lessons[each(0..lessons.size)]
  expect_limbs_on_their_trees(lesson)
  var checked = Checked {}
  for aim in every_aim() { check_throw_and_tugs(lesson.attempt(aim), edit checked) }
}
