import ./aim { highest_angle, least_power, lowest_angle }
import ./attempt { Attempt }
import ./checks { check_every_throw, expect_limbs_on_their_trees, route_of }
import ./weight { Weight }

expect lessons.size == 3

fn for_every_throw(crossing: Crossing, look: fn(Attempt)) {
  for weight in Weight.all {
    for angle in lowest_angle..=highest_angle {
      for power in least_power..=100 { look(crossing.attempt(Aim { weight, angle, power })) }
    }
  }
}

test "each lesson is won by the chief's throw and tug, even if the throw is a little off" {
  lesson = lessons[each(0..lessons.size)]
  weight = lesson.then_tug else panic("the chief has no tug")
  for degrees in -1..=1 {
    for percent in -1..=1 {
      thrown = lesson.attempt(lesson.solution.nudged(degrees: degrees, percent: percent))
      expect thrown.can_be_tugged()
      expect thrown.tugged(weight).is_crossed() and thrown.tugged(weight).weight == weight
    }
  }
}

test "the chief's throws are refused, left dangling and refused, as their briefs say" {
  expect lessons.map(lesson => lesson.attempt(lesson.solution).bridge?.verdict)
    == [some(:refused(2)), none, some(:refused(1))]
}

test "over five times as many aims win a lesson with a tug as without one" {
  set_time_limit(120s)
  var alone = 0, with_a_tug = 0
  for_every_throw(lessons[each(0..lessons.size)], thrown => {
    if thrown.is_crossed() { alone += 1 }
    if thrown.can_be_tugged() and thrown.tugged(:coconut).is_crossed() { with_a_tug += 1 }
  })

  expect with_a_tug >= 100 and with_a_tug > 5 * alone
}

test "no throw wins the last lesson, with any number of tugs, unless the weight is changed" {
  set_time_limit(120s)
  for_every_throw(lessons[2], thrown => {
    var attempt = copy thrown, seen = Set<Text>()
    while attempt.can_be_tugged() and seen.add(route_of(attempt)) {
      attempt = attempt.tugged(thrown.weight)
    }

    expect not attempt.is_crossed()
  })
}

test "every throw and tug in a lesson has a sound flight, and a sound bridge or none" {
  set_time_limit(120s)
  lesson = lessons[each(0..lessons.size)]
  expect_limbs_on_their_trees(lesson)
  _ = check_every_throw(lesson)
}
