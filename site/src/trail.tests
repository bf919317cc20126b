import ./checks { Checked, check_throw_and_tugs, every_aim }
import ./weight { Weight }

fn named(name: Str) -> Crossing {
  trail.first_where(crossing => crossing.name == name) else panic("there's no such crossing")
}

// Every second angle and power among those that reach the canopy.
fn can_win_with(crossing: Crossing, weight: Weight) -> Bool {
  for angle in 44..=80 by 2 {
    for power in 76..=100 by 2 {
      if crossing.attempt(Aim { weight, angle, power }).is_crossed() { return true }
    }
  }

  false
}

test "each crossing can be bridged, even by a throw that's a little off" {
  crossing = trail[each(0..trail.size)]
  for (degrees, percent) in [(0, 0), (1, 0), (-1, 0), (0, 1), (0, -1)] {
    expect crossing.attempt(crossing.solution.nudged(degrees: degrees, percent: percent))
      .is_crossed()
  }
}

test "the lighter weights can't bridge Moss Hollow" {
  expect not can_win_with(named("Moss Hollow"), :pebble)
  expect not can_win_with(named("Moss Hollow"), :lime)
}

test "the heavier weights can't bridge The Giants" {
  expect not can_win_with(named("The Giants"), :mango)
  expect not can_win_with(named("The Giants"), :coconut)
}

// Drawn aims seldom win or bounce back, and there are only 13,664, so this tries them all.
test "every throw and tug that can be made on the trail has a sound flight, and a sound bridge or none" {
  set_time_limit(120s)
  crossing = trail[each(0..trail.size)]
  var checked = Checked {}, wins = 0
  for aim in every_aim() {
    thrown = crossing.attempt(aim)
    check_throw_and_tugs(thrown, edit checked)
    if thrown.is_crossed() { wins += 1 }
  }

  expect wins >= 5 and checked.bridges.size >= 5
}

expect trail.size == 9
