import ./aim { highest_angle, least_power, lowest_angle }
import ./attempt { Attempt, expect_sound_tug }
import ./flight { expect_sound, expect_sound_flight }
import ./troop { expect_sound_bridge }
import ./weight { Weight }

fn named(name: Str) -> Crossing {
  trail.first_where(crossing => crossing.name == name) else panic("there's no such crossing")
}

// Every second angle and power among those that reach the canopy.
fn can_win_with(crossing: Crossing, weight: Weight) -> Bool {
  for angle in 44..=80 by 2 {
    for power in 76..=100 by 2 {
      if crossing.attempt(Aim { weight, angle, power }).is_crossed() { return true }
    }
  }

  false
}

test "each crossing can be bridged, even by a throw that's a little off" {
  crossing = trail[each(0..trail.size)]
  for (degrees, percent) in [(0, 0), (1, 0), (-1, 0), (0, 1), (0, -1)] {
    expect crossing.attempt(crossing.solution.nudged(degrees: degrees, percent: percent))
      .is_crossed()
  }
}

test "the lighter weights can't bridge Moss Hollow" {
  expect not can_win_with(named("Moss Hollow"), :pebble)
  expect not can_win_with(named("Moss Hollow"), :lime)
}

test "the heavier weights can't bridge The Giants" {
  expect not can_win_with(named("The Giants"), :mango)
  expect not can_win_with(named("The Giants"), :coconut)
}

// Drawn aims seldom win or bounce back, and there are only 13,664, so this tries them all. Throws
// with the same bends raise the same bridge, which is walked just once.
test "every throw and tug that can be made on the trail has a sound flight, and a sound bridge or none" {
  set_time_limit(120s)
  (wins, routes) = expect_sound_throughout(trail[each(0..trail.size)])
  expect wins >= 5 and routes >= 5
}

// Returns how many throws win, and how many different bridges they raise.
pub fn expect_sound_throughout(crossing: Crossing) -> (Int, Int) {
  var routes = Set<Text>(), tugged = Set<Text>(), wins = 0
  for weight in Weight.all {
    for angle in lowest_angle..=highest_angle {
      for power in least_power..=100 {
        attempt = crossing.attempt(Aim { weight, angle, power })
        expect_sound(attempt.flight, crossing.forest)
        if attempt.is_crossed() { wins += 1 }
        if attempt.bridge is not none and routes.add(route_of(attempt)) {
          expect_sound_bridge(attempt)
        }

        expect_sound_tugs(attempt, edit tugged)
      }
    }
  }

  (wins, routes.size)
}

// Follows every run of tugs, with every weight that could go up. A tug's outcome depends only on
// the bends and that weight, so each such pair is tried once.
pub fn expect_sound_tugs(attempt: Attempt, edit tried: Set<Text>) {
  if not attempt.can_be_tugged() { return }
  for chosen in Weight.all {
    if not tried.add("{attempt.weight_to_tug(chosen).name} {route_of(attempt)}") { continue }
    next = attempt.tugged(chosen)
    expect_sound_tug(next)
    if next.bridge is not none { expect_sound_bridge(next) }
    expect_sound_tugs(next, edit tried)
  }
}

pub fn route_of(attempt: Attempt) -> Text {
  attempt.bends
    .map(bend => {
      "{bend.limb.center.x} {bend.limb.center.y} {bend.turn.name} {bend.degrees}"
    })
    .join(", ")
}

type TrailIndex = Int where 0 <= it < 9

test "on every crossing, the cord follows the weight" (index: TrailIndex, aim: Aim) {
  expect_sound_flight(trail[index].forest, aim)
}

expect trail.size == 9
