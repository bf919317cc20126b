import ./samples { a_limb_too_far, through_both_forks }
import ./trail { trail }

test "nothing is marked, and the road stays closed, until the outcome is told" {
  miss = Replay(trail[2].attempt(a_limb_too_far))
  win = miss.tugged(:lime, miss.ends_at)
  for replay in [miss, win] {
    early = Tableau(replay, none, replay.ends_at - 0.01)
    expect early.refused_limb is none and early.bend_to_tug is none
    expect early.road_open_for is none and not early.shows_last_flight
  }

  missed = Tableau(miss, none, miss.ends_at)
  expect missed.refused_limb?.holds == some(2) and missed.bend_to_tug?.limb == missed.refused_limb
  expect missed.road_open_for is none and missed.shows_last_flight
  won = Tableau(win, none, win.ends_at)
  expect won.refused_limb is none and won.bend_to_tug is none
  expect won.road_open_for == some(0.0) and not won.shows_last_flight
}

test "a tug lowers the old bridge, and the new one goes up once the weight has slid" {
  miss = Replay(trail[2].attempt(a_limb_too_far))
  tug = miss.tugged(:lime, miss.ends_at)
  shown = [0.0, 0.6, 1.2, tug.stops_at, tug.stops_at + 1.0, tug.raised_at].map(seconds => {
    ladder = Tableau(tug, none, seconds).ladder else return "none"
    "{ladder.span.bridge.bends.size} bends, {ladder.hauled.to_fixed(2)}"
  })

  expect shown
    == ["3 bends, 1.00", "3 bends, 0.50", "none", "none", "2 bends, 0.50", "2 bends, 1.00"]
}

test "no monkey jumps, however soon after a refusal the tug comes" {
  miss = Replay(trail[2].attempt(a_limb_too_far))
  moment = miss.ends_at + each(0.0, 0.5, 1.5, 60.0)
  tug = miss.tugged(:lime, moment)
  var troop = Tableau(miss, none, moment).troop
  for frame in 0..1200 {
    before = replace(edit troop, Tableau(tug, none, F64(frame) / 60.0).troop)
    for i, monkey in troop { expect monkey.place.distance_to(before[i].place) < 0.12 }
  }
}

test "the neighbors drop in, and their weak limb is marked only once they've refused" {
  win = Replay(trail[3].attempt(through_both_forks))
  span = win.span else panic("the throw raised no bridge")
  called = Neighbors(:spider_monkey, span, win.bridge_age(win.ends_at))
  arriving = Tableau(win, called, win.ends_at)
  expect arriving.neighbors?.arrived == some(0.0) and arriving.refused_limb is none
  expect arriving.neighbors.map(it => it.monkeys[0].place) == some(waiting(0).place + at(0.0, 1.5))
  refusing = Tableau(win, called, win.ends_at + 10.0)
  expect refusing.neighbors?.arrived == some(1.0) and refusing.refused_limb?.holds == some(8)
}
