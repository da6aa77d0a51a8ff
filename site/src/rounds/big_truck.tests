// What the big truck does to a morning as it changes hands.
import random
import ../report { clock_text }
import ../testing/layouts { Edit, random_edit }
import ../testing/run { Run }
import ../testing/watching { expect_all_collected, expect_nothing_missed, watch }
import ../town/layout { District }
import ../town/town { town_count }
import ./morning { dawn }

test "given Big at 6:55, Coral tips three times that morning and is done at 11:50" {
  var run = Run(1)
  run.play(55m)
  expect 2_650 <= run.bags().in_trucks[0] <= 2_750
  run.change(:big_truck(:coral))
  run.play(24h)
  expect run.morning.timesheets[0].loads == 3 and clock_text(run.morning.worked_until[0]) == "11:50"
}

test "in every town, a big truck that comes or goes before any truck is full counts as if from dawn" {
  set_time_limit(2m)
  var run = Run(each(1..=town_count))
  for turn in 0..2 {
    run.play(25m)
    run.change(:big_truck(District.all[(run.town.number + turn) % 6]))
  }

  run.play(24h)

  // The trucks' stripes are recorded a frame at a time, so this has the same frames.
  var from_dawn = Run.laid_out(run.town, run.layout)
  for frame in [25m, 25m, 24h] { from_dawn.play(frame) }
  expect run.morning == from_dawn.morning
}

test "in every town, no street is missed or left half done as the big truck changes hands" {
  set_time_limit(5m)
  number = each(1..=town_count)
  var rng = random.new(number), edits = List<(Edit, u8)>()
  for _ in 0..5 {
    edits.push((:big_truck(District.all[rng.below(6)]), u8(rng.below(90))))
    edits.push((random_edit(edit rng), u8(rng.below(2) * 30)))
  }

  expect_nothing_missed(number, edits)
}

test "a truck that loses Big with too much aboard finishes its street, and stays big until it tips" {
  var run = Run(1)
  run.change(:big_truck(:coral))

  // With 3,590 bags it would fit an ordinary truck, but for the rest of its street.
  load = each(3_590, 3_601, 5_000)
  while run.bags().in_trucks[0] < load { run.play(500ms) }
  :drive(leg, :collecting) = run.truck(0).task else panic("it has just loaded a bag")
  taken_on = load + run.bags().on_curbs[leg.street]
  run.change(:big_truck(:sky))
  expect taken_on > 3_600 and run.bags().in_trucks[0] == load

  while run.truck(0).task is not :drive(_, :to_tour) {
    expect run.bags().bodies == [:big, :ordinary, :ordinary, :big, :ordinary, :ordinary]
    run.play(1s)
  }

  expect run.bags().at_dump[0] == taken_on and run.bags().bodies[0] == :ordinary
  watch(edit run, 24h)
  expect_all_collected(run)
}

test "a truck that has broken off goes on to the dump, even if it's given Big on the way" {
  var run = Run(1)
  while run.truck(0).task is not :drive(_, :to_dump) { run.play(10s) }
  run.change(:big_truck(:coral))
  while run.truck(0).task is :drive(_, :to_dump) { run.play(10s) }
  expect run.truck(0).task == :tip and run.bags().bodies[0] == :big
}

test "passing Big around and back while the clock stands still leaves no trace, at any time of day" {
  set_time_limit(2m)
  var run = Run(1)
  run.change(:big_truck(:coral))
  while not run.morning.has_stopped_for_good() {
    run.play(13m)
    before = copy run.morning
    for district in [District.sky, :sky, :coral] { run.change(:big_truck(district)) }

    expect run.morning == before
  }
}
