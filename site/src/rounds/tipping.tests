// A truck that breaks off for the dump empties there before it resumes, whatever is changed.
import random
import shading { vec2 }
import ../report { clock_text }
import ../testing/layouts { edited, random_edit, toggled }
import ../testing/run { Run }
import ../testing/watching { watch }
import ../town/layout { District }
import ../town/ring { Ring }
import ../town/town { town_count }

test "a full truck goes to the dump, tips it all, and resumes where it broke off" {
  set_time_limit(2m)
  var run = Run(each(1..=town_count))
  k = (run.town.number - 1) % District.all.size
  while run.truck(k).task is not :drive(_, :to_dump) { run.play(1s) }
  next = copy run.truck(k).ahead[0].leg
  expect run.bags().in_trucks[k] + run.bags().on_curbs[next.street] > 3_600

  while run.truck(k).task != :tip { run.play(1s) }
  expect run.truck(k).at == run.plan.roads.dump
  while run.truck(k).task == :tip { run.play(1s) }
  expect run.bags().in_trucks[k] == 0
  while run.truck(k).task is :drive(_, :to_tour) { run.play(1s) }
  expect run.truck(k).task == :drive(next, :collecting)
}

test "a full truck goes on to the dump, even if an alley is opened for it on the way" {
  var run = Run(1)
  while run.truck(0).task is not :drive(_, :to_dump) { run.play(10s) }
  alleys = run.town.streets_of_kind(:alley)
    .filter(alley => run.town.leg_along(alley).touches(run.truck(0).at))
  run.change_to(toggled(run.town, run.layout, alleys[each(0..alleys.size)]))
  while run.truck(0).task is :drive(_, :to_dump) { run.play(10s) }
  expect run.truck(0).task == :tip
}

test "in every town, whatever is changed, a truck that has broken off tips before it resumes" {
  set_time_limit(5m)
  var run = Run(each(1..=town_count)), rng = random.new(run.town.number)
  k = run.town.number % District.all.size
  while run.truck(k).task is not :drive(_, :to_dump) { run.play(10s) }
  for step in 0..1000 {
    if step is 0 | 6 | 12 {
      var layout = edited(run.town, run.layout, random_edit(edit rng))
      ring = Ring(run.truck(k).place(run.town), F32(rng.below(200)))
      layout.paint(run.town, District.all[k], ring)
      run.change_to(layout)
    }

    if run.truck(k).task == :tip { return }
    expect run.truck(k).task is :drive(_, :to_dump) | :stranded
    run.play(10s)
  }

  expect run.truck(k).task == :stranded
}

test "a truck that's tipping when the dump moves takes the rest of its load there" {
  var run = Run(1)
  while run.bags().at_dump[0] == 0 { run.play(10s) }
  (tipped, ahead) = (run.bags().at_dump[0], copy run.truck(0).ahead)
  run.change(:dump(40))
  watch(edit run, 1m)
  expect run.truck(0).task is :drive(_, :to_dump) and run.bags().at_dump[0] == tipped
  expect run.truck(0).ahead == ahead
}

test "Coral's load doesn't grow until it's empty, if the dump moves next door while it's tipping" {
  var run = Run(1)
  (has_lost_big, moved_at, about, ends_at) = each(
    (false, 7h + 19m, 3_190, "12:25"),
    (false, 7h + 21m, 1_190, "12:25"),
    (true, 7h + 33m, 2_690, "12:24"),
  )
  if has_lost_big {
    run.change(:big_truck(:coral))
    run.play(78m)
    run.change(:big_truck(:coral))
  }

  run.play(moved_at - run.morning.clock)
  at_first = copy run.bags()
  expect run.truck(0).task == :tip and (at_first.in_trucks[0] - about).abs() <= 20
  if has_lost_big { expect at_first.in_trucks[0] + at_first.at_dump[0] == 4_173 }
  run.move_dump_to(vec2(-800, -150))
  while run.bags().in_trucks[0] > 0 {
    expect run.bags().in_trucks[0] <= at_first.in_trucks[0]
    run.play(1s)
  }

  expect run.bags().at_dump[0] == at_first.at_dump[0] + at_first.in_trucks[0]
  run.play(24h)
  expect clock_text(run.morning.clock) == ends_at
}

test "in every town, whatever is changed, a truck that has begun to tip collects nothing until it's empty" {
  set_time_limit(5m)
  var run = Run(each(1..=town_count)), rng = random.new(run.town.number)
  (k, earlier_loads) = (rng.below(6), [0, 1, 99][rng.below(3)])
  if rng.below(2) == 0 { run.change(:big_truck(District.all[k])) }

  // It's the truck's first load, its second, or its last, when it has no tour left.
  while run.truck(k).task != :tip
      or (run.morning.timesheets[k].loads < earlier_loads and not run.truck(k).ahead.is_empty()) {
    run.play(1s)
  }

  run.play(50ms * rng.below(run.bags().in_trucks[k]))
  carried = run.bags().in_trucks[k] + run.bags().at_dump[k]
  for step in 0..2_000 {
    if step is 0 | 6 | 60 {
      change = if step == 0 { :dump(u16(rng.below(1000))) } else { random_edit(edit rng) }
      var layout = edited(run.town, run.layout, change)
      ring = Ring(run.truck(k).place(run.town), F32(rng.below(1000)))
      layout.paint(run.town, District.all[k], ring)
      layout.toggle_big_truck(District.all[rng.below(6)])
      run.change_to(layout)
    }

    if run.bags().at_dump[k] == carried { return }
    expect run.truck(k).task is :drive(_, :to_dump) | :tip | :stranded
    expect run.bags().in_trucks[k] + run.bags().at_dump[k] == carried
    run.play(10s)
  }

  expect run.truck(k).task == :stranded
}
