import random
import shading { vec2 }
import ../report { clock_text }
import ../routes/tour { Pass }
import ../testing/layouts { Edit, edited, random_edit, random_layout }
import ../testing/models { meters_from }
import ../testing/run { Run }
import ../town/layout { Layout }
import ../town/ring { Ring }
import ../town/town { TownNumber, town_count }
import ./truck { Task }

// A test that calls this runs in every town, as it starts and as a user might leave it, and then
// with the big truck too.
fn each_run() -> Run {
  town = Town(each(1..=town_count))
  (is_changed, has_big_truck) = each((false, false), (true, false), (true, true))
  var layout = if is_changed { random_layout(town, town.number) } else { Layout(town) }
  if has_big_truck { layout.toggle_big_truck(District.all[town.number % 6]) }
  Run.laid_out(town, layout)
}

fn capacity_of(district: District, layout: Layout) -> Int {
  if layout.big_truck == district { 6_000 } else { 3_600 }
}

fn Morning.painted_by(self, district: District) -> List<Pass> {
  own = @progress.stripes.filter(stripe => stripe.district == district)
  own.map(stripe => Pass { leg: stripe.leg, is_repeat: stripe.is_repeat })
}

test "each truck paints its whole tour in order, however often it breaks off" {
  set_time_limit(2m)
  Run { town, layout, plan, .. } = each_run()
  morning = Morning.forecast(town, plan)
  (put_out, from_dump) = (Progress(town).bags.on_curbs, meters_from(plan.roads.dump, town, layout))
  cut_off =
    town.streets_of_kind(:road).filter(street => from_dump[town.streets[street].from] is none)
  expect morning.progress.bags.at_dump.sum() == 100_000 - cut_off.sum(street => put_out[street])
  for district in District.all {
    (painted, tour) = (morning.painted_by(district), plan.tour(district).passes)
    expect painted.size == tour.size
    start = tour.find(painted.first() else continue) else panic("it starts on its tour")
    expect painted.map(pass => pass.leg) == (tour[start..] + tour[..start]).map(pass => pass.leg)
  }
}

test "a truck's first pass along one of its streets is bright, and every other pass is gray" {
  set_time_limit(2m)
  Run { town, layout, plan, .. } = each_run()
  var driven = Set<Size>()
  for stripe in Morning.forecast(town, plan).progress.stripes {
    is_own = layout.district_of[stripe.leg.street] == stripe.district
    expect stripe.is_repeat == (not is_own or driven.has(stripe.leg.street))
    if is_own { driven.add(stripe.leg.street) }
  }
}

// A plain model of when a truck that makes these passes is back at the dump, and empty.
fn done_by_adding_up(passes: [Pass], district: District, town: Town, layout: Layout) -> Duration {
  (put_out, from_dump) =
    (Progress(town).bags.on_curbs, meters_from(layout.dump_gate(town), town, layout))
  var stops: List<Size> = [passes[0].leg.from], load = 0, bag_count = 0
  for pass in passes.filter(pass => not pass.is_repeat) {
    if load + put_out[pass.leg.street] > capacity_of(district, layout) {
      stops.push(pass.leg.from)
      load = 0
    }

    load += put_out[pass.leg.street]
    bag_count += put_out[pass.leg.street]
  }

  on_tour = passes.sum(pass => Int(town.streets[pass.leg.street].meters))
  off_tour = stops.sum(stop => 2 * (from_dump[stop] else panic("a tour can be reached")))
  6h + 25s * Int(district) + 330ms * (on_tour + off_tour) + (725ms + 60ms) * bag_count
}

test "each truck is done when its driving, loading and tipping add up to" {
  set_time_limit(2m)
  Run { town, layout, plan, .. } = each_run()
  morning = Morning.forecast(town, plan)
  for district in District.all.filter(district => not plan.tour(district).passes.is_empty()) {
    expect morning.worked_until[Int(district)]
      == done_by_adding_up(morning.painted_by(district), district, town, layout)
  }
}

// A plain model of how that time is shared among the five parts of a morning.
fn timesheet_by_adding_up(
  passes: [Pass],
  district: District,
  town: Town,
  layout: Layout,
) -> Timesheet {
  (put_out, from_dump) =
    (Progress(town).bags.on_curbs, meters_from(layout.dump_gate(town), town, layout))
  (fresh, repeats) =
    (passes.filter(pass => not pass.is_repeat), passes.filter(pass => pass.is_repeat))
  var stops: List<Size> = [passes[0].leg.from], load = 0
  for pass in fresh {
    load += put_out[pass.leg.street]
    if load > capacity_of(district, layout) {
      stops.push(pass.leg.from)
      load = put_out[pass.leg.street]
    }
  }

  bag_count = fresh.sum(pass => put_out[pass.leg.street])
  Timesheet {
    ms: [
      725 * bag_count,
      330 * fresh.sum(pass => Int(town.streets[pass.leg.street].meters)),
      330 * repeats.sum(pass => Int(town.streets[pass.leg.street].meters)),
      330 * stops.sum(stop => 2 * (from_dump[stop] else panic("a tour can be reached"))),
      25_000 * Int(district) + 60 * bag_count,
    ],
    loads: if bag_count == 0 { 0 } else { stops.size },
  }
}

test "each truck's timesheet has its loads, and five parts that add up to its morning" {
  set_time_limit(2m)
  Run { town, layout, plan, .. } = each_run()
  morning = Morning.forecast(town, plan)
  for district in District.all.filter(district => not plan.tour(district).passes.is_empty()) {
    sheet = morning.timesheets[Int(district)]
    expect sheet == timesheet_by_adding_up(morning.painted_by(district), district, town, layout)
    expect 6h + 1ms * sheet.ms.sum() == morning.worked_until[Int(district)]
  }
}

test "a full truck goes to the dump, tips it all, and resumes where it broke off" {
  set_time_limit(2m)
  var run = Run(each(1..=town_count))
  k = (run.town.number - 1) % District.all.size
  while run.morning.trucks[k].task is not :drive(_, :to_dump) { run.play(1s) }
  next = copy run.morning.trucks[k].ahead[0].leg
  expect run.morning.progress.bags.in_trucks[k] + run.morning.progress.bags.on_curbs[next.street]
    > 3_600

  while run.morning.trucks[k].task != :tip { run.play(1s) }
  expect run.morning.trucks[k].at == run.plan.roads.dump
  while run.morning.trucks[k].task == :tip { run.play(1s) }
  expect run.morning.progress.bags.in_trucks[k] == 0
  while run.morning.trucks[k].task is :drive(_, :to_tour) { run.play(1s) }
  expect run.morning.trucks[k].task == :drive(next, :collecting)
}

test "the forecast is exact, however long the frames are" {
  set_time_limit(2m)
  at_dawn = each_run()
  forecast = at_dawn.forecast()
  for frame in [1499ms, 7m] {
    var run = copy at_dawn
    while not run.morning.is_over() { run.play(frame) }
    morning = run.morning
    expect morning.worked_until == forecast.worked_until and morning.clock == forecast.ended_at()
    expect morning.progress.bags == forecast.progress.bags
    expect morning.timesheets == forecast.timesheets
  }
}

test "trucks that are cut off wait with their loads, and finish once a bridge opens" {
  var run = Run(1)
  at_first = copy run.layout
  run.play(30m)
  run.change(:close_bridges)
  run.play(12h)
  expect run.morning.trucks.count(truck => truck.task == :stranded) == 3
  expect run.morning.is_over() and run.morning.progress.bags.in_trucks.count(load => load > 0) == 3

  run.change_to(at_first)
  run.play(12h)
  expect run.morning.bags_left() == 0
}

// Plays, and checks every move. No street is driven in ten seconds, so this sees each one that a
// truck turns into.
fn watch(edit run: Run, time: Duration) {
  for _ in 0..time.ms() / 10_000 {
    if run.morning.is_over() { return }
    before = run.morning.trucks.map(truck => (truck.task, truck.at))
    run.play(10s)
    expect_fair_moves(run, before)
  }
}

fn expect_fair_moves(run: Run, before: [(Task, Size)]) {
  Run { layout, plan, morning, .. } = run
  for k, truck in morning.trucks {
    (last_task, was_at) = before[k]
    expect_way_known(truck, layout, plan)
    match truck.task {
      :drive(leg, purpose) => if truck.task != last_task {
        expect leg.from == was_at and layout.is_open[leg.street]
        expect plan.roads.streets.has(leg) or plan.roads.streets.has(leg.reversed())
        is_own = layout.district_of[leg.street] == truck.district
        load = morning.progress.bags.in_trucks[k] + morning.progress.bags.on_curbs[leg.street]
        if purpose == :collecting {
          expect is_own and load <= capacity_of(truck.district, layout)
        }

        if purpose == :repeating and is_own { expect morning.progress.is_taken[leg.street] }
      }
      :tip => expect truck.at == was_at and truck.at == plan.roads.dump
      :parked(block) => {
        expect truck.at == was_at
        if truck.task != last_task { expect truck.at == plan.roads.dump and block == layout.dump }
      }
      :stranded => expect truck.at == was_at and not plan.roads.served.has(truck.at)
      :wait_turn => expect truck.at == was_at
    }
  }
}

// A truck that's off its tour knows the whole way to the dump or to its next pass, if there is one.
fn expect_way_known(truck: Truck, layout: Layout, plan: Plan) {
  if truck.task is not :drive(_, :to_dump | :to_tour) { return }
  var end = truck.at
  for leg in truck.detour {
    expect leg.from == end and layout.is_open[leg.street]
    end = leg.to
  }

  if plan.roads.served.has(truck.at) {
    expect end == plan.roads.dump or end == truck.ahead.first()?.leg.from
  } else {
    expect truck.detour.is_empty()
  }
}

// Each edit comes some minutes after the last, and then the morning runs to its end. If it's
// finished sooner, the rest of the edits fall on the next one.
fn expect_nothing_missed(number: TownNumber, edits: [(Edit, u8)]) {
  var run = Run(number)
  var stood = copy run.morning
  for (change, minutes) in edits {
    watch(edit run, 1m * Int(minutes))
    if run.morning.is_finished() {
      expect_all_collected(run)
      run.restart()
    }

    // A truck may turn into a street and out again during a pause, so long as it never moves.
    if run.morning.clock != stood.clock { stood = copy run.morning }
    run.change(change)

    // At 6:00 they start afresh, from wherever the dump is.
    if run.morning.clock == dawn { stood = Morning(run.town, run.plan) }
    expect_fair_moves(run, stood.trucks.map(truck => (truck.task, truck.at)))
    for k, truck in run.morning.trucks {
      expect truck.place(run.town) == stood.trucks[k].place(run.town)
    }
  }

  watch(edit run, 100h)
  expect_all_collected(run)
}

fn expect_all_collected(run: Run) {
  Run { town, layout, plan, morning } = run
  expect morning.is_over()
  collected = morning.progress.stripes.filter(stripe => not stripe.is_repeat)
  streets = Set.of(collected.map(stripe => stripe.leg.street))
  expect streets.size == collected.size
  for leg in plan.roads.streets {
    truck = morning.trucks[Int(layout.district_of[leg.street])]
    if plan.roads.served.has(leg.from) and truck.task != :stranded {
      expect morning.progress.bags.on_curbs[leg.street] == 0 and streets.has(leg.street)
    }
  }

  // Each truck has carried just the bags of the streets that it painted brightly.
  (put_out, now) = (Progress(town).bags.on_curbs, morning.progress.bags)
  for k, truck in morning.trucks {
    own = collected.filter(stripe => stripe.district == truck.district)
    expect now.in_trucks[k] + now.at_dump[k] == own.sum(stripe => put_out[stripe.leg.street])
    expect 6h + 1ms * morning.timesheets[k].ms.sum() == morning.worked_until[k]
    expect now.in_trucks[k] == 0 or truck.task == :stranded
  }
}

type FewEdits = List<(Edit, u8)> where it.size <= 5

test "whatever is changed while they work, no truck jumps and no street is missed" (
  number: TownNumber,
  edits: FewEdits,
) {
  set_time_limit(120s)
  expect_nothing_missed(number, edits)
}

test "in every town, no street is missed in a morning of a dozen changes" {
  set_time_limit(5m)
  number = each(1..=town_count)
  var rng = random.new(number)
  expect_nothing_missed(number, List.filled_by(12, _ => (random_edit(edit rng), u8(rng.below(60)))))
}

test "in every town, no truck jumps when changes come several to a pause, and some are undone" {
  set_time_limit(5m)
  number = each(1..=town_count)
  var rng = random.new(number), edits = List<(Edit, u8)>()
  for _ in 0..4 {
    (alley, bridge) = (Edit.alley(u16(rng.below(1000))), Edit.bridge(u8(rng.below(256))))
    edits += [(alley, u8(rng.below(170))), (bridge, 0), (random_edit(edit rng), 0)]
    edits += [(bridge, u8(rng.below(2))), (alley, 0)]
  }

  expect_nothing_missed(number, edits)
}

test "in every town, no street is missed or left half done as the big truck changes hands" {
  set_time_limit(5m)
  number = each(1..=town_count)
  var rng = random.new(number), edits = List<(Edit, u8)>()
  for _ in 0..5 {
    edits.push((:big_truck(District.all[rng.below(6)]), u8(rng.below(90))))
    edits.push((random_edit(edit rng), u8(rng.below(2) * 30)))
  }

  expect_nothing_missed(number, edits)
}

test "a truck that's tipping when the dump moves takes the rest of its load there" {
  var run = Run(1)
  while run.morning.progress.bags.at_dump[0] == 0 { run.play(10s) }
  (tipped, ahead) = (run.morning.progress.bags.at_dump[0], copy run.morning.trucks[0].ahead)
  run.change(:dump(40))
  watch(edit run, 1m)
  expect run.morning.trucks[0].task is :drive(_, :to_dump)
    and run.morning.progress.bags.at_dump[0] == tipped
  expect run.morning.trucks[0].ahead == ahead
}

test "Coral's load doesn't grow until it's empty, if the dump moves next door while it's tipping" {
  var run = Run(1)
  (has_lost_big, moved_at, about, ends_at) = each(
    (false, 7h + 19m, 3_190, "12:25"),
    (false, 7h + 21m, 1_190, "12:25"),
    (true, 7h + 33m, 2_690, "12:24"),
  )
  if has_lost_big {
    run.change(:big_truck(:coral))
    run.play(78m)
    run.change(:big_truck(:coral))
  }

  run.play(moved_at - run.morning.clock)
  at_first = copy run.morning.progress.bags
  expect run.morning.trucks[0].task == :tip and (at_first.in_trucks[0] - about).abs() <= 20
  if has_lost_big { expect at_first.in_trucks[0] + at_first.at_dump[0] == 4_173 }
  run.move_dump_to(vec2(-800, -150))
  while run.morning.progress.bags.in_trucks[0] > 0 {
    expect run.morning.progress.bags.in_trucks[0] <= at_first.in_trucks[0]
    run.play(1s)
  }

  expect run.morning.progress.bags.at_dump[0] == at_first.at_dump[0] + at_first.in_trucks[0]
  run.play(24h)
  expect clock_text(run.morning.clock) == ends_at
}

test "a full truck goes on to the dump, even if an alley is opened for it on the way" {
  var run = Run(1)
  while run.morning.trucks[0].task is not :drive(_, :to_dump) { run.play(10s) }
  alleys = run.town.streets_of_kind(:alley)
    .filter(alley => run.town.leg_along(alley).touches(run.morning.trucks[0].at))
  run.change_to(run.layout.toggled(run.town, alleys[each(0..alleys.size)]))
  while run.morning.trucks[0].task is :drive(_, :to_dump) { run.play(10s) }
  expect run.morning.trucks[0].task == :tip
}

test "in every town, whatever is changed, a truck that has broken off tips before it resumes" {
  set_time_limit(5m)
  var run = Run(each(1..=town_count)), rng = random.new(run.town.number)
  k = run.town.number % District.all.size
  while run.morning.trucks[k].task is not :drive(_, :to_dump) { run.play(10s) }
  for step in 0..1000 {
    if step is 0 | 6 | 12 {
      var layout = edited(run.town, run.layout, random_edit(edit rng))
      ring = Ring(run.morning.trucks[k].place(run.town), F32(rng.below(200)))
      layout.paint(run.town, District.all[k], ring)
      run.change_to(layout)
    }

    if run.morning.trucks[k].task == :tip { return }
    expect run.morning.trucks[k].task is :drive(_, :to_dump) | :stranded
    run.play(10s)
  }

  expect run.morning.trucks[k].task == :stranded
}

test "in every town, whatever is changed, a truck that has begun to tip collects nothing until it's empty" {
  set_time_limit(5m)
  var run = Run(each(1..=town_count)), rng = random.new(run.town.number)
  (k, earlier_loads) = (rng.below(6), [0, 1, 99][rng.below(3)])
  if rng.below(2) == 0 { run.change(:big_truck(District.all[k])) }

  // It's the truck's first load, its second, or its last, when it has no tour left.
  while run.morning.trucks[k].task != :tip
      or (run.morning.timesheets[k].loads < earlier_loads
        and not run.morning.trucks[k].ahead.is_empty()) {
    run.play(1s)
  }

  run.play(50ms * rng.below(run.morning.progress.bags.in_trucks[k]))
  carried = run.morning.progress.bags.in_trucks[k] + run.morning.progress.bags.at_dump[k]
  for step in 0..2_000 {
    if step is 0 | 6 | 60 {
      change = if step == 0 { :dump(u16(rng.below(1000))) } else { random_edit(edit rng) }
      var layout = edited(run.town, run.layout, change)
      ring = Ring(run.morning.trucks[k].place(run.town), F32(rng.below(1000)))
      layout.paint(run.town, District.all[k], ring)
      layout.toggle_big_truck(District.all[rng.below(6)])
      run.change_to(layout)
    }

    if run.morning.progress.bags.at_dump[k] == carried { return }
    expect run.morning.trucks[k].task is :drive(_, :to_dump) | :tip | :stranded
    expect run.morning.progress.bags.in_trucks[k] + run.morning.progress.bags.at_dump[k] == carried
    run.play(10s)
  }

  expect run.morning.trucks[k].task == :stranded
}

test "in every town, a morning with every bag at the dump stays as it ended, whatever is changed" {
  set_time_limit(5m)
  var run = Run(each(1..=town_count))
  run.morning = run.forecast()
  ended = copy run.morning
  var rng = random.new(run.town.number)
  for _ in 0..6 {
    run.change(random_edit(edit rng))
    run.play(1m * rng.below(3))
    expect run.morning == ended
  }
}

test "when the dump moves at noon, the trucks that are done stay, and the others tip there" {
  var run = Run(1)
  run.play(6h)
  old_gate = run.plan.roads.dump
  run.move_dump_to(vec2(656, -581))
  run.play(6h)
  done = [District.lime, :violet, :rose]
  expect done.map(district => clock_text(run.morning.worked_until[Int(district)]))
    == ["11:49", "11:48", "11:27"]
  for truck in run.morning.trucks {
    expect truck.at == if done.has(truck.district) { old_gate } else { run.plan.roads.dump }
  }

  expect run.morning.is_finished() and clock_text(run.morning.clock) == "12:29"
}

test "a truck that's done sets out from where it's parked, once it's given a waiting street" {
  var run = Run(1)
  run.play(6h)
  (old_gate, rose) = (run.plan.roads.dump, Int(District.rose))
  run.change(:dump(40))
  run.play(1m)
  street = run.morning.trucks[0].ahead.last_where(pass => not pass.is_repeat)?.leg.street
    else panic("Coral isn't done")
  run.paint(:rose, Ring(run.town.middle_of(street), 1))
  expect run.morning.trucks[rose].task is :drive(leg, :to_tour) and leg.from == old_gate
  watch(edit run, 6h)
  expect_all_collected(run)
  expect run.morning.trucks[rose].task == :parked(40)
  expect run.morning.painted_by(:rose).any(pass => pass.leg.street == street and not pass.is_repeat)
}

test "in every town, a big truck that comes or goes before any truck is full counts as if from dawn" {
  set_time_limit(2m)
  var run = Run(each(1..=town_count))
  for turn in 0..2 {
    run.play(25m)
    run.change(:big_truck(District.all[(run.town.number + turn) % 6]))
  }

  run.play(24h)

  // The trucks' stripes are recorded a frame at a time, so this has the same frames.
  var from_dawn = Run.laid_out(run.town, run.layout)
  for frame in [25m, 25m, 24h] { from_dawn.play(frame) }
  expect run.morning == from_dawn.morning
}

test "given Big at 6:55, Coral tips three times that morning and is done at 11:50" {
  var run = Run(1)
  run.play(55m)
  expect 2_650 <= run.morning.progress.bags.in_trucks[0] <= 2_750
  run.change(:big_truck(:coral))
  run.play(24h)
  expect run.morning.timesheets[0].loads == 3 and clock_text(run.morning.worked_until[0]) == "11:50"
}

test "a truck that loses Big with too much aboard finishes its street, and stays big until it tips" {
  var run = Run(1)
  run.change(:big_truck(:coral))

  // With 3,590 bags it would fit an ordinary truck, but for the rest of its street.
  load = each(3_590, 3_601, 5_000)
  while run.morning.progress.bags.in_trucks[0] < load { run.play(500ms) }
  :drive(leg, :collecting) = run.morning.trucks[0].task else panic("it has just loaded a bag")
  taken_on = load + run.morning.progress.bags.on_curbs[leg.street]
  run.change(:big_truck(:sky))
  expect taken_on > 3_600 and run.morning.progress.bags.in_trucks[0] == load

  while run.morning.trucks[0].task is not :drive(_, :to_tour) {
    expect run.morning.progress.bags.bodies
      == [:big, :ordinary, :ordinary, :big, :ordinary, :ordinary]
    run.play(1s)
  }

  expect run.morning.progress.bags.at_dump[0] == taken_on
    and run.morning.progress.bags.bodies[0] == :ordinary
  watch(edit run, 24h)
  expect_all_collected(run)
}

test "a truck that has broken off goes on to the dump, even if it's given Big on the way" {
  var run = Run(1)
  while run.morning.trucks[0].task is not :drive(_, :to_dump) { run.play(10s) }
  run.change(:big_truck(:coral))
  while run.morning.trucks[0].task is :drive(_, :to_dump) { run.play(10s) }
  expect run.morning.trucks[0].task == :tip and run.morning.progress.bags.bodies[0] == :big
}

test "passing Big around and back while the clock stands still leaves no trace, at any time of day" {
  set_time_limit(2m)
  var run = Run(1)
  run.change(:big_truck(:coral))
  while not run.morning.is_finished() {
    run.play(13m)
    before = copy run.morning
    for district in [District.sky, :sky, :coral] { run.change(:big_truck(district)) }

    expect run.morning == before
  }
}
