import random
import shading { vec2 }
import ../helpers { Edit, edited, meters_from, random_edit, random_layout, with_bridges_closed }
import ../report { clock_text }
import ../routes/tour { Pass }
import ../town/layout { Layout }
import ../town/ring { Ring }
import ../town/town { TownNumber, town_count }
import ./truck { Task }

fn untouched(number: TownNumber) -> (Town, Layout, Plan) {
  town = Town(number)
  layout = Layout(town)
  plan = Plan(town, layout)
  (town, layout, plan)
}

// A test that calls this runs in every town, as it starts and as a user might leave it, and then
// with the big truck too.
fn each_layout() -> (Town, Layout, Plan) {
  town = Town(each(1..=town_count))
  (is_changed, has_big_truck) = each((false, false), (true, false), (true, true))
  var layout = if is_changed { random_layout(town, town.number) } else { Layout(town) }
  if has_big_truck { layout.toggle_big_truck(District.all[town.number % 6]) }
  plan = Plan(town, layout)
  (town, layout, plan)
}

fn capacity_of(district: District, layout: Layout) -> Int {
  if layout.big_truck == district { 6_000 } else { 3_600 }
}

fn Morning.painted_by(self, district: District) -> List<Pass> {
  own = @progress.stripes.filter(stripe => stripe.district == district)
  own.map(stripe => Pass { leg: stripe.leg, is_repeat: stripe.is_repeat })
}

test "each truck paints its whole tour in order, however often it breaks off" {
  set_time_limit(2m)
  (town, layout, plan) = each_layout()
  morning = Morning.forecast(town, plan)
  (put_out, from_dump) = (Progress(town).bags.on_curbs, meters_from(plan.roads.dump, town, layout))
  cut_off =
    town.streets_of_kind(:road).filter(street => from_dump[town.streets[street].from] is none)
  expect morning.progress.bags.at_dump.sum() == 100_000 - cut_off.sum(street => put_out[street])
  for district in District.all {
    (painted, tour) = (morning.painted_by(district), plan.tour(district).passes)
    expect painted.size == tour.size
    start = tour.find(painted.first() else continue) else panic("it starts on its tour")
    expect painted.map(pass => pass.leg) == (tour[start..] + tour[..start]).map(pass => pass.leg)
  }
}

test "a truck's first pass along one of its streets is bright, and every other pass is gray" {
  set_time_limit(2m)
  (town, layout, plan) = each_layout()
  var driven = Set<Size>()
  for stripe in Morning.forecast(town, plan).progress.stripes {
    is_own = layout.district_of[stripe.leg.street] == stripe.district
    expect stripe.is_repeat == (not is_own or driven.has(stripe.leg.street))
    if is_own { driven.add(stripe.leg.street) }
  }
}

// A plain model of when a truck that makes these passes is back at the dump, and empty.
fn done_by_adding_up(passes: [Pass], district: District, town: Town, layout: Layout) -> Duration {
  (put_out, from_dump) =
    (Progress(town).bags.on_curbs, meters_from(layout.dump_gate(town), town, layout))
  var stops: List<Size> = [passes[0].leg.from], load = 0, bag_count = 0
  for pass in passes.filter(pass => not pass.is_repeat) {
    if load + put_out[pass.leg.street] > capacity_of(district, layout) {
      stops.push(pass.leg.from)
      load = 0
    }

    load += put_out[pass.leg.street]
    bag_count += put_out[pass.leg.street]
  }

  on_tour = passes.sum(pass => Int(town.streets[pass.leg.street].meters))
  off_tour = stops.sum(stop => 2 * (from_dump[stop] else panic("a tour can be reached")))
  6h + 25s * Int(district) + 330ms * (on_tour + off_tour) + (725ms + 60ms) * bag_count
}

test "each truck is done when its driving, loading and tipping add up to" {
  set_time_limit(2m)
  (town, layout, plan) = each_layout()
  morning = Morning.forecast(town, plan)
  for district in District.all.filter(district => not plan.tour(district).passes.is_empty()) {
    expect morning.worked_until[Int(district)]
      == done_by_adding_up(morning.painted_by(district), district, town, layout)
  }
}

// A plain model of where that time goes, from the ticket's five parts.
fn timesheet_by_adding_up(
  passes: [Pass],
  district: District,
  town: Town,
  layout: Layout,
) -> Timesheet {
  (put_out, from_dump) =
    (Progress(town).bags.on_curbs, meters_from(layout.dump_gate(town), town, layout))
  (fresh, repeats) =
    (passes.filter(pass => not pass.is_repeat), passes.filter(pass => pass.is_repeat))
  var stops: List<Size> = [passes[0].leg.from], load = 0
  for pass in fresh {
    load += put_out[pass.leg.street]
    if load > capacity_of(district, layout) {
      stops.push(pass.leg.from)
      load = put_out[pass.leg.street]
    }
  }

  bag_count = fresh.sum(pass => put_out[pass.leg.street])
  Timesheet {
    ms: [
      725 * bag_count,
      330 * fresh.sum(pass => Int(town.streets[pass.leg.street].meters)),
      330 * repeats.sum(pass => Int(town.streets[pass.leg.street].meters)),
      330 * stops.sum(stop => 2 * (from_dump[stop] else panic("a tour can be reached"))),
      25_000 * Int(district) + 60 * bag_count,
    ],
    loads: if bag_count == 0 { 0 } else { stops.size },
  }
}

test "each truck's timesheet has its loads, and five parts that add up to its morning" {
  set_time_limit(2m)
  (town, layout, plan) = each_layout()
  morning = Morning.forecast(town, plan)
  for district in District.all.filter(district => not plan.tour(district).passes.is_empty()) {
    sheet = morning.timesheets[Int(district)]
    expect sheet == timesheet_by_adding_up(morning.painted_by(district), district, town, layout)
    expect 6h + 1ms * sheet.ms.sum() == morning.worked_until[Int(district)]
  }
}

test "a full truck goes to the dump, tips it all, and resumes where it broke off" {
  set_time_limit(2m)
  (town, _, plan) = untouched(each(1..=town_count))
  k = (town.number - 1) % District.all.size
  var morning = Morning(town, plan)
  while morning.trucks[k].task is not :drive(_, :to_dump) { morning.advance(1s, town, plan) }
  next = copy morning.trucks[k].ahead[0].leg
  expect morning.progress.bags.in_trucks[k] + morning.progress.bags.on_curbs[next.street] > 3_600

  while morning.trucks[k].task != :tip { morning.advance(1s, town, plan) }
  expect morning.trucks[k].at == plan.roads.dump
  while morning.trucks[k].task == :tip { morning.advance(1s, town, plan) }
  expect morning.progress.bags.in_trucks[k] == 0
  while morning.trucks[k].task is :drive(_, :to_tour) { morning.advance(1s, town, plan) }
  expect morning.trucks[k].task == :drive(next, :collecting)
}

test "the forecast is exact, however long the frames are" {
  set_time_limit(2m)
  (town, _, plan) = each_layout()
  forecast = Morning.forecast(town, plan)
  for frame in [1499ms, 7m] {
    var morning = Morning(town, plan)
    while not morning.is_over() { morning.advance(frame, town, plan) }
    expect morning.worked_until == forecast.worked_until and morning.clock == forecast.ended_at()
    expect morning.progress.bags == forecast.progress.bags
    expect morning.timesheets == forecast.timesheets
  }
}

test "trucks that are cut off wait with their loads, and finish once a bridge opens" {
  (town, layout, plan) = untouched(1)
  cut_off = Plan(town, with_bridges_closed(town, layout))
  var morning = Morning(town, plan)
  morning.advance(30m, town, plan)
  morning.change_plan(town, plan, cut_off)
  morning.advance(12h, town, cut_off)
  expect morning.trucks.count(truck => truck.task == :stranded) == 3
  expect morning.is_over() and morning.progress.bags.in_trucks.count(load => load > 0) == 3

  morning.change_plan(town, cut_off, plan)
  morning.advance(12h, town, plan)
  expect morning.bags_left() == 0
}

// No street is driven in ten seconds, so this sees each one that a truck turns into.
fn Morning.watch(edit self, time: Duration, town: Town, layout: Layout, plan: Plan) {
  for _ in 0..time.ms() / 10_000 {
    if @is_over() { return }
    before = @trucks.map(truck => (truck.task, truck.at))
    @advance(10s, town, plan)
    @expect_fair_moves(before, layout, plan)
  }
}

fn Morning.expect_fair_moves(self, before: [(Task, Size)], layout: Layout, plan: Plan) {
  for k, truck in @trucks {
    (last_task, was_at) = before[k]
    expect_way_known(truck, layout, plan)
    match truck.task {
      :drive(leg, purpose) => if truck.task != last_task {
        expect leg.from == was_at and layout.is_open[leg.street]
        expect plan.roads.streets.has(leg) or plan.roads.streets.has(leg.reversed())
        is_own = layout.district_of[leg.street] == truck.district
        load = @progress.bags.in_trucks[k] + @progress.bags.on_curbs[leg.street]
        if purpose == :collecting {
          expect is_own and load <= capacity_of(truck.district, layout)
        }

        if purpose == :repeating and is_own { expect @progress.is_taken[leg.street] }
      }
      :tip => expect truck.at == was_at and truck.at == plan.roads.dump
      :parked(block) => {
        expect truck.at == was_at
        if truck.task != last_task { expect truck.at == plan.roads.dump and block == layout.dump }
      }
      :stranded => expect truck.at == was_at and not plan.roads.served.has(truck.at)
      :wait_turn => expect truck.at == was_at
    }
  }
}

// A truck that's off its tour knows the whole way to the dump or to its next pass, if there is one.
fn expect_way_known(truck: Truck, layout: Layout, plan: Plan) {
  if truck.task is not :drive(_, :to_dump | :to_tour) { return }
  var end = truck.at
  for leg in truck.detour {
    expect leg.from == end and layout.is_open[leg.street]
    end = leg.to
  }

  if plan.roads.served.has(truck.at) {
    expect end == plan.roads.dump or end == truck.ahead.first()?.leg.from
  } else {
    expect truck.detour.is_empty()
  }
}

// Each edit comes some minutes after the last, and then the morning runs to its end. If it's
// finished sooner, the rest of the edits fall on the next one.
fn expect_nothing_missed(number: TownNumber, edits: [(Edit, u8)]) {
  var (town, layout, plan) = untouched(number)
  var morning = Morning(town, plan)
  var stood = copy morning
  for (change, minutes) in edits {
    morning.watch(1m * Int(minutes), town, layout, plan)
    if morning.is_finished() {
      morning.expect_all_collected(town, layout, plan)
      morning = Morning(town, plan)
    }

    // A truck may turn into a street and out again during a pause, so long as it never moves.
    if morning.clock != stood.clock { stood = copy morning }
    layout = edited(town, layout, change)
    before = replace(edit plan, Plan(town, layout))
    morning.change_plan(town, before, plan)

    // At 6:00 they start afresh, from wherever the dump is.
    if morning.clock == dawn { stood = Morning(town, plan) }
    morning.expect_fair_moves(stood.trucks.map(truck => (truck.task, truck.at)), layout, plan)
    for k, truck in morning.trucks { expect truck.place(town) == stood.trucks[k].place(town) }
  }

  morning.watch(100h, town, layout, plan)
  morning.expect_all_collected(town, layout, plan)
}

fn Morning.expect_all_collected(self, town: Town, layout: Layout, plan: Plan) {
  expect @is_over()
  collected = @progress.stripes.filter(stripe => not stripe.is_repeat)
  streets = Set.of(collected.map(stripe => stripe.leg.street))
  expect streets.size == collected.size
  for leg in plan.roads.streets {
    truck = @trucks[Int(layout.district_of[leg.street])]
    if plan.roads.served.has(leg.from) and truck.task != :stranded {
      expect @progress.bags.on_curbs[leg.street] == 0 and streets.has(leg.street)
    }
  }

  // Each truck has carried just the bags of the streets that it painted brightly.
  (put_out, now) = (Progress(town).bags.on_curbs, @progress.bags)
  for k, truck in @trucks {
    own = collected.filter(stripe => stripe.district == truck.district)
    expect now.in_trucks[k] + now.at_dump[k] == own.sum(stripe => put_out[stripe.leg.street])
    expect 6h + 1ms * @timesheets[k].ms.sum() == @worked_until[k]
    expect now.in_trucks[k] == 0 or truck.task == :stranded
  }
}

type FewEdits = List<(Edit, u8)> where it.size <= 5

test "whatever is changed while they work, no truck jumps and no street is missed" (
  number: TownNumber,
  edits: FewEdits,
) {
  set_time_limit(120s)
  expect_nothing_missed(number, edits)
}

test "in every town, no street is missed in a morning of a dozen changes" {
  set_time_limit(5m)
  number = each(1..=town_count)
  var rng = random.new(number)
  expect_nothing_missed(number, List.filled_by(12, _ => (random_edit(edit rng), u8(rng.below(60)))))
}

test "in every town, no truck jumps when changes come several to a pause, and some are undone" {
  set_time_limit(5m)
  number = each(1..=town_count)
  var rng = random.new(number), edits = List<(Edit, u8)>()
  for _ in 0..4 {
    (alley, bridge) = (Edit.alley(u16(rng.below(1000))), Edit.bridge(u8(rng.below(256))))
    edits += [(alley, u8(rng.below(170))), (bridge, 0), (random_edit(edit rng), 0)]
    edits += [(bridge, u8(rng.below(2))), (alley, 0)]
  }

  expect_nothing_missed(number, edits)
}

test "in every town, no street is missed or left half done as the big truck changes hands" {
  set_time_limit(5m)
  number = each(1..=town_count)
  var rng = random.new(number), edits = List<(Edit, u8)>()
  for _ in 0..5 {
    edits.push((:big_truck(District.all[rng.below(6)]), u8(rng.below(90))))
    edits.push((random_edit(edit rng), u8(rng.below(2) * 30)))
  }

  expect_nothing_missed(number, edits)
}

test "a truck that's tipping when the dump moves takes the rest of its load there" {
  (town, layout, plan) = untouched(1)
  moved = edited(town, layout, :dump(40))
  new_plan = Plan(town, moved)
  var morning = Morning(town, plan)
  while morning.progress.bags.at_dump[0] == 0 { morning.advance(10s, town, plan) }
  (tipped, ahead) = (morning.progress.bags.at_dump[0], copy morning.trucks[0].ahead)
  morning.change_plan(town, plan, new_plan)
  morning.watch(1m, town, moved, new_plan)
  expect morning.trucks[0].task is :drive(_, :to_dump)
    and morning.progress.bags.at_dump[0] == tipped
  expect morning.trucks[0].ahead == ahead
}

test "Coral's load doesn't grow until it's empty, if the dump moves next door while it's tipping" {
  var (town, layout, plan) = untouched(1)
  var morning = Morning(town, plan)
  (has_lost_big, moved_at, about, ends_at) = each(
    (false, 7h + 19m, 3_190, "12:25"),
    (false, 7h + 21m, 1_190, "12:25"),
    (true, 7h + 33m, 2_690, "12:24"),
  )
  if has_lost_big {
    morning.press_big(:coral, town, edit layout, edit plan)
    morning.advance(78m, town, plan)
    morning.press_big(:coral, town, edit layout, edit plan)
  }

  morning.advance(moved_at - morning.clock, town, plan)
  at_first = copy morning.progress.bags
  expect morning.trucks[0].task == :tip and (at_first.in_trucks[0] - about).abs() <= 20
  if has_lost_big { expect at_first.in_trucks[0] + at_first.at_dump[0] == 4_173 }
  layout.move_dump(town, town.block_at(vec2(-800, -150)) else panic("it's in a block"))
  before = replace(edit plan, Plan(town, layout))
  morning.change_plan(town, before, plan)
  while morning.progress.bags.in_trucks[0] > 0 {
    expect morning.progress.bags.in_trucks[0] <= at_first.in_trucks[0]
    morning.advance(1s, town, plan)
  }

  expect morning.progress.bags.at_dump[0] == at_first.at_dump[0] + at_first.in_trucks[0]
  morning.advance(24h, town, plan)
  expect clock_text(morning.clock) == ends_at
}

test "a full truck goes on to the dump, even if an alley is opened for it on the way" {
  var (town, layout, before) = untouched(1)
  var morning = Morning(town, before)
  while morning.trucks[0].task is not :drive(_, :to_dump) { morning.advance(10s, town, before) }
  alleys = town.streets_of_kind(:alley)
    .filter(alley => town.leg_along(alley).touches(morning.trucks[0].at))
  layout.toggle(town, alleys[each(0..alleys.size)])
  plan = Plan(town, layout)
  morning.change_plan(town, before, plan)
  while morning.trucks[0].task is :drive(_, :to_dump) { morning.advance(10s, town, plan) }
  expect morning.trucks[0].task == :tip
}

test "in every town, whatever is changed, a truck that has broken off tips before it resumes" {
  set_time_limit(5m)
  var (town, layout, plan) = untouched(each(1..=town_count))
  var morning = Morning(town, plan), rng = random.new(town.number)
  k = town.number % District.all.size
  while morning.trucks[k].task is not :drive(_, :to_dump) { morning.advance(10s, town, plan) }
  for step in 0..1000 {
    if step is 0 | 6 | 12 {
      layout = edited(town, layout, random_edit(edit rng))
      layout.paint(town, District.all[k], Ring(morning.trucks[k].place(town), F32(rng.below(200))))
      before = replace(edit plan, Plan(town, layout))
      morning.change_plan(town, before, plan)
    }

    if morning.trucks[k].task == :tip { return }
    expect morning.trucks[k].task is :drive(_, :to_dump) | :stranded
    morning.advance(10s, town, plan)
  }

  expect morning.trucks[k].task == :stranded
}

test "in every town, whatever is changed, a truck that has begun to tip collects nothing until it's empty" {
  set_time_limit(5m)
  var (town, layout, plan) = untouched(each(1..=town_count))
  var morning = Morning(town, plan), rng = random.new(town.number)
  (k, earlier_loads) = (rng.below(6), [0, 1, 99][rng.below(3)])
  if rng.below(2) == 0 {
    morning.press_big(District.all[k], town, edit layout, edit plan)
  }

  // It's the truck's first load, its second, or its last, when it has no tour left.
  while morning.trucks[k].task != :tip
      or (morning.timesheets[k].loads < earlier_loads and not morning.trucks[k].ahead.is_empty()) {
    morning.advance(1s, town, plan)
  }

  morning.advance(50ms * rng.below(morning.progress.bags.in_trucks[k]), town, plan)
  carried = morning.progress.bags.in_trucks[k] + morning.progress.bags.at_dump[k]
  for step in 0..2_000 {
    if step is 0 | 6 | 60 {
      layout = edited(
        town,
        layout,
        if step == 0 { :dump(u16(rng.below(1000))) } else { random_edit(edit rng) },
      )
      layout.paint(town, District.all[k], Ring(morning.trucks[k].place(town), F32(rng.below(1000))))
      layout.toggle_big_truck(District.all[rng.below(6)])
      before = replace(edit plan, Plan(town, layout))
      morning.change_plan(town, before, plan)
    }

    if morning.progress.bags.at_dump[k] == carried { return }
    expect morning.trucks[k].task is :drive(_, :to_dump) | :tip | :stranded
    expect morning.progress.bags.in_trucks[k] + morning.progress.bags.at_dump[k] == carried
    morning.advance(10s, town, plan)
  }

  expect morning.trucks[k].task == :stranded
}

test "in every town, a morning with every bag at the dump stays as it ended, whatever is changed" {
  set_time_limit(5m)
  var (town, layout, plan) = untouched(each(1..=town_count))
  ended = Morning.forecast(town, plan)
  var morning = copy ended, rng = random.new(town.number)
  for _ in 0..6 {
    layout = edited(town, layout, random_edit(edit rng))
    before = replace(edit plan, Plan(town, layout))
    morning.change_plan(town, before, plan)
    morning.advance(1m * rng.below(3), town, plan)
    expect morning == ended
  }
}

test "when the dump moves at noon, the trucks that are done stay, and the others tip there" {
  var (town, layout, before) = untouched(1)
  var morning = Morning(town, before)
  morning.advance(6h, town, before)
  layout.move_dump(town, town.block_at(vec2(656, -581)) else panic("it's in a block"))
  plan = Plan(town, layout)
  morning.change_plan(town, before, plan)
  morning.advance(6h, town, plan)
  done = [District.lime, :violet, :rose]
  expect done.map(district => clock_text(morning.worked_until[Int(district)]))
    == ["11:49", "11:48", "11:27"]
  for truck in morning.trucks {
    expect truck.at == if done.has(truck.district) { before.roads.dump } else { plan.roads.dump }
  }

  expect morning.is_finished() and clock_text(morning.clock) == "12:29"
}

test "a truck that's done sets out from where it's parked, once it's given a waiting street" {
  var (town, layout, plan) = untouched(1)
  var morning = Morning(town, plan)
  morning.advance(6h, town, plan)
  (old_gate, rose) = (plan.roads.dump, Int(District.rose))
  layout.move_dump(town, 40)
  before = replace(edit plan, Plan(town, layout))
  morning.change_plan(town, before, plan)
  morning.advance(1m, town, plan)
  street = morning.trucks[0].ahead.last_where(pass => not pass.is_repeat)?.leg.street
    else panic("Coral isn't done")
  layout.paint(town, :rose, Ring(town.middle_of(street), 1))
  painted = Plan(town, layout)
  morning.change_plan(town, plan, painted)
  expect morning.trucks[rose].task is :drive(leg, :to_tour) and leg.from == old_gate
  morning.watch(6h, town, layout, painted)
  morning.expect_all_collected(town, layout, painted)
  expect morning.trucks[rose].task == :parked(40)
  expect morning.painted_by(:rose).any(pass => pass.leg.street == street and not pass.is_repeat)
}

// Presses a district's Big while the morning is under way.
fn Morning.press_big(
  edit self,
  district: District,
  town: Town,
  edit layout: Layout,
  edit plan: Plan,
) {
  layout.toggle_big_truck(district)
  before = replace(edit plan, Plan(town, layout))
  @change_plan(town, before, plan)
}

test "in every town, a big truck that comes or goes before any truck is full counts as if from dawn" {
  set_time_limit(2m)
  var (town, layout, plan) = untouched(each(1..=town_count))
  var morning = Morning(town, plan)
  for turn in 0..2 {
    morning.advance(25m, town, plan)
    morning.press_big(District.all[(town.number + turn) % 6], town, edit layout, edit plan)
  }

  morning.advance(24h, town, plan)

  // The trucks' stripes are recorded a frame at a time, so this has the same frames.
  var from_dawn = Morning(town, plan)
  for frame in [25m, 25m, 24h] { from_dawn.advance(frame, town, plan) }
  expect morning == from_dawn
}

test "given Big at 6:55, Coral tips three times that morning and is done at 11:50" {
  var (town, layout, plan) = untouched(1)
  var morning = Morning(town, plan)
  morning.advance(55m, town, plan)
  expect 2_650 <= morning.progress.bags.in_trucks[0] <= 2_750
  morning.press_big(:coral, town, edit layout, edit plan)
  morning.advance(24h, town, plan)
  expect morning.timesheets[0].loads == 3 and clock_text(morning.worked_until[0]) == "11:50"
}

test "a truck that loses Big with too much aboard finishes its street, and stays big until it tips" {
  var (town, layout, plan) = untouched(1)
  var morning = Morning(town, plan)
  morning.press_big(:coral, town, edit layout, edit plan)

  // With 3,590 bags it would fit an ordinary truck, but for the rest of its street.
  load = each(3_590, 3_601, 5_000)
  while morning.progress.bags.in_trucks[0] < load { morning.advance(500ms, town, plan) }
  :drive(leg, :collecting) = morning.trucks[0].task else panic("it has just loaded a bag")
  taken_on = load + morning.progress.bags.on_curbs[leg.street]
  morning.press_big(:sky, town, edit layout, edit plan)
  expect taken_on > 3_600 and morning.progress.bags.in_trucks[0] == load

  while morning.trucks[0].task is not :drive(_, :to_tour) {
    expect morning.progress.bags.bodies == [:big, :ordinary, :ordinary, :big, :ordinary, :ordinary]
    morning.advance(1s, town, plan)
  }

  expect morning.progress.bags.at_dump[0] == taken_on
    and morning.progress.bags.bodies[0] == :ordinary
  morning.watch(24h, town, layout, plan)
  morning.expect_all_collected(town, layout, plan)
}

test "a truck that has broken off goes on to the dump, even if it's given Big on the way" {
  var (town, layout, plan) = untouched(1)
  var morning = Morning(town, plan)
  while morning.trucks[0].task is not :drive(_, :to_dump) { morning.advance(10s, town, plan) }
  morning.press_big(:coral, town, edit layout, edit plan)
  while morning.trucks[0].task is :drive(_, :to_dump) { morning.advance(10s, town, plan) }
  expect morning.trucks[0].task == :tip and morning.progress.bags.bodies[0] == :big
}

test "passing Big around and back while the clock stands still leaves no trace, at any time of day" {
  set_time_limit(2m)
  var (town, layout, plan) = untouched(1)
  var morning = Morning(town, plan)
  morning.press_big(:coral, town, edit layout, edit plan)
  while not morning.is_finished() {
    morning.advance(13m, town, plan)
    before = copy morning
    for district in [District.sky, :sky, :coral] {
      morning.press_big(district, town, edit layout, edit plan)
    }

    expect morning == before
  }
}
