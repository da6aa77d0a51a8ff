// A morning that nothing disturbs, compared with its tours and with plain sums.
import ../routes/tour { Pass }
import ../testing/layouts { random_layout }
import ../testing/models { capacity_of, meters_from }
import ../testing/run { Run }
import ../town/layout { Layout }
import ../town/town { town_count }

// A test that calls this runs in every town, as it starts and as a user might leave it, and then
// with the big truck too.
fn each_run() -> Run {
  town = Town(each(1..=town_count))
  (is_changed, has_big_truck) = each((false, false), (true, false), (true, true))
  var layout = if is_changed { random_layout(town, town.number) } else { Layout(town) }
  if has_big_truck { layout.toggle_big_truck(District.all[town.number % 6]) }
  Run.laid_out(town, layout)
}

fn Morning.painted_by(self, district: District) -> List<Pass> {
  own = @progress.stripes.filter(stripe => stripe.district == district)
  own.map(stripe => Pass { leg: stripe.leg, is_repeat: stripe.is_repeat })
}

test "each truck paints its whole tour in order, however often it breaks off" {
  set_time_limit(2m)
  Run { town, layout, plan, .. } = each_run()
  morning = Morning.forecast(town, plan)
  (put_out, from_dump) = (Progress(town).bags.on_curbs, meters_from(plan.roads.dump, town, layout))
  cut_off =
    town.streets_of_kind(:road).filter(street => from_dump[town.streets[street].from] is none)
  expect morning.progress.bags.at_dump.sum() == 100_000 - cut_off.sum(street => put_out[street])
  for district in District.all {
    (painted, tour) = (morning.painted_by(district), plan.tour(district).passes)
    expect painted.size == tour.size
    start = tour.find(painted.first() else continue) else panic("it starts on its tour")
    expect painted.map(pass => pass.leg) == (tour[start..] + tour[..start]).map(pass => pass.leg)
  }
}

test "a truck's first pass along one of its streets is bright, and every other pass is gray" {
  set_time_limit(2m)
  Run { town, layout, plan, .. } = each_run()
  var driven = Set<Size>()
  for stripe in Morning.forecast(town, plan).progress.stripes {
    is_own = layout.district_of[stripe.leg.street] == stripe.district
    expect stripe.is_repeat == (not is_own or driven.has(stripe.leg.street))
    if is_own { driven.add(stripe.leg.street) }
  }
}

// A plain model of when a truck that makes these passes is back at the dump, and empty.
fn done_by_adding_up(passes: [Pass], district: District, town: Town, layout: Layout) -> Duration {
  (put_out, from_dump) =
    (Progress(town).bags.on_curbs, meters_from(layout.dump_gate(town), town, layout))
  var stops: List<Size> = [passes[0].leg.from], load = 0, bag_count = 0
  for pass in passes.filter(pass => not pass.is_repeat) {
    if load + put_out[pass.leg.street] > capacity_of(district, layout) {
      stops.push(pass.leg.from)
      load = 0
    }

    load += put_out[pass.leg.street]
    bag_count += put_out[pass.leg.street]
  }

  on_tour = passes.sum(pass => Int(town.streets[pass.leg.street].meters))
  off_tour = stops.sum(stop => 2 * (from_dump[stop] else panic("a tour can be reached")))
  6h + 25s * Int(district) + 330ms * (on_tour + off_tour) + (725ms + 60ms) * bag_count
}

test "each truck is done when its driving, loading and tipping add up to" {
  set_time_limit(2m)
  Run { town, layout, plan, .. } = each_run()
  morning = Morning.forecast(town, plan)
  for district in District.all.filter(district => not plan.tour(district).passes.is_empty()) {
    expect morning.worked_until[Int(district)]
      == done_by_adding_up(morning.painted_by(district), district, town, layout)
  }
}

// A plain model of how that time is shared among the five parts of a morning.
fn timesheet_by_adding_up(
  passes: [Pass],
  district: District,
  town: Town,
  layout: Layout,
) -> Timesheet {
  (put_out, from_dump) =
    (Progress(town).bags.on_curbs, meters_from(layout.dump_gate(town), town, layout))
  (fresh, repeats) =
    (passes.filter(pass => not pass.is_repeat), passes.filter(pass => pass.is_repeat))
  var stops: List<Size> = [passes[0].leg.from], load = 0
  for pass in fresh {
    load += put_out[pass.leg.street]
    if load > capacity_of(district, layout) {
      stops.push(pass.leg.from)
      load = put_out[pass.leg.street]
    }
  }

  bag_count = fresh.sum(pass => put_out[pass.leg.street])
  Timesheet {
    ms: [
      725 * bag_count,
      330 * fresh.sum(pass => Int(town.streets[pass.leg.street].meters)),
      330 * repeats.sum(pass => Int(town.streets[pass.leg.street].meters)),
      330 * stops.sum(stop => 2 * (from_dump[stop] else panic("a tour can be reached"))),
      25_000 * Int(district) + 60 * bag_count,
    ],
    loads: if bag_count == 0 { 0 } else { stops.size },
  }
}

test "each truck's timesheet has its loads, and five parts that add up to its morning" {
  set_time_limit(2m)
  Run { town, layout, plan, .. } = each_run()
  morning = Morning.forecast(town, plan)
  for district in District.all.filter(district => not plan.tour(district).passes.is_empty()) {
    sheet = morning.timesheets[Int(district)]
    expect sheet == timesheet_by_adding_up(morning.painted_by(district), district, town, layout)
    expect 6h + 1ms * sheet.ms.sum() == morning.worked_until[Int(district)]
  }
}

test "the forecast is exact, however long the frames are" {
  set_time_limit(2m)
  at_dawn = each_run()
  forecast = at_dawn.forecast()
  for frame in [1499ms, 7m] {
    var run = copy at_dawn
    while not run.morning.has_stopped() { run.play(frame) }
    morning = run.morning
    expect morning.worked_until == forecast.worked_until and morning.clock == forecast.ended_at()
    expect morning.progress.bags == forecast.progress.bags
    expect morning.timesheets == forecast.timesheets
  }
}
