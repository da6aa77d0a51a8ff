// What it costs a morning to make a change and take it back.
import random
import ../report { Report }
import ../routes/plan { Plan }
import ../routes/tour { Tour }
import ../testing/layouts { Edit, edited, random_edit, toggled }
import ../testing/run { Run }
import ../town/layout { District, Layout }
import ../town/town { town_count }
import ./morning { Morning }
import ./progress { Progress }

// Plays until some truck is part of the way through tipping, or none will be.
fn Run.play_until_tipping(edit self) {
  while not @morning.has_stopped() and not @morning.trucks.any(truck => truck.task == :tip) {
    @play(1m)
  }
}

test "in the second town, each kind of change can be tried for free, even while a truck is tipping" {
  var run = Run(2)
  run.play(1h)
  if each(false, true) { run.play_until_tipping() }
  at_first = copy run.layout
  run.change(each(Edit.paint(:lime, 60, -20), :alley(80), :bridge(0), :close_bridges, :dump(40)))
  expect run.layout != at_first
  run.change_to(at_first)
  run.play(24h)
  expect run.morning.worked_until == run.forecast().worked_until
}

test "a change that's taken back by hand costs nothing, even if a later one stays" {
  var plain = Run(1)
  plain.play_until_tipping()
  var curious = copy plain
  curious.change(:dump(40))
  curious.change(:alley(20))
  curious.change(:dump(u16(plain.layout.dump)))
  plain.change(:alley(20))
  curious.play(24h)
  plain.play(24h)
  expect curious.morning == plain.morning
}

// Makes a few changes, and then goes back a step at a time, or all at once.
fn Run.after_second_thoughts(take self, edit rng: random.Rng) -> Run {
  var steps = List<Layout>()
  for _ in 0..=rng.below(2) {
    steps.push(@layout)
    @change(random_edit(edit rng))
    @play(0s)
  }

  if rng.below(2) == 0 { steps.truncate(1) }
  for layout in reverse steps { @change_to(layout) }
  self
}

fn Run.outcome(take self) -> (Duration, List<Duration>, Progress) {
  @play(100h)
  (@morning.clock, @morning.worked_until, @morning.progress)
}

test "in every town, changes that cancel out while the clock stands still leave no trace" {
  set_time_limit(5m)
  var run = Run(each(1..=town_count)), rng = random.new(run.town.number)
  for _ in 0..4 {
    expect run.after_second_thoughts(edit rng).morning == run.morning

    // These may take back this change too, and reach it again by way of tours that are then known.
    run.change(random_edit(edit rng))
    expect run.after_second_thoughts(edit rng).outcome() == run.outcome()

    run.play(1s + 1s * rng.below(7_000))
    if rng.below(2) == 0 { run.play_until_tipping() }
    if run.morning.has_stopped() { run.restart() }
  }
}

test "in every town, a morning that's only changed before the clock moves ends as the panel says" {
  set_time_limit(5m)
  var run = Run(each(1..=town_count)), rng = random.new(run.town.number)
  var layouts: List<Layout> = [run.layout]
  for _ in 0..6 {
    match rng.below(4) {
      0 => run.change_to(layouts[rng.below(layouts.size)])
      1 => run.change(:big_truck(District.all[rng.below(6)]))
      else => run.change(random_edit(edit rng))
    }

    layouts.push(run.layout)
    run.play(0s)
    report = Report(run.town, run.plan)
    var played = copy run
    played.play(100h)
    expect (played.morning.clock, played.morning.bags_left()) == (report.ends_at, report.bags_left)
    expect played.morning.timesheets == report.scores.map(score => score.timesheet)
    expect run.morning == Morning(run.town, run.plan)
  }
}

test "a millisecond after 6:00, the trucks stay where they are when the dump moves" {
  var run = Run(1)
  run.play(1ms)
  places = run.morning.trucks.map(truck => truck.place(run.town))
  run.change(:dump(40))
  expect run.morning.trucks.map(truck => truck.place(run.town)) == places
}

// The streets that a truck has collected or is collecting, in order.
fn Run.collected_by(self, district: District) -> List<Size> {
  stripes = @morning.stripes_so_far().map(((stripe, _)) => stripe)
  own = stripes.filter(stripe => stripe.district == district and not stripe.is_repeat)
  own.map(stripe => stripe.leg.street)
}

// The layout that Find an alley would leave, and how many meters of doubling back it would save.
fn Run.with_best_alley(self) -> (Layout, Int) {
  before = Report(@town, @plan).doubling_back()
  alleys =
    @town.streets_of_kind(:alley).filter(alley => @plan.joins_odd_junctions(@town.leg_along(alley)))
  tried = alleys.map(alley => {
    layout = toggled(@town, @layout, alley)
    (layout, before - Report(@town, Plan(@town, layout)).doubling_back())
  })

  tried.max_by(((_, saved)) => saved) else panic("some alley joins two dots")
}

test "an alley that's found once the morning has ended moves no truck, and Violet drives it next" {
  set_time_limit(2m)
  var run = Run(1)
  run.play(24h)
  (ended, was_open) = (copy run.morning, copy run.layout.is_open)
  run.change_to(run.with_best_alley().0)
  run.play(1h)
  expect run.morning == ended
  run.morning = run.forecast()
  expect run.collected_by(:violet).count(street => not was_open[street]) == 1
}

test "after an alley is undone three minutes later, the trucks go on in their usual order" {
  set_time_limit(2m)
  var run = Run(2)
  var untouched = copy run
  (found, saved) = run.with_best_alley()
  expect saved == 327
  run.play(1h)
  run.change_to(found)
  run.play(3m)
  run.change_to(untouched.layout)
  begun = District.all.flat_map(district => run.collected_by(district))
  run.play(24h)
  untouched.play(24h)
  for district in District.all {
    expect run.collected_by(district).filter(street => not begun.has(street))
      == untouched.collected_by(district).filter(street => not begun.has(street))
  }
}

// The streets that a truck means to collect, in order, from one that it may have just turned into.
fn Run.order_for(self, district: District, was_taken: [Bool]) -> List<Size> {
  ahead = @morning.trucks[Int(district)].ahead.filter(pass => not pass.is_repeat)
  (@collected_by(district) + ahead.map(pass => pass.leg.street)).filter(
    street => not was_taken[street]
  )
}

// Checks that a truck has joined its tour where the nearest fresh pass starts.
fn Run.expect_joined_nearby(self, district: District, was_at: Size, order: [Size]) {
  meters = order.map(street => {
    pass = @plan.tour(district).passes
        .first_where(pass => not pass.is_repeat and pass.leg.street == street)
      else panic("it's one of the tour's streets")
    (@town.junctions[pass.leg.from] - @town.junctions[was_at]).length().to_int_clamped()
  })

  expect meters.first() == meters.min()
}

test "in every town, a truck joins a new tour nearby, and one that it's had in the same order" {
  set_time_limit(5m)
  var run = Run(each(1..=town_count)), rng = random.new(run.town.number)
  var layouts: List<Layout> = [run.layout], had = List<(District, Tour, List<Size>)>()
  for _ in 0..4 {
    layouts.push(edited(run.town, layouts[layouts.size - 1], random_edit(edit rng)))
  }

  for district in District.all {
    had.push(
      (district, run.plan.tour(district), run.order_for(district, run.town.streets.map(_ => false)))
    )
  }

  for _ in 0..10 {
    run.play(1s + 1s * rng.below(2_000))
    if run.morning.has_stopped() { return }
    before = copy run.morning
    run.change_to(layouts[rng.below(layouts.size)])
    for k, district in District.all {
      (tour, order) = (run.plan.tours[k], run.order_for(district, before.progress.is_taken))
      if had.first_where(old_one => old_one.0 == district and old_one.1 == tour)
          is some((_, _, first)) {
        expect order == first.filter(street => not before.progress.is_taken[street])
      } else {
        run.expect_joined_nearby(district, before.trucks[k].at, order)
        had.push((district, tour, order))
      }
    }
  }
}

test "a tour that a truck only had during a pause comes back in its order too" {
  var run = Run(2)
  run.play(1h)
  was_taken = copy run.morning.progress.is_taken
  run.change(:paint(:lime, 60, -20))
  first = copy run.layout
  orders = District.all.map(district => run.order_for(district, was_taken))
  run.change(:paint(:lime, 60, 10))
  run.play(40m)
  is_taken = copy run.morning.progress.is_taken
  run.change_to(first)
  for k, district in District.all {
    expect run.order_for(district, is_taken) == orders[k].filter(street => not is_taken[street])
  }
}

test "a tour that was tried and taken back in a pause is new to its truck, even if another change stays" {
  var plain = Run(each(1..=10))
  plain.play(1h)
  var curious = copy plain
  curious.change(:alley(20))
  curious.change(:dump(140))
  curious.change(:alley(20))
  plain.change(:dump(140))
  expect curious.after_a_while(:alley(20)).outcome() == plain.after_a_while(:alley(20)).outcome()
}

test "a tour that was undone in a pause is new to its truck when Redo brings it back" {
  var plain = Run(each(1..=10))
  plain.play(1h)
  var curious = copy plain
  curious.change(:alley(20))
  curious.change_to(plain.layout)
  expect curious.after_a_while(:alley(20)).outcome() == plain.after_a_while(:alley(20)).outcome()
}

fn Run.after_a_while(take self, change: Edit) -> Run {
  @play(40m)
  @change(change)
  self
}
