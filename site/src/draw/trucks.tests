import random
import ../helpers { edited, random_edit }
import ../routes/plan { Plan }
import ../town/layout { Layout }
import ../town/town { town_count }

test "trucks that are done park around the dump, apart from each other" {
  town = Town(1)
  layout = Layout(town)
  var figures = List<Figure>()
  follow(edit figures, Morning.forecast(town, Plan(town, layout)), town, none)
  expect figures.size == 6
  for figure in figures {
    expect (figure.at - town.blocks[layout.dump].center).length() < 100
    expect figures.count(other => (other.at - figure.at).length() < 28) == 1
  }
}

fn places(morning: Morning, town: Town) -> List<Vec2> {
  var figures = List<Figure>()
  follow(edit figures, morning, town, none)
  figures.map(figure => figure.at)
}

test "in every town, a truck that's done keeps its place and its time until it's given a street" {
  set_time_limit(5m)
  town = Town(each(1..=town_count))
  var layout = Layout(town), plan = Plan(town, layout), rng = random.new(town.number)
  var morning = Morning(town, plan)
  while not morning.trucks.any(truck => truck.is_idle()) { morning.advance(1m, town, plan) }
  for _ in 0..8 {
    (earlier, drawn) = (copy morning, places(morning, town))
    change = if rng.below(2) == 0 { random_edit(edit rng) } else { :dump(u16(rng.below(1000))) }
    layout = edited(town, layout, change)
    before = replace(edit plan, Plan(town, layout))
    morning.change_plan(town, before, plan)
    morning.advance(1m * rng.below(10), town, plan)
    for k, truck in earlier.trucks {
      has_work = plan.tours[k].passes.any(
        pass => not pass.is_repeat and not earlier.progress.is_taken[pass.leg.street]
      )
      if truck.task is not :parked(_) or has_work { continue }
      expect places(morning, town)[k] == drawn[k]
      expect morning.worked_until[k] == earlier.worked_until[k]
    }
  }
}

fn long_trucks(morning: Morning, town: Town, layout: Layout) -> List<District> {
  var figures = List<Figure>()
  follow(edit figures, morning, town, layout.big_truck)
  expect figures.all(figure => 0 <= figure.load <= 1)
  District.all.filter(district => figures[Int(district)].stretch > 0)
}

test "a truck is long from when it's given Big until it has tipped, or at once after the morning" {
  town = Town(1)
  var layout = Layout(town)
  layout.toggle_big_truck(:coral)
  var plan = Plan(town, layout), morning = Morning(town, plan)
  while morning.progress.bags.in_trucks[0] < 5_000 { morning.advance(1m, town, plan) }
  expect long_trucks(morning, town, layout) == [:coral]

  layout.toggle_big_truck(:sky)
  before = replace(edit plan, Plan(town, layout))
  morning.change_plan(town, before, plan)
  expect long_trucks(morning, town, layout) == [:coral, :sky]
  morning.advance(1h, town, plan)
  expect long_trucks(morning, town, layout) == [:sky]

  morning.advance(24h, town, plan)
  layout.toggle_big_truck(:rose)
  expect long_trucks(morning, town, layout) == [:rose]
}
