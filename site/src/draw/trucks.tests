import random
import ../testing/layouts { random_edit }
import ../testing/run { Run }
import ../town/town { town_count }

fn Run.figures(self) -> List<Figure> {
  var figures = List<Figure>()
  follow(edit figures, @morning, @town, @layout.big_truck)
  figures
}

test "trucks that are done park around the dump, apart from each other" {
  var run = Run(1)
  run.play(24h)
  figures = run.figures()
  expect figures.size == 6
  for figure in figures {
    expect (figure.at - run.town.blocks[run.layout.dump].center).length() < 100
    expect figures.count(other => (other.at - figure.at).length() < 28) == 1
  }
}

test "in every town, a truck that's done keeps its place and its time until it's given a street" {
  set_time_limit(5m)
  var run = Run(each(1..=town_count)), rng = random.new(run.town.number)
  while not run.morning.trucks.any(truck => truck.is_idle()) { run.play(1m) }
  for _ in 0..8 {
    (earlier, drawn) = (copy run.morning, run.figures())
    run.change(if rng.below(2) == 0 { random_edit(edit rng) } else { :dump(u16(rng.below(1000))) })
    run.play(1m * rng.below(10))
    for k, truck in earlier.trucks {
      has_work = run.plan.tours[k].passes.any(
        pass => not pass.is_repeat and not earlier.progress.is_taken[pass.leg.street]
      )
      if truck.task is not :parked(_) or has_work { continue }
      expect run.figures()[k].at == drawn[k].at
      expect run.morning.worked_until[k] == earlier.worked_until[k]
    }
  }
}

fn Run.long_trucks(self) -> List<District> {
  figures = @figures()
  expect figures.all(figure => 0 <= figure.load <= 1)
  District.all.filter(district => figures[Int(district)].stretch > 0)
}

test "a truck is long from when it's given Big until it has tipped, or at once after the morning" {
  var run = Run(1)
  run.change(:big_truck(:coral))
  while run.morning.progress.bags.in_trucks[0] < 5_000 { run.play(1m) }
  expect run.long_trucks() == [:coral]

  run.change(:big_truck(:sky))
  expect run.long_trucks() == [:coral, :sky]
  run.play(1h)
  expect run.long_trucks() == [:sky]

  run.play(24h)
  run.change(:big_truck(:rose))
  expect run.long_trucks() == [:rose]
}
