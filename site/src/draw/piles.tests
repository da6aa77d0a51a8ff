import ../routes/plan { Plan }
import ../town/layout { Layout }

test "the bags that are drawn on a street are those that are counted there, ahead of its truck" {
  town = Town(1)
  plan = Plan(town, Layout(town))
  var morning = Morning(town, plan)
  morning.advance(each(0m, 20m, 2h), town, plan)
  (all, sweeps) = (put_out(town), sweeps_of(town, morning))
  expect all.size == 100_000

  drawn = all.filter(bag => bag.sight(sweeps[bag.street]) is not none)
  var missing = copy morning.progress.bags.on_curbs
  for bag in drawn { missing[bag.street] -= 1 }
  for truck in morning.trucks {
    :drive(leg, :collecting) = truck.task else continue
    end = town.junctions[leg.to]
    for bag in drawn.filter(bag => bag.street == leg.street) {
      expect (end - bag.home).length() < (end - truck.place(town)).length() + 35
    }

    // The bag that's landing leaves the picture just before it's counted in the truck.
    if missing[leg.street] == 1 { missing[leg.street] = 0 }
  }

  expect missing.all(count => count == 0)
}
