import shading { Vec2 }
import ../testing/layouts { random_layout, scattered_layout, with_bridges_closed }
import ../town/ring { Ring }
import ../town/town { town_count }

fn Plan.fresh_streets(self) -> List<Size> {
  @tours
    .flat_map(tour => tour.passes)
    .filter(pass => not pass.is_repeat)
    .map(pass => pass.leg.street)
    .sorted()
}

test "between them, the tours collect each open street of every town once" {
  town = Town(each(1..=town_count))
  layout = Layout(town)
  expect Plan(town, layout).fresh_streets() == layout.open_streets(town).map(leg => leg.street)
}

test "one truck can have the whole town" {
  town = Town(1)
  var layout = Layout(town)
  layout.paint(town, :sky, Ring(Vec2.zero(), 5000))
  plan = Plan(town, layout)
  expect plan.fresh_streets().size == layout.open_streets(town).size
  expect District.all.filter(district => not plan.tour(district).passes.is_empty()) == [:sky]
}

test "a district of one block has no doubling back until an alley makes two corners odd" {
  town = Town(1)
  var layout = Layout(town)
  layout.paint(town, :sky, Ring(Vec2.zero(), 5000))
  for street in 0..4 { layout.paint(town, :lime, Ring(town.middle_of(street), 1)) }
  expect Plan(town, layout).doubling_back(town, :lime) == 0

  alley = town.blocks[0].alleys[0]
  layout.toggle(town, alley)
  layout.paint(town, :lime, Ring(town.middle_of(alley), 1))
  expect Plan(town, layout).doubling_back(town, :lime) == town.streets[alley].meters
}

test "with every bridge closed, the far bank has no tours" {
  town = Town(1)
  plan = Plan(town, with_bridges_closed(town, Layout(town)))
  expect District.all.filter(district => plan.tour(district).passes.is_empty())
    == [:coral, :amber, :sky]
}

test "districts that are scattered street by street still get every street collected" {
  town = Town(each(1..=5))
  layout = scattered_layout(town, town.number + 1)
  expect Plan(town, layout).fresh_streets() == layout.open_streets(town).map(leg => leg.street)
}

test "in every town, the big truck changes no tour, dot or repeat" {
  set_time_limit(2m)
  town = Town(each(1..=town_count))
  var layout = random_layout(town, town.number)
  without = Plan(town, layout)
  layout.toggle_big_truck(District.all[town.number % 6])
  expect Plan(town, layout).tours == without.tours
}
