import ../testing/layouts { random_layout, toggled }
import ../testing/models { odd_by_counting }
import ./town { town_count }

test "painting changes the streets under the brush, and no others" {
  town = Town(1)
  before = Layout(town)
  expect before.district_of[0] != :lime
  var layout = copy before
  layout.paint(town, :lime, Ring(town.middle_of(0), 10))
  expect layout.district_of[0] == :lime and layout.district_of[1..] == before.district_of[1..]
}

test "a block has one alley at a time, and none under the dump" {
  town = Town(1)
  var layout = Layout(town)
  alleys = town.blocks[40].alleys
  layout.toggle(town, alleys[0])
  expect alleys.map(alley => layout.is_open[alley]) == [true, false]
  layout.toggle(town, alleys[1])
  expect alleys.map(alley => layout.is_open[alley]) == [false, true]
  layout.move_dump(town, 40)
  layout.toggle(town, alleys[0])
  expect alleys.map(alley => layout.is_open[alley]) == [false, false]
}

test "a road can't be closed" {
  town = Town(1)
  var layout = Layout(town)
  layout.toggle(town, 0)
  expect layout == Layout(town)
}

test "a new alley joins the district around it" {
  town = Town(1)
  var layout = Layout(town)
  block = town.blocks[40]
  layout.paint(town, :violet, Ring(block.center, 200))
  layout.toggle(town, block.alleys[0])
  expect layout.district_of[block.alleys[0]] == :violet
}

test "in every town, a new street between a district's odd junctions goes to such a district" {
  set_time_limit(2m)
  town = Town(each(1..=town_count))
  layout = if each(false, true) { random_layout(town, town.number) } else { Layout(town) }
  odd = District.all.map(district => odd_by_counting(town, layout, district))
  for number, street in town.streets {
    if layout.is_open[number] or not layout.can_toggle(town, number) { continue }
    helped = District.all.filter(
      district => odd[Int(district)].has(street.from) and odd[Int(district)].has(street.to)
    )
    if helped.is_empty() { continue }
    expect helped.has(toggled(town, layout, number).district_of[number])
  }
}
