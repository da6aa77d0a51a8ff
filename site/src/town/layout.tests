test "painting changes the streets under the brush, and no others" {
  town = Town(1)
  before = Layout(town)
  expect before.district_of[0] != :lime
  var layout = copy before
  layout.paint(town, :lime, town.middle_of(0), 10)
  expect layout.district_of[0] == :lime and layout.district_of[1..] == before.district_of[1..]
}

test "a block has one alley at a time, and none under the dump" {
  town = Town(1)
  var layout = Layout(town)
  alleys = town.blocks[40].alleys
  layout.toggle(town, alleys[0])
  expect alleys.map(alley => layout.is_open[alley]) == [true, false]
  layout.toggle(town, alleys[1])
  expect alleys.map(alley => layout.is_open[alley]) == [false, true]
  layout.move_dump(town, 40)
  layout.toggle(town, alleys[0])
  expect alleys.map(alley => layout.is_open[alley]) == [false, false]
}

test "a road can't be closed" {
  town = Town(1)
  var layout = Layout(town)
  layout.toggle(town, 0)
  expect layout == Layout(town)
}

test "a new alley joins the district around it" {
  town = Town(1)
  var layout = Layout(town)
  block = town.blocks[40]
  layout.paint(town, :violet, block.center, 200)
  layout.toggle(town, block.alleys[0])
  expect layout.district_of[block.alleys[0]] == :violet
}
