import shading { vec2 }
import ../routes/legs { reached_from }

fn Town.legs_of(self, kinds: [Kind]) -> List<Leg> {
  List
    .filled_by(@streets.size, street => @leg_along(street))
    .filter(leg => kinds.has(@streets[leg.street].kind))
}

test "a town is two banks that only its bridges join" {
  town = Town(each(1..=town_count))
  bridges = town.legs_of([:bridge])
  expect bridges.size >= 3

  roads = town.legs_of([:road, :alley])
  (near, far) = (reached_from(roads, bridges[0].from), reached_from(roads, bridges[0].to))
  expect not near.has_any(far) and near.size + far.size == town.junctions.size
  expect min(near.size, far.size) > 120
}

test "no street is too short or too long to build along" {
  for street in Town(each(1..=town_count)).streets {
    if street.kind == :road { expect 45 < street.meters < 200 }
  }
}

test "the same number gives the same town, and another gives another" {
  expect Town(7).streets == Town(7).streets and Town(7).streets != Town(8).streets
}

test "a block is found by its center, and none is found at sea" {
  town = Town(1)
  for number, block in town.blocks { expect town.block_at(block.center) == number }
  expect town.block_at(vec2(3000, 0)) is none
}
