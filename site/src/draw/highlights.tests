import shading { Vec2 }
import ../rounds/morning { Morning }
import ../routes/plan { Plan }
import ../testing/layouts { random_layout }
import ../town/town { TownNumber, distance_to_segment, town_count }
import ./marks { marks_of }

fn middle(line: Line) -> Vec2 { line.from.mix(line.to, 0.5) }

fn overlaps(line: Line, mark: Line) -> Bool {
  (reach, length) = (line.radius + mark.radius, (line.to - line.from).length())
  if distance_to_segment(middle(line), mark.from, mark.to) > reach + length { return false }
  List
    .filled_by(21, k => line.from.mix(line.to, F32(k) / 20))
    .any(place => distance_to_segment(place, mark.from, mark.to) < reach)
}

test "the districts are shown without covering any dot, repeat or paint" (
  number: TownNumber,
  seed: u32,
) {
  set_time_limit(5m)
  town = Town(number)
  layout = random_layout(town, seed)
  plan = Plan(town, layout)
  marks = marks_of(town, plan, Morning.forecast(town, plan))
  for line in of_districts(town, layout) { expect not marks.any(mark => overlaps(line, mark)) }
}

test "each open street is shown in its own district's color, and no other" (
  number: TownNumber,
  seed: u32,
) {
  set_time_limit(5m)
  town = Town(number)
  layout = random_layout(town, seed)
  open = layout.open_streets(town).map(leg => leg.street)
  var shown = Set<Size>()
  for line in of_districts(town, layout) {
    street = town.street_nearest(middle(line), open)
    expect line.color == color_of(layout.district_of[street]).opaque()
    shown.add(street)
  }

  expect shown.keys().sorted() == open
}

test "even with an alley across every block, no tag touches a dot or another street's paint" {
  set_time_limit(5m)
  (town, way) = (Town(each(1..=town_count)), each(0, 1))
  var layout = Layout(town)
  for block in town.blocks { layout.toggle(town, block.alleys[way]) }
  marks = layout.open_streets(town).map(leg => Line.along(town, leg, 6, white.opaque()))
    + town.junctions.map(junction => Line.disc(junction, 10, white.opaque()))
  for line in of_districts(town, layout) { expect not marks.any(mark => overlaps(line, mark)) }
}

fn has_room(town: Town, street: Size, others: [Size]) -> Bool {
  [-to_sidewalk, to_sidewalk].any(
    aside => tag_beside(town, street, aside, others, white) is not none
  )
}

test "every street of every town has room for a tag, whichever alleys are open" {
  town = Town(each(1..=town_count))
  var alleys_beside = town.streets.map(_ => List<List<Size>>())
  for block in town.blocks {
    for alley in block.alleys { expect has_room(town, alley, block.roads) }
    for road in block.roads { alleys_beside[road].push(block.alleys) }
  }

  for road, sides in alleys_beside {
    [left, right] = sides else continue
    for open in left.flat_map(one => right.map(other => [one, other])) {
      expect has_room(town, road, open)
    }
  }
}

test "the brush paints each open street whose middle is inside its ring, and no other" {
  town = Town(each(1..=town_count))
  before = random_layout(town, town.number)
  (center, radius) = (town.blocks[town.number].center, F32(25 + town.number * 3))
  ring = of_brush(Ring(center, radius), :lime).filter(line => line.color == white.opaque())
  reach = (ring[0].from - center).length()
  var layout = copy before
  layout.paint(town, :lime, Ring(center, radius))
  for street, district in before.district_of {
    is_under = before.is_open[street] and (town.middle_of(street) - center).length() <= reach
    expect layout.district_of[street] == if is_under { :lime } else { district }
  }
}
