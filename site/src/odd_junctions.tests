// The white dots and the Odd column have to go by a district's own streets, and the alleys that are
// worth trying by the dots.
import shading { Vec2, white }
import test_tabs
import ./draw/marks { marks_of }
import ./report { Report, clock_text }
import ./rounds/morning { Morning }
import ./routes/plan { Plan }
import ./testing/layouts { random_layout, toggled, with_bridges_closed }
import ./testing/models { odd_by_counting }
import ./testing/page { click_at, close_bridges, open_town }
import ./testing/picture { color_at, draw_frame, is_close }
import ./testing/readings { row }
import ./town/layout { District, Layout }
import ./town/ring { Ring }
import ./town/town { Block, Town, TownNumber }

// The junctions that are drawn with a white dot, in order.
fn dots(town: Town, layout: Layout) -> List<Size> {
  plan = Plan(town, layout)
  dotted = marks_of(town, plan, Morning(town, plan))
    .filter(line => line.from == line.to and line.color == white.opaque())
    .map(dot => Size(town.junctions.find(dot.from) else panic("a dot isn't at a junction")))
  Set.of(dotted).keys().sorted()
}

fn figures(town: Town, layout: Layout, district: District) -> (Int, Int, Text) {
  score = Report(town, Plan(town, layout)).scores[Int(district)]
  (score.odd_junctions, score.doubling_back, clock_text(score.done_at else panic("it has no tour")))
}

fn give(edit layout: Layout, town: Town, district: District, streets: [Size]) {
  for street in streets {
    layout.paint(town, district, Ring(town.middle_of(street), 1))
  }
}

fn dump_block(town: Town) -> Block { town.blocks[Layout(town).dump] }

fn east_block(town: Town) -> Block {
  town.blocks.max_by(block => block.center.x.to_int_clamped()) else panic("a town has blocks")
}

fn all_sky_but(town: Town, lime: [Size]) -> Layout {
  var layout = Layout(town)
  layout.paint(town, :sky, Ring(Vec2.zero(), 5000))
  give(edit layout, town, :lime, lime)
  layout
}

test "a ring of streets apart from the rest of its district moves no dots" {
  town = Town(1)
  var layout = Layout(town)
  give(edit layout, town, each(District.lime, District.violet), dump_block(town).roads)
  expect dots(town, layout) == dots(town, Layout(town))
}

test "a district of two rings has no odd junctions" {
  town = Town(1)
  layout = all_sky_but(town, dump_block(town).roads + east_block(town).roads)
  expect figures(town, layout, :lime) == (0, 4936, "6:49")
}

test "an alley across one of two rings makes just its own ends odd" {
  town = Town(1)
  var layout = all_sky_but(town, dump_block(town).roads + east_block(town).roads)
  alley = town.leg_along(east_block(town).alleys[each(0, 1)])
  layout.toggle(town, alley.street)
  give(edit layout, town, :lime, [alley.street])
  expect figures(town, layout, :lime).0 == 2
  expect dots(town, layout).count(dot => alley.touches(dot)) == 2
}

test "two streets that are far apart have four odd ends" {
  town = Town(1)
  streets = [dump_block(town).roads[each(0..4)], east_block(town).roads[each(0..4)]]
  layout = all_sky_but(town, streets)
  expect figures(town, layout, :lime).0 == 4
  expect dots(town, layout).count(dot => streets.any(street => town.leg_along(street).touches(dot)))
    == 4
}

test "streets that are cut off from the dump make no junction odd" with test_tabs {
  set_time_limit(5m)
  (tab, town) = (open_town(), Town(1))
  var layout = Layout(town)
  give(edit layout, town, :sky, dump_block(town).roads)
  tab.click("Paint Sky")
  click_at(tab, dump_block(town).center)
  tab.click("Alley")
  close_bridges(tab)
  expect row(tab, Int(District.sky)) == ["Sky", "0", "−5,917 0 m", "6:12"]
  expect row(tab, Int(District.coral)) == ["Coral", "–", "–", "–"]
  expect row(tab, Int(District.amber)) == ["Amber", "–", "–", "–"]
  layout = with_bridges_closed(town, layout)
  west_bank = Plan(town, layout).roads.served
  expect dots(town, layout).all(dot => west_bank.has(dot))
}

test "the page shows the right figures and dots once the dump's streets are painted"
    with test_tabs {
  set_time_limit(5m)
  (tab, town) = (open_town(), Town(1))
  tab.click("Pause")
  tab.click("Paint Lime")
  click_at(tab, dump_block(town).center)
  expect row(tab, Int(District.lime)) == ["Lime", "24", "+608 2,730 m", "12:02"]

  tab.click("Undo")
  tab.click("Paint Violet")
  click_at(tab, dump_block(town).center)
  expect row(tab, Int(District.violet)) == ["Violet", "28", "+262 2,091 m", "12:01"]
  tab.click("Dump")
  draw_frame(tab)
  (south_corner, end_of_single_street) = (town.junctions[302], town.junctions[272])
  expect not is_close(color_at(tab, south_corner), 0xffffff)
  expect is_close(color_at(tab, end_of_single_street), 0xffffff)
}

test "however a town is laid out, the dots, the figures and the alleys to try match a count" (
  number: TownNumber,
  seed: u32,
  is_cut_in_two: Bool,
) {
  set_time_limit(5m)
  town = Town(number)
  var layout = random_layout(town, seed)
  if is_cut_in_two { layout = with_bridges_closed(town, layout) }
  plan = Plan(town, layout)
  odd = District.all.map(district => odd_by_counting(town, layout, district))
  drawn = dots(town, layout)
  expect drawn == Set.of(odd.flat_map(junctions => junctions)).keys().sorted()
  expect Report(town, plan).scores.map(score => score.odd_junctions)
    == odd.map(junctions => junctions.size)
  for street in town.streets_of_kind(:alley) {
    alley = town.leg_along(street)
    expect plan.joins_odd_junctions(alley) == (drawn.has(alley.from) and drawn.has(alley.to))
  }
}

test "an alley between two of a district's dots takes them away, even at a neighbor's border" {
  town = Town(2)
  (before, alley) = (Layout(town), town.leg_along(407))
  (was, now) = (Plan(town, before), Plan(town, toggled(town, before, alley.street)))
  expect was.tours.any(tour => tour.odd.has(alley.from) and tour.odd.has(alley.to))
  expect now.tours.sum(tour => tour.odd.size) == was.tours.sum(tour => tour.odd.size) - 2
  expect Report(town, now).doubling_back() == Report(town, was).doubling_back() - 225
}
