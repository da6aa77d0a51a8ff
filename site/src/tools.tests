import random
import shading { clamp, vec2 }
import test_tabs { BrowserTab, css, wait }
import ./report { clock_text }
import ./rounds/morning { Morning }
import ./routes/legs { Leg }
import ./routes/plan { Plan }
import ./testing/models { odd_by_counting }
import ./testing/page {
  click_at, first_camera, hover_over, open_town, paused_at_dawn, play_to_end, play_until,
  start_dragging, stroke,
}
import ./testing/picture { color_at, count_along, draw_frame, is_asphalt, is_close, is_pale }
import ./testing/places { at_sea }
import ./testing/readings {
  bag_counts, banner, clock, column, doubling_back, forecast, label_lines, last_done, verdict,
}
import ./testing/run { Run }
import ./town/props { props_on }
import ./town/town { Town }

with test_tabs

// An alley that would join two of Coral's odd junctions between which it now doubles back, and a
// place to point at it.
fn shortcut(town: Town) -> (Leg, Vec2) {
  plan = Plan(town, Layout(town))
  (odd, repeated) = (plan.tour(:coral).odd, plan.repeats().map(leg => leg.street))
  alleys = town.streets_of_kind(:alley).map(street => town.leg_along(street))
  alley = alleys.first_where(
    leg => odd.has(leg.from)
      and odd.has(leg.to)
      and plan.roads.path(leg.from, leg.to).all(step => repeated.has(step.street))
  ) else panic("no alley joins a pair")
  (alley, town.junctions[alley.from].mix(town.junctions[alley.to], 0.3))
}

// The alley makes both of its ends even, so it saves the shortest way between them.
fn meters_saved_by(alley: Leg, town: Town) -> Int {
  Plan(town, Layout(town)).roads.ways_from([alley.from]).meters_to(alley.to)
}

test "an alley between paired junctions is paved, and takes away their dots and their repeats" {
  set_time_limit(5m)
  (tab, town) = (open_town(), Town(1))
  (alley, place) = shortcut(town)
  saved = meters_saved_by(alley, town)
  click_at(tab, place)
  tab.click("Pause")
  expect doubling_back(tab) == "{(12_450 - saved).with_commas()} m−{saved}"
  expect column(tab, :difference) == ["−{saved}"]
  wait(6s)
  draw_frame(tab)
  expect is_asphalt(color_at(tab, place)) and is_asphalt(color_at(tab, town.junctions[alley.from]))
}

test "a stroke of the brush gives streets to another truck" {
  set_time_limit(5m)
  (tab, town) = (open_town(), Town(1))
  block = town.block_nearest(vec2(700, -600))
  house = props_on(town, block)[0].center
  tab.click("Pause")
  tab.click("Paint Sky")
  hover_over(tab, house - vec2(200, 0))
  tab.pointer_down()
  hover_over(tab, house + vec2(200, 0))
  tab.pointer_up()
  expect column(tab, :difference).size == 2
  wait(6s)
  draw_frame(tab)
  roof = color_at(tab, house)
  expect Int(roof.b) > Int(roof.r) + 25
}

test "while a color is chosen, each dot is white and each planned repeat is pale" {
  set_time_limit(5m)
  (tab, town) = (open_town(), Town(1))
  plan = Plan(town, Layout(town))
  tab.click("Pause")
  tab.click("Paint Lime")
  draw_frame(tab)

  // The trucks and the gulls are all still near the dump.
  gate = town.junctions[plan.roads.dump]
  dots = plan.tours.flat_map(tour => tour.odd.map(junction => town.junctions[junction]))
  for place in dots.filter(dot => (dot - gate).length() > 250) {
    expect is_close(color_at(tab, place), 0xffffff)
  }

  repeats = plan.repeats().map(leg => town.middle_of(leg.street))
  for place in repeats.filter(repeat => (repeat - gate).length() > 250) {
    expect is_pale(color_at(tab, place))
  }
}

fn has_tag(tab: BrowserTab, town: Town, street: Size, district: District) -> Bool {
  (from, to) = town.ends_of(street)
  (middle, aside) = (town.middle_of(street), (to - from).normalize_or_zero().perpendicular())
  count_along(
    tab,
    middle + aside * 9,
    middle + aside * 13,
    color => is_close(color, district.color),
  ) > 0
}

test "while a color is chosen, a collected street is bright and a waiting one is dark" {
  set_time_limit(5m)
  (tab, town) = (open_town(), Town(1))
  plan = Plan(town, Layout(town))
  repeated = plan.repeats().map(leg => leg.street)
  in_order = Morning(town, plan).trucks[0].ahead
    .map(pass => pass.leg.street)
    .filter(street => not repeated.has(street))
  (collected, waiting) = (in_order[0], in_order[in_order.size - 1])
  tab.click("Restart the morning")
  tab.click("Paint Lime")
  play_until(tab, 8h)

  // A stroke that Escape drops leaves the tags as they were.
  hover_over(tab, town.middle_of(collected))
  tab.pointer_down()
  tab.press("escape")
  tab.pointer_up()
  hover_over(tab, at_sea)
  draw_frame(tab)
  expect is_close(color_at(tab, town.middle_of(collected)), District.coral.color)
  expect is_asphalt(color_at(tab, town.middle_of(waiting)))
  expect has_tag(tab, town, collected, :coral) and has_tag(tab, town, waiting, :coral)

  // A street that changes hands gets a new tag, even if it's been collected.
  click_at(tab, town.middle_of(collected))
  hover_over(tab, at_sea)
  draw_frame(tab)
  expect has_tag(tab, town, collected, :lime)
}

// How far a place is from a path that goes right from (300, −600), and then down to (900, 0).
fn meters_from_bent_path(place: Vec2) -> F32 {
  (across, down) = (vec2(clamp(place.x, 300, 900), -600), vec2(900, clamp(place.y, -600, 0)))
  min((place - across).length(), (place - down).length())
}

test "a bent stroke paints just the streets along its path, as far out as the brush's ring" {
  set_time_limit(10m)
  (tab, town) = (open_town(), Town(1))
  tab.click("Pause")
  tab.click("Paint Lime")
  hover_over(tab, vec2(300, -600))
  tab.pointer_down()
  hover_over(tab, vec2(900, -600))
  hover_over(tab, vec2(900, 0))
  tab.pointer_up()
  expect forecast(tab) == ["14,833 m+2,383", "13:53"]
  draw_frame(tab)
  expect count_along(tab, vec2(967, 0), vec2(971, 0), is_pale) > 0

  // The ring would tint the tags that are under it.
  hover_over(tab, at_sea)
  draw_frame(tab)
  layout = Layout(town)
  others = layout.open_streets(town)
    .map(leg => leg.street)
    .filter(street => layout.district_of[street] != :lime)
  around = others.filter(street => meters_from_bent_path(town.middle_of(street)) < 250)
  under = others.filter(street => meters_from_bent_path(town.middle_of(street)) <= 68.9)
  expect under.size == 29 and around.filter(street => has_tag(tab, town, street, :lime)) == under
}

test "however a stroke winds, it paints what its straight parts would" {
  set_time_limit(5m)
  (tab, town) = (open_town(), Town(1))
  var layout = Layout(town), rng = random.new(1)
  radius = 26 * first_camera(tab, 1).meters_per_pixel()
  tab.click("Pause")
  for district in District.all {
    path = List.filled_by(5, _ => town.blocks[rng.below(town.blocks.size)].center)
    tab.click("Paint {district.label}")
    hover_over(tab, path[0])
    tab.pointer_down()
    for k in 1..path.size {
      hover_over(tab, path[k])
      layout.paint(town, district, Ring(path[k], radius), from: Ring(path[k - 1], radius))
    }

    tab.pointer_up()
    expect column(tab, :odd)
      == District.all.map(each_one => "{odd_by_counting(town, layout, each_one).size}")
  }
}

test "the dump moves to the block that's clicked, which changes the times but not the tours" {
  set_time_limit(5m)
  (tab, town) = (open_town(), Town(1))
  place = town.blocks[town.block_nearest(vec2(700, -600))].center
  tab.click("Dump")
  click_at(tab, place)
  draw_frame(tab)
  expect is_close(color_at(tab, place), 0x5b4632)
  expect not is_close(color_at(tab, town.blocks[Layout(town).dump].center), 0x5b4632)
  expect forecast(tab) is ["12,450 m", done_at] and done_at != "12:34"
}

test "pointing at an alley says what it would save, and lights up the repeats that would go" {
  set_time_limit(5m)
  (tab, town) = (open_town(), Town(1))
  (alley, place) = shortcut(town)
  hover_over(tab, place)
  wait(200ms)
  expect label_lines(tab) == [
    "Open this alley",
    "{meters_saved_by(alley, town)} m less doubling back",
    "Last truck done at 12:33, 1 minute sooner",
  ]
  expect doubling_back(tab) == "12,450 m"
  draw_frame(tab)
  for leg in Plan(town, Layout(town)).roads.path(alley.from, alley.to) {
    expect is_close(color_at(tab, town.middle_of(leg.street)), 0x4dffb8)
  }

  click_at(tab, place)
  expect last_done(tab) == "12:33"
  draw_frame(tab)
  expect is_close(color_at(tab, town.middle_of(alley.street)), 0xffffff)

  // Closing it again brings the same repeats back, in red.
  click_at(tab, place)
  draw_frame(tab)
  expect not tab.is_visible(css(".preview"))
  for leg in Plan(town, Layout(town)).roads.path(alley.from, alley.to) {
    expect is_close(color_at(tab, town.middle_of(leg.street)), 0xff3333)
  }
}

test "two more bridges, a better place for the dump and an alley get every street done by noon" {
  set_time_limit(5m)
  (tab, town) = (open_town(), Town(1))
  bridges = town.streets_of_kind(:bridge)
  click_at(tab, town.middle_of(bridges[1]))
  click_at(tab, town.middle_of(bridges[3]))
  tab.click("Dump")
  click_at(tab, vec2(-409, -100))
  tab.click("Find an alley")
  wait(10s)
  expect verdict(tab) == "Every street by noon"
  tab.click("Restart the morning")
  play_to_end(tab)
  expect banner(tab)[0] == "Every street by noon"
}

test "a drag moves the map without opening an alley, and the wheel zooms it" {
  set_time_limit(5m)
  tab = open_town()
  at_first = tab.bounding_box(css(".map-label"))
  tab.point_at(css("canvas"), 700.0, 400.0)
  tab.pointer_down()
  tab.point_at(css("canvas"), 760.0, 400.0)
  tab.pointer_up()
  expect tab.bounding_box(css(".map-label")).x == at_first.x + 60.0 and tab.is_disabled("Undo")
  tab.scroll_by(css("canvas"), 0.0, -300.0)
  expect tab.bounding_box(css(".map-label")).x < at_first.x + 40.0
}

test "an undo in the middle of a stroke takes back that stroke, and no other change" {
  set_time_limit(5m)
  tab = open_town()
  click_at(tab, shortcut(Town(1)).1)
  with_alley = column(tab, :odd)
  tab.click("Paint Sky")
  start_dragging(tab)
  tab.press("control+z")
  tab.pointer_up()
  expect column(tab, :odd) == with_alley and with_alley[0] == "24"
  tab.click("Redo")
  expect column(tab, :difference).size == 2
}

test "streets that are painted in mid-morning are collected by their new truck" {
  set_time_limit(10m)
  tab = paused_at_dawn(open_town())
  var run = Run(1), layout = copy run.layout
  play_until(tab, 7h)
  stroke(tab, :lime, vec2(300, -500), vec2(800, 100), run.town, edit layout)

  run.play(1h)
  run.change_to(layout)
  run.play(24h)
  ended_at = clock_text(run.morning.ended_at())
  expect ended_at != "12:34"
  play_to_end(tab)
  expect clock(tab) == ended_at and bag_counts(tab) == [0, 0, 100_000]
}
