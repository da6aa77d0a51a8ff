import shading { vec2 }
import test_tabs { css, open_tab, wait }
import ./report { clock_text }
import ./rounds/morning { Morning }
import ./routes/plan { Plan }
import ./testing/page { click_at, open_town, pixel_over, play_to_end, search }
import ./testing/picture { color_at, count_along, draw_frame, is_asphalt, is_close, is_water }
import ./testing/places { at_sea }
import ./testing/readings {
  bag_counts, banner, clock, doubling_back, forecast, last_done, row, verdict,
}
import ./town/layout { District, Layout }
import ./town/props { props_on }
import ./town/town { Town }

with test_tabs

test "the town is an island, with streets on it and bridges over its river" {
  set_time_limit(5m)
  (tab, town) = (open_town(), Town(1))
  bridges = town.streets_of_kind(:bridge)
  draw_frame(tab)
  expect is_water(color_at(tab, at_sea))
  expect is_asphalt(color_at(tab, town.middle_of(1)))

  // A planned repeat runs down the middle of the bridge, so this looks just beside it.
  expect is_asphalt(color_at(tab, town.middle_of(bridges[0]) + town.downstream * 4.6))
  expect is_water(color_at(tab, town.middle_of(bridges[0]) + town.downstream * 40))
}

test "roofs have their district's color, and trees are green" {
  set_time_limit(5m)
  (tab, town) = (open_town(), Town(1))
  props = props_on(town, town.block_nearest(vec2(700, -600)))
  house = props.first_where(prop => prop.kind == :house) else panic("the block has no house")
  tree = props.first_where(prop => prop.kind == :tree) else panic("the block has no tree")
  draw_frame(tab)
  (coral_roof, leaves) = (color_at(tab, house.center), color_at(tab, tree.center))
  expect Int(coral_roof.r) > Int(coral_roof.g) + 25
  expect leaves.g > 85 and Int(leaves.g) > Int(leaves.r) + 25
}

test "the town is drawn again after the GPU is lost" {
  set_time_limit(5m)
  tab = open_town()
  tab.lose_gpu(missing_for: 1s)
  wait(3s)
  draw_frame(tab)
  expect is_water(color_at(tab, at_sea))
}

test "a browser with no GPU is told so" {
  expect open_tab("/").is_visible("This page needs WebGPU.")
}

test "the trucks paint fresh streets in their own colors, and repeated ones in gray" {
  set_time_limit(5m)
  (tab, town) = (open_town(), Town(1))
  plan = Plan(town, Layout(town))
  repeated = plan.tours
    .flat_map(tour => tour.passes)
    .filter(pass => pass.is_repeat)
    .map(pass => pass.leg.street)
  play_to_end(tab)
  draw_frame(tab)
  for district in District.all {
    passes = plan.tour(district).passes
    fresh =
      passes.first_where(pass => not repeated.has(pass.leg.street)) else panic("none is fresh")
    repeat = passes.first_where(pass => pass.is_repeat) else panic("none is repeated")
    expect is_close(color_at(tab, town.middle_of(fresh.leg.street)), district.color)
    expect is_close(color_at(tab, town.middle_of(repeat.leg.street)), 0x868c95)
  }
}

test "odd junctions have white dots, and a pale line shows the repeats that are planned" {
  set_time_limit(5m)
  (tab, town) = (open_town(), Town(1))
  tour = Plan(town, Layout(town)).tours[0]
  repeat = tour.passes.first_where(pass => pass.is_repeat) else panic("none is repeated")
  (from, to) = town.ends_of(repeat.leg.street)
  draw_frame(tab)
  expect tour.odd.count(odd => is_close(color_at(tab, town.junctions[odd]), 0xffffff)) == 26
  expect count_along(tab, from.mix(to, 0.2), from.mix(to, 0.8), color => color.g > 150) == 15
}

test "bags leave the curbs, and pile up at the dump" {
  set_time_limit(20m)
  (tab, town) = (open_town(), Town(1))
  (from, to) = town.ends_of(1)
  to_curb = (to - from).normalize_or_zero().perpendicular() * 10.6
  (start, end) = (from.mix(to, 0.2) + to_curb, from.mix(to, 0.8) + to_curb)
  in_yard = town.blocks[Layout(town).dump].center + vec2(0, 20)
  draw_frame(tab)
  expect count_along(tab, start, end, color => color.r > 100) > 3
  expect is_close(color_at(tab, in_yard), 0x5b4632)

  play_to_end(tab)
  draw_frame(tab)
  expect count_along(tab, start, end, color => color.r > 100) == 0
  heap = color_at(tab, in_yard)
  expect max(heap.r, max(heap.g, heap.b)) > 150
}

test "the bags that the panel shows always total a hundred thousand" {
  tab = open_tab("/")
  tab.set_frame_rate(10)
  expect clock(tab) == "6:55"
  tab.click("Restart the morning")
  expect bag_counts(tab) == [100_000, 0, 0]
  tab.click("16×")
  wait(1s)
  expect bag_counts(tab) is [_, 1_000..=20_000, 0]
  for _ in 0..18 {
    wait(1s)
    expect bag_counts(tab).sum() == 100_000
  }

  expect bag_counts(tab) == [0, 0, 100_000]
}

test "the clock runs at the chosen speed, pauses and starts over" {
  tab = open_tab("/")
  tab.click("Restart the morning")
  wait(2100ms)
  expect clock(tab) == "6:03"
  tab.click("Pause")
  wait(2s)
  tab.click("4×")
  wait(1s)
  expect clock(tab) == "6:09"
  tab.click("Restart the morning")
  expect clock(tab) == "6:00"
}

test "the morning ends when the forecast says, and then the next one begins" {
  set_time_limit(5m)
  tab = open_town()
  expect forecast(tab) == ["12,450 m", "12:34"]
  expect row(tab, 0) == ["Coral", "26", "1,925 m", "12:34"]
  play_to_end(tab)
  expect banner(tab) == ["34 minutes late", "The last truck was done at 12:34."]
  tab.click("¼×")
  wait(2s)
  expect clock(tab) == "12:34"
  wait(9s)
  expect clock(tab) == "6:00" and not tab.is_visible(css(".banner"))
}

test "following a truck brings it to the middle of the map, until the whole town is asked for" {
  set_time_limit(5m)
  tab = open_town()
  box = tab.bounding_box(css("canvas"))
  wait(2s)
  tab.click("Pause")
  tab.click("Follow Amber")
  wait(4s)
  draw_frame(tab)

  // It's still on its way out, so its empty hopper is dark, inside its amber body.
  across =
    List.filled_by(24, k => tab.color_at(css("canvas"), box.width / 2.0, box.height / 2.0 + F64(k)))
  expect is_close(across[0], 0x0c0f16)
    and across.any(color => is_close(color, District.amber.color))

  tab.click("Show the whole town")
  wait(4s)
  draw_frame(tab)
  expect is_water(color_at(tab, at_sea)) and is_asphalt(color_at(tab, Town(1).middle_of(1)))
}

test "a full truck shows its load, and a dotted line leads it to the dump" {
  set_time_limit(5m)
  (tab, town) = (open_town(), Town(1))
  plan = Plan(town, Layout(town))
  var morning = Morning(town, plan), frames = 0
  while morning.trucks[0].task is not :drive(_, :to_dump) {
    morning.advance(144s, town, plan)
    frames += 1
  }

  tab.click("Pause")
  tab.click("Restart the morning")
  tab.click("16×")
  wait(100ms * frames)
  tab.click("Pause")
  expect clock(tab) == clock_text(morning.clock)
  draw_frame(tab)
  expect color_at(tab, morning.trucks[0].place(town)).b > 130
  (from, to) = town.ends_of(morning.trucks[0].detour[4].street)
  expect 5
    < count_along(
      tab,
      from.mix(to, 0.2),
      from.mix(to, 0.8),
      color => color.r > 200 and color.g < 170,
    )
    < 15
}

test "the next town is drawn in place of the first" {
  set_time_limit(5m)
  (tab, town) = (open_town(), Town(2))
  tab.click("Next town")
  draw_frame(tab)
  (x, y) = pixel_over(tab, town.blocks[Layout(town).dump].center, town: 2)
  expect is_close(tab.color_at(css("canvas"), x, y), 0x5b4632)
}

test "at any width from a small phone's up, no control or hint runs off the screen" {
  set_time_limit(2m)
  tab = open_tab("/")
  for key in ["p", "1", "right"] { tab.press_in(css("canvas"), key) }
  for width in [320, 360, 375, 390, 760, 761, 800, 1500] {
    tab.resize(width, 740)
    boxes = tab.bounding_boxes(css("button, .toolbar p"))
    expect boxes.size > 25
    for box in boxes { expect box.x >= 0.0 and box.x + box.width <= F64(width) }
  }
}

test "the example in README.md gives the figures that it shows" {
  set_time_limit(5m)
  tab = open_town()
  tab.reload()
  expect forecast(tab) == ["12,450 m", "12:34"] and verdict(tab) == "34 minutes late"
  search(tab)
  expect doubling_back(tab) == "12,174 m−276"

  // These are the two blocks at the left end of the middle bridge.
  tab.click("Dump")
  click_at(tab, each(vec2(-198, -98), vec2(-208, -1)))
  expect last_done(tab) == "12:11" and row(tab, Int(District.violet))[3] == "12:11"
  tab.click("Big truck for Violet")
  expect last_done(tab) == "11:54" and verdict(tab) == "Every street by noon"

  tab.click("Restart the morning")
  play_to_end(tab)
  expect banner(tab) == ["Every street by noon", "The last truck was done at 11:54."]
}
