import random
import shading { vec2 }
import test_tabs { BrowserTab, css, wait }
import ./report { change_text }
import ./rounds/morning { Morning }
import ./testing/page { click_at, hover_over, label_at, open_town, paused_at_dawn, search }
import ./testing/places { at_sea, middle_bridge, near_start_of, north_bridge, south_bridge }
import ./testing/readings {
  Column, bag_counts, column, difference, done_column, doubling_back, forecast, label_lines,
  last_done, morning_in_row, verdict,
}
import ./town/layout { District, Layout }
import ./town/town { Town }

with test_tabs

test "whichever of a block's alleys is open, a preview says all that a click would open and close" {
  set_time_limit(5m)
  (tab, town) = (open_town(), Town(1))
  alleys = town.blocks[town.block_nearest(vec2(500, -300))].alleys
  var layout = Layout(town)
  for k in [0, 0, 1, 1, 0, 1, 0] {
    hover_over(tab, at_sea)
    hover_over(tab, near_start_of(alleys[k], town))
    wait(300ms)
    said = tab.texts(css(".preview span"))[0]
    before = copy layout
    layout.toggle(town, alleys[k])
    opens = alleys.any(alley => layout.is_open[alley] and not before.is_open[alley])
    closes = alleys.any(alley => before.is_open[alley] and not layout.is_open[alley])
    expect said.starts_with("Open") == opens
    expect (said.starts_with("Close") or said.contains("in place of")) == closes
    click_at(tab, near_start_of(alleys[k], town))
  }
}

test "closing the last bridge is a warning with nothing in green, and opening it again isn't" {
  set_time_limit(5m)
  tab = open_town()
  for bridge in [north_bridge, south_bridge] { click_at(tab, bridge) }
  expect label_at(tab, middle_bridge) == [
    "Close this bridge",
    "5,871 m less doubling back",
    "Last truck done at 11:49, 47,347 bags cut off",
  ]
  expect tab.is_visible(css(".preview .warning")) and not tab.is_visible(css(".preview .success"))
  expect done_column(tab) == "12:37→– 12:19→– 11:49 12:28→– 11:48 11:27"
  click_at(tab, middle_bridge)
  expect difference(tab) == "−5,871" and not tab.is_visible(css("aside .success"))

  tab.click("Dump")
  expect label_at(tab, vec2(656, -581))[2].ends_with(", 52,653 bags cut off")
  expect tab.is_visible(css(".preview .warning")) and not tab.is_visible(css(".preview .success"))

  tab.click("Alley")
  expect label_at(tab, middle_bridge) == [
    "Open this bridge",
    "5,871 m more doubling back",
    "Last truck done at 12:37, no bags cut off",
  ]
  expect not tab.is_visible(css(".preview .warning"))
  expect label_at(tab, vec2(-190, -106))[2] == "Last truck done at 11:49, 47,347 bags cut off"
  expect tab.texts(css(".preview .success")) == ["182 m less doubling back"]
  click_at(tab, vec2(-190, -106))
  expect tab.texts(css("aside .success")) == ["−182", "−182"]
}

test "only the truck whose Done would change shows a new time, and marks it on its bar" {
  set_time_limit(5m)
  tab = open_town()
  expect label_at(tab, vec2(-190, -106))
    == ["Open this alley", "182 m less doubling back", "Last truck done at 12:34, no sooner"]
  expect done_column(tab) == "12:34 12:16 11:49 12:28 11:48 11:27→11:39"
  (bar, mark) = (
    tab.bounding_box(css("tr:last-child .track")),
    tab.bounding_box(css("tr:last-child .new-mark")),
  )
  minutes =
    360.0 * (mark.x + mark.width / 2.0 - bar.x) / (tab.bounding_box(css(".scale .noon")).x - bar.x)
  expect minutes.round() == 339.0 and tab.count(css(".new-mark")) == 1

  tab.hover(css("h1"))
  expect done_column(tab) == "12:34 12:16 11:49 12:28 11:48 11:27"
    and tab.count(css(".new-mark")) == 0
}

test "the dump's preview gives the times that a click then makes, and its own block has none" {
  set_time_limit(5m)
  (tab, place) = (open_town(), vec2(-409, -100))
  tab.click("Dump")
  expect label_at(tab, place) == [
    "Move the dump here",
    "No change in doubling back",
    "Last truck done at 12:01, 33 minutes sooner",
  ]
  expect done_column(tab)
    == "12:34→12:01 12:16→11:44 11:49→11:52 12:28→11:52 11:48→12:01 11:27→11:36"
  click_at(tab, place)
  expect label_at(tab, place + vec2(5, 5)).is_empty()
  expect done_column(tab) == "12:01 11:44 11:52 11:52 12:01 11:36"
  expect morning_in_row(tab, 0) == "16,121 bags, 5 loads: 195 65 10 75 16"
}

test "the dump's preview says so if it would close an alley" {
  set_time_limit(5m)
  (tab, place) = (open_town(), vec2(-190, -106))
  click_at(tab, place)
  tab.click("Dump")
  expect label_at(tab, place) == [
    "Move the dump here, and close this alley",
    "182 m more doubling back",
    "Last truck done at 12:12, 22 minutes sooner",
  ]
}

test "a preview and a search both say so if every street would be done by noon" {
  set_time_limit(5m)
  (tab, town) = (open_town(), Town(1))
  for k in [1, 3] {
    click_at(tab, town.middle_of(town.streets_of_kind(:bridge)[k]))
  }

  search(tab)
  tab.click("Dump")
  expect label_at(tab, vec2(-409, -100))[3] == "Every street by noon"
  click_at(tab, vec2(-409, -100))
  expect verdict(tab) == "Every street by noon"
  search(tab)
  expect tab.has_text(css(".toast"), ". Every street by noon.")
}

test "a preview goes as soon as it's out of date" {
  set_time_limit(5m)
  tab = open_town()
  click_at(tab, vec2(-190, -106))
  tab.click("Dump")
  for button in ["Undo", "Redo", "Alley", "Dump", "Next town"] {
    expect not label_at(tab, vec2(500, -300)).is_empty() and tab.is_visible(css(".new-done"))
    tab.press_in(button, "enter")
    expect not tab.is_visible(css(".preview, .new-done, .new-mark"))
  }
}

test "a stroke is previewed as if it ended now, and the present figures wait until it does" {
  set_time_limit(5m)
  tab = open_town()
  at_first = present_figures(tab)
  tab.click("Paint Lime")
  expect label_at(tab, vec2(300, -600)).is_empty()
  tab.pointer_down()
  expect label_at(tab, vec2(900, -600)) == [
    "Lime gains 2,542 bags",
    "1,834 m more doubling back",
    "Last truck done at 12:54, 20 minutes later",
  ]
  expect done_column(tab) == "12:34→11:29 12:16 11:49→12:54 12:28 11:48 11:27"
  hover_over(tab, vec2(900, 0))
  expect not tab.is_visible(css(".preview"))
  expect label_at(tab, vec2(900, 0)) == [
    "Lime gains 4,558 bags",
    "2,383 m more doubling back",
    "Last truck done at 13:53, 79 minutes later",
  ]
  expect present_figures(tab) == at_first

  // The scale has grown, to keep Lime's mark on it.
  (track, mark) = (
    tab.bounding_box(css("tr:nth-child(3) .track")),
    tab.bounding_box(css("tr:nth-child(3) .new-mark")),
  )
  expect mark.x + mark.width / 2.0 < track.x + track.width
  tab.pointer_up()
  expect morning_in_row(tab, 2) == "21,999 bags, 7 loads: 266 87 21 76 23"
  expect label_at(tab, vec2(900, 0)).is_empty()
}

// All of the plan's figures, apart from those that a preview adds.
fn present_figures(tab: BrowserTab) -> List<Text> {
  forecast(tab)
    + [Column.odd, :repeats, :done, :haul_and_minutes].flat_map(part => column(tab, part))
}

test "previews and a stroke that Escape drops leave no trace on the plan, Undo or the morning" {
  set_time_limit(5m)
  (tab, town) = (open_town(), Town(1))
  (at_first, dump_label) = (present_figures(tab), tab.bounding_box(css(".map-label")))
  tab.click("4×")
  tab.click("Dump")
  expect not label_at(tab, vec2(-409, -100)).is_empty()
  tab.click("Alley")
  expect not label_at(tab, vec2(-190, -106)).is_empty()
  tab.click("Paint Lime")
  hover_over(tab, vec2(300, -600))
  tab.pointer_down()
  for place in [vec2(900, -600), vec2(900, 0)] { expect not label_at(tab, place).is_empty() }
  tab.press("escape")
  expect not tab.is_visible(css(".preview"))

  // The rest of the drag neither paints nor moves the map.
  expect label_at(tab, vec2(500, 300)).is_empty()
  tab.pointer_up()
  expect tab.bounding_box(css(".map-label")) == dump_label
  expect present_figures(tab) == at_first and tab.is_disabled("Undo")

  // Each frame's counts of bags are those of a morning that's left alone, down to the last.
  plan = Plan(town, Layout(town))
  var untouched = Morning(town, plan)
  tab.click("Pause")
  while bag_counts(tab) != counts_of(untouched) and untouched.clock < 7h {
    untouched.advance(9s, town, plan)
  }

  tab.click("16×")
  while not untouched.has_stopped() {
    wait(1s)
    untouched.advance(24m, town, plan)
    expect bag_counts(tab) == counts_of(untouched)
  }

  tab.reload()
  expect tab.browser_messages().is_empty()
}

fn counts_of(morning: Morning) -> List<Int> {
  bags = morning.progress.bags
  [bags.on_curbs.sum(), bags.in_trucks.sum(), bags.at_dump.sum()]
}

// The figures that the panel shows, read back as numbers. Times are in minutes since midnight.
data Shown { meters: Int, ends_at: Int, cut_off: Int, bags: List<Int>, verdict: Text }

fn number_in(text: Str) -> Int { text.cut(' ').0.replace(",", "").to_int() else 0 }

fn Shown.on(tab: BrowserTab) -> Shown {
  (ending, said) = (last_done(tab).split(':').list().map(part => number_in(part)), verdict(tab))
  Shown {
    meters: number_in(doubling_back(tab)),
    ends_at: ending[0] * 60 + ending[1],
    cut_off: if said.ends_with("cut off") { number_in(said) } else { 0 },
    bags: column(tab, :haul).map(text => number_in(text)),
    verdict: said,
  }
}

// What a label should have said below its title, going by the panel before and after the change.
fn label_between(before: Shown, after: Shown) -> List<Text> {
  (meters, delay) = (after.meters - before.meters, after.ends_at - before.ends_at)
  shift = if after.cut_off > 0 {
    after.verdict
  } else if before.cut_off > 0 {
    "no bags cut off"
  } else if delay == 0 {
    "no sooner"
  } else {
    "{delay.abs().with_noun("minute", "minutes")} {if delay < 0 { "sooner" } else { "later" }}"
  }

  time = "{after.ends_at / 60}:{(after.ends_at % 60).zero_pad(2)}"
  lines = [change_text(meters), "Last truck done at {time}, {shift}", after.verdict]
  lines[..if after.verdict == "Every street by noon" { 3 } else { 2 }]
}

test "whatever the tool and the town, a preview's figures are the panel's once the change is made" {
  set_time_limit(10m)
  (tab, town) = (open_town(), Town(each(1, 2, 3)))
  for _ in 1..town.number { tab.click("Next town") }
  var rng = random.new(town.number)
  bridges = town.streets_of_kind(:bridge)
  for step in 0..20 {
    // The open bridges are closed one by one, which cuts off a bank until another is opened.
    (key, district) = (["a", "d", "paint", "a"][step % 4], rng.below(6))
    place = if step % 4 == 0 {
      town.middle_of(bridges[[0, 2, 4, 3, 3][step / 4] % bridges.size])
    } else {
      town.blocks[rng.below(town.blocks.size)].center + vec2(9, 4)
    }

    tab.press(if key == "paint" { "{district + 1}" } else { key })
    hover_over(tab, vec2(0, 0), town: town.number)
    if key == "paint" { tab.pointer_down() }
    hover_over(tab, place, town: town.number)
    wait(250ms)
    (label, before) = (label_lines(tab), Shown.on(tab))
    (previewed, was) = (column(tab, :done_and_new_done), column(tab, :done))
    (is_warning, has_green) =
      (tab.is_visible(css(".preview .warning")), tab.is_visible(css(".preview .success")))
    if key != "paint" { tab.pointer_down() }
    tab.pointer_up()

    after = Shown.on(tab)
    expect label[1..] == label_between(before, after)
    expect is_warning == (after.cut_off > before.cut_off) and not (is_warning and has_green)
    expect after.bags.sum() + after.cut_off == 100_000
    for k, time in column(tab, :done) {
      expect previewed[k] == if time == was[k] { time } else { "{was[k]}→{time}" }
    }

    if key == "paint" {
      gain = after.bags[district] - before.bags[district]
      expect label[0] == "{District.all[district].label} gains {gain.with_commas()} bags"
    }
  }
}

test "an alley that was just clicked has no preview until the pointer has left it, even after Undo" {
  set_time_limit(5m)
  (tab, place) = (paused_at_dawn(open_town()), vec2(-190, -106))
  at_first = label_at(tab, place)
  expect at_first[..2] == ["Open this alley", "182 m less doubling back"]
  click_at(tab, place)
  tab.press("control+z")
  wait(2s)
  expect not tab.is_visible(css(".preview"))
  hover_over(tab, at_sea)
  expect label_at(tab, place) == at_first and tab.is_enabled("Redo")
  tab.click("Big truck for Coral")
  expect tab.is_disabled("Redo")
}
