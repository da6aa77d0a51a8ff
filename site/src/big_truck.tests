// What the Big buttons do on the page.
import shading { Vec2, vec2 }
import test_tabs { BrowserTab, becomes_true, css, open_blank_tab, open_tab, wait }
import ./rounds/morning { Morning }
import ./routes/plan { Plan }
import ./testing/page {
  click_at, close_bridges, hover_over, open_town, paused_at_dawn, play_to_end,
}
import ./testing/picture { draw_frame, is_close }
import ./testing/readings {
  bag_counts, banner, clock, column, done_column, forecast, last_done, morning_in_row, row, verdict,
}
import ./town/layout { District, Layout }
import ./town/town { Town }

with test_tabs

fn turned_on(tab: BrowserTab) -> List<District> {
  District.all.filter(
    district => tab.attribute("Big truck for {district.label}", "aria-pressed") == "true"
  )
}

fn other_rows(tab: BrowserTab) -> List<Text> {
  tab.texts(css(".scores tbody tr:not(:first-child)"))
}

test "Coral's Big saves it two loads, and changes no other row" {
  tab = paused_at_dawn(open_tab("/"))
  at_first = other_rows(tab)
  expect turned_on(tab).is_empty() and tab.texts(css(".big")) == List.filled(6, "Big")
  tab.click("Big truck for Coral")
  expect morning_in_row(tab, 0) == "16,121 bags, 3 loads: 195 65 10 64 16"
  expect row(tab, 0) == ["Coral", "26", "1,925 m", "11:50"]
  expect other_rows(tab) == at_first and at_first.size == 5
  expect verdict(tab) == "28 minutes late" and forecast(tab) == ["12,450 m", "12:28"]
}

test "only one Big is on, and each press is a step for Undo and Redo" {
  tab = paused_at_dawn(open_tab("/"))
  tab.click("Big truck for Coral")
  tab.click("Big truck for Sky")
  expect turned_on(tab) == [:sky] and done_column(tab) == "12:34 12:16 11:49 11:39 11:48 11:27"
  expect morning_in_row(tab, 0) == "16,121 bags, 5 loads: 195 65 10 108 16"
  expect morning_in_row(tab, 3) == "15,692 bags, 3 loads: 190 63 12 57 17"
  tab.click("Big truck for Sky")
  expect turned_on(tab).is_empty() and done_column(tab) == "12:34 12:16 11:49 12:28 11:48 11:27"

  var seen = List<List<District>>()
  for button in ["Undo", "Undo", "Undo", "Redo", "Redo", "Redo"] {
    tab.click(button)
    seen.push(turned_on(tab))
  }

  expect seen == [[:sky], [:coral], [], [:coral], [:sky], []]
}

test "a preview counts the big truck, and goes when it changes hands" {
  set_time_limit(5m)
  (tab, place) = (paused_at_dawn(open_town()), vec2(-301, -144))
  tab.click("Big truck for Violet")
  expect done_column(tab) == "12:34 12:16 11:49 12:28 11:38 11:27"
  tab.click("Dump")
  hover_over(tab, place)
  wait(250ms)
  expect tab.texts(css(".preview p"))
    == ["Last truck done at 11:54, 40 minutes sooner", "Every street by noon"]
  expect column(tab, :done_and_new_done)[4] == "11:38→11:42"
  click_at(tab, place)
  expect done_column(tab) == "11:54 11:37 11:44 11:46 11:42 11:47"

  hover_over(tab, vec2(500, -300))
  wait(250ms)
  expect tab.is_visible(css(".preview"))
  tab.press_in("Big truck for Coral", "enter")
  expect not tab.is_visible(css(".preview, .new-done"))
}

test "Big counts in the morning that's under way" {
  set_time_limit(5m)
  tab = open_town()
  expect becomes_true(1m, () => clock(tab) == "6:55")
  tab.click("Pause")
  counts = bag_counts(tab)
  tab.click("Big truck for Coral")
  expect clock(tab) == "6:55" and bag_counts(tab) == counts
  play_to_end(tab)
  expect banner(tab) == ["28 minutes late", "The last truck was done at 12:28."]
}

// How long the truck that's followed is in the picture, in pixels, from its cab to its tail.
fn drawn_length(tab: BrowserTab, heading: Vec2) -> Int {
  draw_frame(tab)
  box = tab.bounding_box(css("canvas"))
  outline = List.filled_by(101, k => Int(k) - 50).filter(step => {
    spot = (heading * F32(step)).to_f64()
    is_close(
      tab.color_at(css("canvas"), box.width / 2.0 + spot.x, box.height / 2.0 + spot.y),
      0x0c0f16,
    )
  })

  outline[outline.size - 1] - outline[0]
}

test "the big truck is drawn about a third longer" {
  set_time_limit(5m)
  (tab, town) = (open_town(), Town(1))

  // A fresh page is at 6:55.
  tab.reload()
  tab.click("Pause")
  tab.click("Follow Coral")
  wait(4s)
  plan = Plan(town, Layout(town))
  var morning = Morning(town, plan)
  morning.advance(55m, town, plan)
  :drive(leg, _) = morning.trucks[0].task else panic("it's at work")
  heading = (town.junctions[leg.to] - town.junctions[leg.from]).normalize_or_zero()
  ordinary = drawn_length(tab, heading)
  tab.click("Big truck for Coral")
  big = drawn_length(tab, heading)
  expect clock(tab) == "6:55" and 1.28 < F64(big) / F64(ordinary) < 1.4
}

test "the next town starts with no big truck, and Undo brings the last one's back" {
  tab = paused_at_dawn(open_tab("/"))
  tab.click("Big truck for Coral")
  tab.click("Next town")
  expect turned_on(tab).is_empty() and last_done(tab) == "13:29"
  tab.press_in("Big truck for Sky", each("enter", "space"))
  expect morning_in_row(tab, 3) == "18,525 bags, 4 loads: 224 71 16 77 20"
  expect column(tab, :done)[3] == "12:48" and last_done(tab) == "13:19"
  for _ in 0..2 { tab.click("Undo") }
  expect turned_on(tab) == [:coral]
    and verdict(tab) == "28 minutes late"
    and forecast(tab) == ["12,450 m", "12:28"]
}

test "once the morning has ended, Big changes the panel and waits for the next one" {
  set_time_limit(5m)
  tab = open_town()
  play_to_end(tab)
  tab.click("Big truck for Coral")
  expect column(tab, :done)[0] == "11:50" and verdict(tab) == "28 minutes late"
  expect clock(tab) == "12:34"
    and banner(tab) == ["34 minutes late", "The last truck was done at 12:34."]
  tab.click("Play")
  expect becomes_true(1m, () => banner(tab).is_empty())
  play_to_end(tab)
  expect clock(tab) == "12:28"
}

test "a district with no tour may have the big truck" {
  set_time_limit(5m)
  tab = open_town()
  close_bridges(tab)
  tab.click("Big truck for Coral")
  expect turned_on(tab) == [:coral] and done_column(tab) == "– – 11:49 – 11:48 11:27"
}

test "Big ends a stroke that's under way, and neither change is lost" {
  set_time_limit(5m)
  tab = paused_at_dawn(open_town())
  tab.click("Paint Lime")
  hover_over(tab, vec2(300, -600))
  tab.pointer_down()
  hover_over(tab, vec2(900, -600))
  tab.press_in("Big truck for Sky", "enter")
  tab.pointer_up()
  expect done_column(tab) == "11:29 12:16 12:54 11:39 11:48 11:27"
  tab.click("Undo")
  expect done_column(tab) == "11:29 12:16 12:54 12:28 11:48 11:27"
}

test "on a small phone, a finger presses Big, and it keeps the focus as its row is sorted away" {
  set_time_limit(2m)
  tab = open_blank_tab()
  tab.add_touch_screen()
  tab.resize(320, 740)
  tab.visit("/")
  for button in ["Pause", "Done", "Big truck for Coral"] { tab.tap(button) }
  expect turned_on(tab) == [:coral] and done_column(tab) == "11:27 11:48 11:49 11:50 12:16 12:28"
  for box in tab.bounding_boxes(css(".big")) {
    expect min(box.width, box.height) >= 24.0 and box.x + box.width <= 320.0
  }

  expect not tab.overflows_horizontally(css(".scores"))
  for _ in 0..2 {
    tab.press_in("Big truck for Coral", "enter")
    expect tab.is_focused("Big truck for Coral")
  }
}
