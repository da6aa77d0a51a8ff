// What a change on the page does to the morning that's on show.
import shading { Vec2, vec2 }
import test_tabs { BrowserTab, TestColor, wait }
import ./testing/page {
  click_at, close_bridges, hover_over, label_at, open_town, paused_at_dawn, play_to_end, play_until,
  search, stroke,
}
import ./testing/picture { color_at, draw_frame, is_close, is_water }
import ./testing/places { at_sea, middle_bridge }
import ./testing/readings { bag_counts, banner, clock, doubling_back, last_done, verdict }
import ./town/layout { Layout }
import ./town/town { Town }

with test_tabs

fn move_dump(tab: BrowserTab, place: Vec2, town: Int = 1) {
  tab.click("Dump")
  click_at(tab, place, town: town)
}

// Plays through the evening, and into the first minutes of the next morning.
fn expect_result_kept(tab: BrowserTab, result: Str, time: Str) {
  tab.click("1×")
  for _ in 0..10 {
    expect banner(tab) == [result, "The last truck was done at {time}."] and clock(tab) == time
    wait(950ms)
  }

  wait(1s)
  expect banner(tab).is_empty() and clock(tab) == "6:00"
}

test "a morning that was won stays won when the dump moves" {
  set_time_limit(5m)
  (tab, town) = (open_town(), Town(1))
  bridges = town.streets_of_kind(:bridge)
  click_at(tab, town.middle_of(bridges[1]))
  click_at(tab, town.middle_of(bridges[3]))
  move_dump(tab, vec2(-409, -100))
  search(tab)
  tab.click("Restart the morning")
  play_to_end(tab)
  move_dump(tab, vec2(656, -581))
  expect verdict(tab) != "Every street by noon"
  expect_result_kept(tab, "Every street by noon", "12:00")
}

test "an alley that's found after the morning shows in the forecast, and waits for the next" {
  set_time_limit(5m)
  tab = open_town()
  play_to_end(tab)
  search(tab)
  expect doubling_back(tab) == "12,174 m−276"
  expect_result_kept(tab, "34 minutes late", "12:34")
}

// Waits for the last change's highlights to fade, and then looks along the middle of a street.
fn colors_along(tab: BrowserTab, street: Size, town: Town) -> List<TestColor> {
  hover_over(tab, at_sea)
  wait(6s)
  draw_frame(tab)
  (from, to) = town.ends_of(street)
  List.filled_by(15, k => color_at(tab, from.mix(to, 0.3 + F32(k) * 0.03)))
}

test "a bridge that's closed after the morning has no stripe, until Undo opens it again" {
  set_time_limit(10m)
  (tab, town) = (open_town(), Town(1))
  bridge = town.opening_at(middle_bridge) else panic("there's a bridge")
  play_to_end(tab)
  ended = banner(tab)
  expect ended == ["34 minutes late", "The last truck was done at 12:34."]

  click_at(tab, middle_bridge)
  closed = colors_along(tab, bridge, town)
  expect closed.any(is_water) and not closed.any(color => is_close(color, 0x868c95))
  expect banner(tab) == ended

  tab.click("Undo")
  expect colors_along(tab, bridge, town).all(color => is_close(color, 0x868c95))
  expect banner(tab) == ended and clock(tab) == "12:34"
}

test "a morning that stopped with bags cut off resumes when they can be reached" {
  set_time_limit(5m)
  tab = open_town()
  close_bridges(tab)
  tab.click("Restart the morning")
  play_to_end(tab)
  expect banner(tab) == ["47,347 bags cut off", "The last truck was done at 11:49."]
  click_at(tab, middle_bridge)
  play_to_end(tab)
  expect clock(tab) == "18:27" and bag_counts(tab) == [0, 0, 100_000]
}

test "an alley, a stroke, a bridge and a move of the dump cost no time if they're undone at once" {
  set_time_limit(5m)
  (tab, town) = (paused_at_dawn(open_town()), Town(2))
  tab.click("Next town")
  play_until(tab, 7h)
  search(tab)
  expect tab.is_visible(
    "One new alley: 327 m less doubling back. Last truck done at 13:23, 6 minutes sooner."
  )
  tab.click("Undo")

  var layout = Layout(town)
  click_at(tab, town.middle_of(town.streets_of_kind(:bridge)[0]), town: 2)
  stroke(tab, :lime, vec2(300, -500), vec2(800, 100), town, edit layout)
  move_dump(tab, town.blocks[40].center, town: 2)
  for _ in 0..3 { tab.click("Undo") }
  expect last_done(tab) == "13:29"
  play_to_end(tab)
  expect banner(tab) == ["89 minutes late", "The last truck was done at 13:29."]
}

test "a truck that's tipping when the dump moves next door empties before it goes on" {
  set_time_limit(5m)
  tab = open_town()
  play_until(tab, each(7h + 19m, 7h + 21m))
  move_dump(tab, vec2(-800, -150))
  play_to_end(tab)
  expect banner(tab) == ["25 minutes late", "The last truck was done at 12:25."]
}

test "a truck that has lost Big and is tipping when the dump moves empties before it goes on" {
  set_time_limit(5m)
  tab = paused_at_dawn(open_town())
  tab.click("Big truck for Coral")
  play_until(tab, 7h + 18m)
  tab.click("Big truck for Coral")
  play_until(tab, 7h + 33m)
  move_dump(tab, vec2(-800, -150))
  play_to_end(tab)
  expect banner(tab) == ["24 minutes late", "The last truck was done at 12:24."]
}

fn expect_ending(tab: BrowserTab, result: Str, time: Str) {
  expect verdict(tab) == result and last_done(tab) == time
  play_to_end(tab)
  expect banner(tab) == [result, "The last truck was done at {time}."]
}

test "a plan that's made at 6:00 ends as the panel said, and so does one that's undone then" {
  set_time_limit(5m)
  tab = paused_at_dawn(open_town())
  tab.click("Big truck for Violet")
  move_dump(tab, vec2(-372, -441))
  (buttons, result, time) = each(
    (List<Text>(), "Every street by noon", "11:59"),
    (["Undo", "Undo"], "34 minutes late", "12:34"),
    (["Undo", "Undo", "Redo", "Redo"], "Every street by noon", "11:59"),
  )
  for button in buttons { tab.click(button) }
  expect_ending(tab, result, time)
}

test "if the dump goes to a cut-off bank at 6:00, the trucks start from there" {
  set_time_limit(5m)
  tab = paused_at_dawn(open_town())
  close_bridges(tab)
  move_dump(tab, vec2(656, -581))
  expect_ending(tab, "52,653 bags cut off", "11:38")
}

test "an alley that shortens a full morning may lengthen the one that's under way" {
  set_time_limit(5m)
  (tab, place) = (paused_at_dawn(open_town()), vec2(1178, -208))
  tab.click("Next town")
  play_until(tab, 9h + 30m)
  expect label_at(tab, place, town: 2)[1..]
    == ["205 m less doubling back", "Last truck done at 13:22, 7 minutes sooner"]
  click_at(tab, place, town: 2)
  play_to_end(tab)
  expect banner(tab) == ["119 minutes late", "The last truck was done at 13:59."]
  tab.click("Restart the morning")
  expect_ending(tab, "82 minutes late", "13:22")
}
