import random
import test_tabs { BrowserTab, css, open_tab, wait }
import ./testing/readings { clock, column, forecast, last_done }

with test_tabs

test "a town that was left by mistake comes back with its changes" {
  tab = open_tab("/")
  for key in ["d", "right", "right", "enter"] { tab.press_in(css("canvas"), key) }
  figures = column(tab, :every_cell)
  tab.click("Next town")
  tab.press("control+z")
  expect column(tab, :every_cell) == figures
}

// Adds the Odd and Done columns to a list, if they've changed. It waits for any preview to show.
fn note_figures(tab: BrowserTab, edit seen: List<List<Text>>) {
  wait(100ms)
  figures = column(tab, :odd) + column(tab, :done)
  if seen.last() != figures { seen.push(figures) }
}

test "whatever is done, Undo goes back through all of it, and Redo forward again" {
  set_time_limit(5m)
  tab = open_tab("/")
  var rng = random.new(each(0..3)), made = List<List<Text>>()
  note_figures(tab, edit made)
  for _ in 0..14 {
    if rng.below(4) == 0 {
      tab.click("Next town")
    } else {
      tool = ["a", "d", "1", "3", "6"][rng.below(5)]
      arrow = ["left", "right", "up", "down"][rng.below(4)]
      for key in [tool, arrow, "enter"] { tab.press_in(css("canvas"), key) }
    }

    note_figures(tab, edit made)
  }

  expect made.size > 7
  for key in ["a", "left"] { tab.press_in(css("canvas"), key) }
  for (button, keys, wanted) in [
    ("Undo", "control+z", made.reversed()),
    ("Redo", "control+shift+z", made),
  ] {
    var seen = List<List<Text>>()
    note_figures(tab, edit seen)
    while tab.is_enabled(button) {
      tab.press(keys)
      note_figures(tab, edit seen)
    }

    expect seen == wanted
  }
}

// The first change moves the dump, and each of the others opens or closes the same alley.
test "Undo takes back the last 200 changes, and no more" {
  set_time_limit(10m)
  tab = open_tab("/")
  for key in ["p", "d", "right", "right", "enter"] { tab.press_in(css("canvas"), key) }
  after_first = column(tab, :done)
  for key in ["a", "up"] { tab.press_in(css("canvas"), key) }
  for _ in 0..200 { tab.press("enter") }
  for _ in 0..200 {
    expect tab.is_enabled("Undo")
    tab.press("control+z")
  }

  expect tab.is_disabled("Undo") and column(tab, :done) == after_first
  expect last_done(tab) != "12:34"
}

test "the browser asks before a reload, once there's a change to lose" {
  tab = open_tab("/")
  tab.click("Next town")
  tab.reload()
  expect tab.browser_messages().is_empty()
  for key in ["d", "right", "right", "enter"] { tab.press_in(css("canvas"), key) }
  tab.click(each("Pause", "Next town", "Undo"))
  tab.reload()
  expect tab.browser_messages() == ["Leave site?"]
}

test "clicking at random does no harm" {
  set_time_limit(5m)
  open_tab("/").run_random_steps(60)
}

test "after the hundredth town comes the first, as it starts, and Undo goes back to the hundredth" {
  set_time_limit(10m)
  tab = open_tab("/")
  for button in ["Pause", "Big truck for Coral"] { tab.click(button) }
  for _ in 0..99 { tab.click("Next town") }
  expect forecast(tab) == ["13,498 m", "12:32"]
  tab.click("Next town")
  expect forecast(tab) == ["12,450 m", "12:34"]
  expect clock(tab) == "6:00" and tab.count(css(".big[aria-pressed=true]")) == 0
  tab.click("Undo")
  expect forecast(tab) == ["13,498 m", "12:32"]
}
