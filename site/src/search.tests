// What Find an alley opens, what it says, and what stops it.
import shading { vec2 }
import test_tabs { BrowserTab, becomes_true, css, open_tab, wait }
import ./report { Report }
import ./routes/plan { Plan }
import ./testing/layouts { toggled, with_bridges_closed }
import ./testing/models { odd_by_counting }
import ./testing/page {
  click_at, close_bridges, label_at, open_town, paused_at_dawn, search, start_dragging, stroke,
}
import ./testing/places { near_start_of }
import ./testing/readings { column, difference, doubling_back, forecast, morning_in_row, verdict }
import ./town/layout { District, Layout }
import ./town/town { Town }

with test_tabs

fn meters_repeated(town: Town, layout: Layout) -> Int {
  Plan(town, layout).repeats().sum(leg => Int(town.streets[leg.street].meters))
}

// Of the closed alleys between two odd junctions of any districts, the one that saves the most.
fn best_alley(town: Town, layout: Layout) -> Size? {
  odd = District.all.flat_map(district => odd_by_counting(town, layout, district))
  alleys = town.streets_of_kind(:alley).filter(number => {
    alley = town.streets[number]
    not layout.is_open[number] and odd.has(alley.from) and odd.has(alley.to)
  })

  best = try alleys.min_by(alley => meters_repeated(town, toggled(town, layout, alley)))
  if meters_repeated(town, toggled(town, layout, best)) < meters_repeated(town, layout) {
    best
  } else {
    none
  }
}

// Has the page find an alley, and opens the one that it should have found in `layout` too.
fn expect_found(tab: BrowserTab, alley: Size, town: Town, edit layout: Layout) {
  before = meters_repeated(town, layout)
  layout.toggle(town, alley)
  after = meters_repeated(town, layout)
  search(tab)
  expect doubling_back(tab) == "{after.with_commas()} m−{(before - after).with_commas()}"
}

test "the alley that's found saves as much as any could, and can be undone and redone" {
  set_time_limit(5m)
  first = Town(1)
  start = Layout(first)
  totals = first.streets_of_kind(:alley)
    .map(alley => Report(first, Plan(first, toggled(first, start, alley))).doubling_back())
  least = totals.min() else panic("there are alleys")
  saved = 12_450 - least

  tab = open_tab("/")
  expect tab.is_disabled("Undo")
  tab.click("Find an alley")
  wait(2s)
  expect doubling_back(tab) == "{least.with_commas()} m−{saved}"
  expect tab.is_visible(
    "One new alley: {saved} m less doubling back. Last truck done at 12:34, no sooner."
  )
  tab.click("Undo")
  expect doubling_back(tab) == "12,450 m+{saved}"
  tab.click("Redo")
  expect doubling_back(tab) == "{least.with_commas()} m−{saved}"
}

test "the best alley is found in other towns too, once districts are painted into pieces" {
  set_time_limit(10m)
  town = Town(each(1, 2, 5))
  tab = open_town()
  tab.click("Pause")
  for _ in 1..town.number { tab.click("Next town") }
  var layout = Layout(town)
  stroke(tab, :lime, vec2(300, -500), vec2(800, 100), town, edit layout)
  stroke(tab, :amber, vec2(-800, -200), vec2(-300, 500), town, edit layout)
  for _ in 0..2 {
    expect_found(tab, best_alley(town, layout) else panic("an alley helps"), town, edit layout)
  }
}

test "with the far bank cut off, the best alley is found each time until none would help" {
  set_time_limit(10m)
  (tab, town) = (open_town(), Town(1))
  tab.click("Pause")
  close_bridges(tab)
  var layout = with_bridges_closed(town, Layout(town)), found = 0
  while best_alley(town, layout) is some(alley) {
    expect_found(tab, alley, town, edit layout)
    found += 1
  }

  figures = forecast(tab)
  search(tab)
  expect found > 5 and forecast(tab) == figures
  expect tab.is_visible("No alley between two odd junctions would help.")
}

// A search is slow on the page, so this opens the alleys that some would find by hand. It returns
// what each one saved.
fn open_best_alleys(tab: BrowserTab, count: Int, town: Town, edit layout: Layout) -> List<Int> {
  var saved = List<Int>()
  for _ in 0..count {
    (alley, before) =
      (best_alley(town, layout) else panic("one helps"), meters_repeated(town, layout))
    layout.toggle(town, alley)
    click_at(tab, near_start_of(alley, town), town: town.number)
    saved.push(before - meters_repeated(town, layout))
  }

  saved
}

test "the eleventh search opens an alley between two districts' dots" {
  set_time_limit(5m)
  (tab, town) = (open_town(), Town(1))
  var layout = Layout(town)
  tab.click("Pause")
  expect open_best_alleys(tab, 10, town, edit layout)
    == [276, 234, 223, 206, 205, 196, 192, 188, 188, 180]
  search(tab)
  expect doubling_back(tab) == "10,186 m−176"
  expect tab.has_text(css(".toast"), "176 m less doubling back")
  expect label_at(tab, vec2(543, -131))[0] == "Close this alley"
}

test "in the second town, the 15th search saves 100 m, and the 22nd is the first to find nothing" {
  set_time_limit(10m)
  (tab, town) = (open_town(), Town(2))
  var layout = Layout(town)
  for button in ["Pause", "Next town"] { tab.click(button) }
  _ = open_best_alleys(tab, 14, town, edit layout)
  expect_found(
    tab,
    town.opening_at(vec2(431, -414)) else panic("it's in a block"),
    town,
    edit layout,
  )
  expect difference(tab) == "−100"
  _ = open_best_alleys(tab, 5, town, edit layout)
  expect_found(tab, best_alley(town, layout) else panic("one helps"), town, edit layout)
  search(tab)
  expect tab.is_visible("No alley between two odd junctions would help.")
  expect forecast(tab) == ["9,290 m−12", "13:24"]
}

test "a search's message says when the last truck is now done" {
  set_time_limit(5m)
  tab = open_town()
  tab.click("Next town")
  search(tab)
  expect tab.is_visible(
    "One new alley: 327 m less doubling back. Last truck done at 13:23, 6 minutes sooner."
  )
  expect morning_in_row(tab, 3) == "18,525 bags, 6 loads: 224 71 15 114 19"
}

test "a search says so if it closes one of the user's alleys" {
  set_time_limit(5m)
  (tab, town) = (open_town(), Town(1))
  var layout = toggled(town, Layout(town), 1237)
  before = meters_repeated(town, layout)
  click_at(tab, near_start_of(1237, town))
  expect_found(tab, 1236, town, edit layout)
  expect not layout.is_open[1237]
  saved = before - meters_repeated(town, layout)
  expect tab.is_visible(
    "One new alley, in place of the one across it: {saved} m less doubling back. Last truck done at 12:34, no sooner."
  )
}

test "F finds an alley by doubling back alone, and says so if that makes the last truck later" {
  set_time_limit(5m)
  tab = paused_at_dawn(open_town())
  for _ in 0..4 { tab.click("Next town") }
  expect forecast(tab) == ["13,168 m", "13:13"]
  tab.press("f")
  expect becomes_true(1m, () => tab.is_visible(css(".toast")))
  expect tab.is_visible(
    "One new alley: 273 m less doubling back. Last truck done at 13:20, 7 minutes later."
  )
  expect forecast(tab) == ["12,895 m−273", "13:20"]
  expect verdict(tab) == "80 minutes late"
}

test "Big stops a search, with no message and no alley" {
  set_time_limit(5m)
  tab = paused_at_dawn(open_town())
  tab.click("Find an alley")
  wait(200ms)
  expect tab.attribute("Find an alley", "aria-busy") == "true"
  tab.click("Big truck for Coral")
  wait(200ms)
  expect tab.attribute("Find an alley", "aria-busy") == "false"
    and not tab.is_visible(css(".toast"))
  expect forecast(tab) == ["12,450 m", "12:28"]
  tab.click("Undo")
  expect forecast(tab) == ["12,450 m", "12:34"] and tab.is_disabled("Undo")
}

test "a stroke stops a search, and doesn't close an alley that was just found" {
  set_time_limit(5m)
  tab = open_town()
  tab.click("Find an alley")
  tab.click("Paint Sky")
  start_dragging(tab)
  expect becomes_true(1m, () => tab.attribute("Find an alley", "aria-busy") == "false")
  expect tab.is_disabled("Undo")
  tab.pointer_up()
  expect column(tab, :difference).size == 2
}

test "the next town starts afresh, even in the middle of a search" {
  tab = open_tab("/")
  tab.click("Find an alley")
  wait(100ms)
  tab.click("Next town")
  wait(2s)
  second = Town(2)
  expect doubling_back(tab)
    == "{Report(second, Plan(second, Layout(second))).doubling_back().with_commas()} m"
  tab.click("Undo")
  expect doubling_back(tab) == "12,450 m" and tab.is_disabled("Undo")
}
