import test_tabs { BrowserTab, css, open_tab, wait }

with test_tabs

fn doubling_back(tab: BrowserTab) -> Text { tab.texts(css(".forecast dd"))[0] }

test "the alley that's found saves as much as any could, and can be undone and redone" {
  set_time_limit(5m)
  first = Town(1)
  start = Layout(first)
  totals = first.streets_of_kind(:alley)
    .map(alley => Report(first, Plan(first, start.toggled(first, alley))).doubling_back())
  least = totals.min() else panic("there are alleys")
  saved = 12_450 - least

  tab = open_tab("/")
  expect tab.is_disabled("Undo")
  tab.click("Find an alley")
  wait(2s)
  expect doubling_back(tab) == "{least.with_commas()} m−{saved}"
  expect tab.is_visible("One new alley: {saved} m less doubling back")
  tab.click("Undo")
  expect doubling_back(tab) == "12,450 m+{saved}"
  tab.click("Redo")
  expect doubling_back(tab) == "{least.with_commas()} m−{saved}"
}

test "the next town starts afresh, even in the middle of a search" {
  tab = open_tab("/")
  tab.click("Find an alley")
  wait(100ms)
  tab.click("Next town")
  wait(2s)
  second = Town(2)
  expect doubling_back(tab)
    == "{Report(second, Plan(second, Layout(second))).doubling_back().with_commas()} m"
  expect tab.is_disabled("Undo")
}

test "a town that was left by mistake comes back with its changes" {
  tab = open_tab("/")
  for key in ["d", "right", "right", "enter"] { tab.press_in(css("canvas"), key) }
  figures = tab.texts(css(".scores td"))
  tab.click("Next town")
  tab.press("control+z")
  expect tab.texts(css(".scores td")) == figures
}

test "clicking at random does no harm" {
  set_time_limit(5m)
  open_tab("/").run_random_steps(60)
}
