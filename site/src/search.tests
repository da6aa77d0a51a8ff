// What Find an alley opens, what it says, and what stops it.
import test_tabs { becomes_true, css, wait }
import ./testing/page { open_town, paused_at_dawn }
import ./testing/readings { forecast, verdict }

with test_tabs

test "F finds an alley by doubling back alone, and says so if that makes the last truck later" {
  set_time_limit(5m)
  tab = paused_at_dawn(open_town())
  for _ in 0..4 { tab.click("Next town") }
  expect forecast(tab) == ["13,168 m", "13:13"]
  tab.press("f")
  expect becomes_true(1m, () => tab.is_visible(css(".toast")))
  expect tab.is_visible(
    "One new alley: 273 m less doubling back. Last truck done at 13:20, 7 minutes later."
  )
  expect forecast(tab) == ["12,895 m−273", "13:20"]
  expect verdict(tab) == "80 minutes late"
}

test "Big stops a search, with no message and no alley" {
  set_time_limit(5m)
  tab = paused_at_dawn(open_town())
  tab.click("Find an alley")
  wait(200ms)
  expect tab.attribute("Find an alley", "aria-busy") == "true"
  tab.click("Big truck for Coral")
  wait(200ms)
  expect tab.attribute("Find an alley", "aria-busy") == "false"
    and not tab.is_visible(css(".toast"))
  expect forecast(tab) == ["12,450 m", "12:28"]
  tab.click("Undo")
  expect forecast(tab) == ["12,450 m", "12:34"] and tab.is_disabled("Undo")
}
