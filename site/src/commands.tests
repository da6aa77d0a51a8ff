import test_tabs { css, open_tab, wait }
import ./testing/readings { clock, forecast }

with test_tabs

test "keys choose a tool, pause, and restart the morning" {
  tab = open_tab("/")
  tab.press("3")
  expect tab.attribute("Paint Lime", "aria-pressed") == "true"
  tab.press("d")
  expect tab.is_visible("Click a block to move the dump there.")
  wait(1s)
  tab.press("p")
  tab.press("r")
  wait(1s)
  expect clock(tab) == "6:00"
}

test "the help explains the idea, and lists the keys" {
  tab = open_tab("/")
  tab.click("How it works")
  expect tab.is_visible("Why trucks double back") and tab.is_visible("Pause or play")
  expect tab.has_text(css(".help"), "one big truck, which holds 6,000 bags")
  tab.click("Close")
  expect not tab.is_visible("Why trucks double back")
}

test "the dump can be moved with the keyboard alone" {
  tab = open_tab("/")
  for key in ["d", "right", "right", "enter"] { tab.press_in(css("canvas"), key) }
  expect forecast(tab) is ["12,450 m", done_at] and done_at != "12:34"
}

test "a crosshair shows where the keys aim, and leaving the map ends their stroke" {
  tab = open_tab("/")
  tab.press_in("Next town", "3")
  tab.press("tab")
  expect tab.is_focused(css("canvas")) and tab.is_visible(css(".crosshair"))
  tab.key_down("enter")
  tab.press("right")
  tab.press("right")
  expect tab.is_disabled("Undo")
  tab.press("tab")
  expect tab.is_enabled("Undo") and not tab.is_visible(css(".crosshair"))
}

test "a stroke of the keys is previewed too, and Escape drops it" {
  tab = open_tab("/")
  for key in ["3", "right", "right"] { tab.press_in(css("canvas"), key) }
  tab.key_down("space")
  tab.press("right")
  wait(250ms)
  expect tab.has_text(css(".preview"), "Lime gains")
  tab.press("escape")
  tab.key_repeat("space")
  tab.press("right")
  wait(250ms)
  expect not tab.is_visible(css(".preview"))
  tab.key_up("space")
  expect tab.is_disabled("Undo")
}
