import test_tabs { css, wait }
import ./testing/page { open_town, paused_at_dawn }

with test_tabs

test "riding along ends at a second click on the truck's name, or when the map is moved by hand" {
  set_time_limit(5m)
  tab = paused_at_dawn(open_town())
  at_first = tab.bounding_box(css(".map-label"))
  tab.click("Follow Coral")
  wait(6s)
  expect tab.attribute("Follow Coral", "aria-pressed") == "true"
  expect tab.bounding_box(css(".map-label")) != at_first

  tab.click("Follow Coral")
  expect tab.attribute("Follow Coral", "aria-pressed") == "false"
  wait(6s)
  expect tab.bounding_box(css(".map-label")) == at_first

  tab.click("Follow Coral")
  expect tab.attribute("Follow Coral", "aria-pressed") == "true"
  tab.press_in(css("canvas"), "left")
  expect tab.attribute("Follow Coral", "aria-pressed") == "false" and tab.is_disabled("Undo")
}
