// A stroke paints what its ring passes over, whatever moves the ring.
import test_tabs { BrowserTab, css, wait }
import ./helpers { clock, open_town }

with test_tabs

// The first line of the stroke's label, once it has had time to show.
fn gain(tab: BrowserTab) -> List<Text> {
  wait(250ms)
  tab.texts(css(".preview span"))
}

test "a brush that's held still while riding along paints the streets that pass under it" {
  set_time_limit(5m)
  (tab, map) = (open_town(), css("canvas"))
  box = tab.bounding_box(map)

  // A fresh page is at 6:55.
  tab.reload()
  for button in ["Pause", "Follow Coral", "Paint Lime"] { tab.click(button) }
  wait(4s)
  tab.point_at(map, box.width / 2.0, box.height / 2.0)
  tab.pointer_down()
  tab.press("p")
  wait(8s)
  tab.press("p")
  wait(4s)
  expect clock(tab) == "7:07" and gain(tab) == ["Lime gains 768 bags"]
  tab.point_at(map, box.width / 2.0 + 1.0, box.height / 2.0)
  expect gain(tab) == ["Lime gains 768 bags"]
}
