import test_tabs { BrowserTab, css, open_tab, wait }
import ../testing/page { close_bridges, open_town }
import ../testing/readings { column, morning_in_row, row }

with test_tabs

fn mornings(tab: BrowserTab) -> List<Text> { List.filled_by(6, k => morning_in_row(tab, k)) }

const first_mornings: List<Text> = [
  "16,121 bags, 5 loads: 195 65 10 108 16",
  "15,534 bags, 5 loads: 188 62 12 98 16",
  "17,441 bags, 5 loads: 211 69 11 40 18",
  "15,692 bags, 5 loads: 189 63 12 107 17",
  "17,660 bags, 5 loads: 213 70 10 36 19",
  "17,552 bags, 5 loads: 212 69 12 15 19",
]

test "the table has each truck's bags, loads and minutes, which follow its sorting" {
  tab = open_tab("/")
  expect mornings(tab) == first_mornings
  expect column(tab, :done) == ["12:34", "12:16", "11:49", "12:28", "11:48", "11:27"]
  expect tab.texts(css(".parts-legend li"))[1..]
    == ["Loading bags", "Own streets", "Doubling back", "Dump trips", "At the dump"]
  tab.click("Done")
  expect mornings(tab) == [5, 4, 2, 1, 3, 0].map(truck => first_mornings[truck])
}

test "the bars share a scale, on which noon is 360 minutes along" {
  set_time_limit(2m)
  tab = open_tab("/")
  tab.click("Pause")
  tab.resize(each(320, 1500), 900)
  if each(false, true) { tab.click("Repeats") }
  (parts, noons) = (tab.bounding_boxes(css(".bar > *")), tab.bounding_boxes(css(".noon")))
  minutes = tab.texts(css(".minutes")).filter_map(text => text.to_float())
  (start, pixels_a_minute) = (parts[0].x, (noons[0].x - parts[0].x) / 360.0)
  expect parts.size == 30 and noons.size == 7 and noons.all(mark => mark.x == noons[0].x)
  for k, part in parts {
    expect (part.x - start - minutes[k - k % 5..k].sum() * pixels_a_minute).abs() < 0.5
    expect (part.width - minutes[k] * pixels_a_minute).abs() < 0.5
  }

  expect not tab.overflows_horizontally(css(".scores"))
    and not tab.overflows_horizontally(css("aside"))
}

test "a truck with no tour has dashes and no bar" {
  set_time_limit(5m)
  tab = open_town()
  close_bridges(tab)
  expect mornings(tab).map(text => text == "– bags, – loads: ")
    == [true, true, false, true, false, false]
  expect row(tab, 0) == ["Coral", "–", "–", "–"]
  expect tab.count(css(".bar")) == 3
  bags = mornings(tab).filter_map(text => text.cut(' ').0.replace(",", "").to_int())
  expect bags.sum() == 52_653
}

test "the longest figures fit 320 pixels, with a difference and a preview beside them" {
  set_time_limit(5m)
  tab = open_town()
  tab.click("Pause")
  tab.resize(320, 740)
  tab.press("4")
  wait(200ms)
  tab.point_at(css("canvas"), 5.0, 135.0)
  tab.pointer_down()
  for line in 0..7 {
    for x in [5.0, 315.0] { tab.point_at(css("canvas"), x, 135.0 + 36.0 * F64(line)) }
  }

  tab.pointer_up()
  expect morning_in_row(tab, 3).starts_with("100,000 bags, 29 loads")
  tab.press("d")
  tab.point_at(css("canvas"), 290.0, 250.0)
  wait(250ms)
  expect tab.is_visible(css(".new-done")) and tab.is_visible(css(".scores .difference"))
  for box in tab.bounding_boxes(
    css(".scores :is(span:not(.sr-only), small, li, button), .parts-legend li")
  ) {
    expect box.x >= 0.0 and box.x + box.width <= 320.0
  }

  expect not tab.overflows_horizontally(css(".scores"))
    and not tab.overflows_horizontally(css("aside"))
}
