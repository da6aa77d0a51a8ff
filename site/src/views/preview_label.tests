import shading { vec2 }
import test_tabs { BrowserTab, css, wait }
import ../testing/page { first_camera, open_town }
import ../town/town { Town }

with test_tabs

// Checks that the label is inside the map, and returns its area there.
fn label_area(tab: BrowserTab) -> Area {
  wait(250ms)
  (map, box) = (tab.bounding_box(css("canvas")), tab.bounding_box(css(".preview")))
  (x, y) = (box.x - map.x, box.y - map.y)
  expect x >= 0.0 and y >= 0.0 and x + box.width <= map.width and y + box.height <= map.height
  expect box.width <= F64(width) and box.height <= F64(height)
  Area.around([vec2(F32(x), F32(y)), vec2(F32(x + box.width), F32(y + box.height))], 0)
}

test "at each edge of town, the label stays on the map and clear of the block that's pointed at" {
  set_time_limit(5m)
  (tab, town) = (open_town(), Town(1))
  (across, down) = each((320, 568), (740, 360), (1500, 900))
  tab.click("Pause")
  tab.resize(across, down)
  wait(200ms)
  camera = first_camera(tab, 1)

  // In the lowest window, the toolbar lies over the top of the town.
  top = if down == 360 { vec2(300, -550) } else { vec2(0, -2000) }
  for key in ["a", "d", "3"] {
    tab.press(key)
    for far in [vec2(-2000, 0), vec2(2000, 0), top, vec2(0, 2000)] {
      block = town.blocks[town.block_nearest(far)]
      pixel = camera.pixel_over(block.center)
      tab.point_at(css("canvas"), F64(pixel.x), F64(pixel.y))
      if key == "3" { tab.pointer_down() }
      label = label_area(tab)
      expect not label.overlaps(Area.around([pixel], 15))
      expect not label.overlaps(
        Area.around(block.corners.map(corner => camera.pixel_over(town.junctions[corner])), 0)
      )
      tab.press("escape")
      if key == "3" { tab.pointer_up() }
    }
  }
}

test "when a block fills the map, the label is still on it and clear of the crosshair" {
  set_time_limit(5m)
  (tab, map) = (open_town(), css("canvas"))
  tab.resize(800, 400)
  wait(200ms)
  for key in ["p", "d", "right", "right"] { tab.press_in(map, key) }
  for _ in 0..14 {
    tab.press("+")
    expect not label_area(tab).overlaps(Area.around([vec2(220, 200)], 15))
  }
}

test "a finger that rests gets a preview, and a tap acts at once" {
  set_time_limit(5m)
  (tab, map) = (open_town(), css("canvas"))
  for title in ["Open this alley", "Close this alley"] {
    tab.finger_down(map, 800.0, 400.0)
    expect not label_area(tab).overlaps(Area.around([vec2(800, 400)], 15))
    expect tab.texts(css(".preview span")) == [title]
    tab.finger_up()
    expect tab.is_enabled("Undo") and not tab.is_visible(css(".preview"))
  }
}
