import shading { vec2 }
import test_tabs { BrowserTab, css, wait }
import ../commands { all_commands }
import ../report { change_text }
import ../testing/page { hover_over, open_town, pixel_over }
import ../testing/readings { column, difference, label_lines }
import ../town/layout { Layout }
import ../town/town { Town }

with test_tabs

// The dump's label shows where the map is.
fn label_place(tab: BrowserTab) -> (F64, F64) {
  box = tab.bounding_box(css(".map-label", text: "Dump"))
  (box.x, box.y)
}

test "two fingers move the map and change nothing, whichever tool is chosen" {
  set_time_limit(5m)
  (tab, map) = (open_town(), css("canvas"))
  for tool in ["Paint Lime", "Alley", "Dump"] {
    tab.click(tool)
    (x, y) = label_place(tab)
    tab.finger_down(map, 700.0, 400.0)
    tab.finger_down(map, 800.0, 400.0, finger: 2)
    tab.finger_move(map, 860.0, 430.0, finger: 2)
    tab.finger_move(map, 760.0, 430.0)
    tab.finger_up()
    tab.finger_up(finger: 2)
    expect label_place(tab) == (x + 60.0, y + 30.0) and tab.is_disabled("Undo")
  }
}

test "a second finger drops the stroke that the first began, and the one that stays moves the map" {
  set_time_limit(5m)
  (tab, map) = (open_town(), css("canvas"))
  tab.click("Paint Lime")
  (x, y) = label_place(tab)
  tab.finger_down(map, 700.0, 300.0)
  tab.finger_move(map, 700.0, 400.0)
  tab.finger_down(map, 800.0, 400.0, finger: 2)
  tab.finger_up(finger: 2)
  tab.finger_move(map, 740.0, 400.0)
  tab.finger_up()
  expect label_place(tab) == (x + 40.0, y) and tab.is_disabled("Undo")

  // One finger alone paints again, and leaves the map where it is.
  tab.finger_down(map, 740.0, 300.0)
  tab.finger_move(map, 740.0, 400.0)
  tab.finger_up()
  expect label_place(tab) == (x + 40.0, y) and tab.is_enabled("Undo")
}

test "a pinch zooms the map while a color is chosen" {
  set_time_limit(5m)
  (tab, map) = (open_town(), css("canvas"))
  tab.click("Paint Lime")
  town = Town(1)
  (dump_x, _) = pixel_over(tab, town.blocks[Layout(town).dump].center)
  (x, _) = label_place(tab)

  // The fingers end up twice as far apart, and the dump twice as far from their middle.
  tab.finger_down(map, 350.0, 400.0)
  tab.finger_down(map, 450.0, 400.0, finger: 2)
  tab.finger_move(map, 300.0, 400.0)
  tab.finger_move(map, 500.0, 400.0, finger: 2)
  tab.finger_up()
  tab.finger_up(finger: 2)
  moved = (400.0 + 2.0 * (dump_x - 400.0)).floor() - dump_x.floor()
  expect label_place(tab).0 == x + moved and tab.is_disabled("Undo")
}

test "a touch that's interrupted paints nothing, and nor does the right button" {
  set_time_limit(5m)
  (tab, map) = (open_town(), css("canvas"))

  // A click goes to the middle of the map, so this moves the river away from there.
  tab.finger_down(map, 800.0, 400.0)
  tab.finger_move(map, 600.0, 400.0)
  tab.finger_up()

  tab.click("Paint Lime")
  tab.finger_down(map, 700.0, 300.0)
  tab.finger_move(map, 700.0, 400.0)
  tab.cancel_touch()

  // Choosing a color would end a stroke that was still under way.
  tab.click("Paint Rose")
  tab.right_click(map)
  expect tab.is_disabled("Undo")
  tab.click(map)
  expect tab.is_enabled("Undo")
}

test "a click does what its preview said, after the map has moved under a resting pointer" {
  set_time_limit(5m)
  tab = open_town()
  hover_over(tab, vec2(500, -300))
  tab.press_in(css("canvas"), "left")
  wait(300ms)
  promised = tab.texts(css(".preview strong"))
  tab.pointer_down()
  tab.pointer_up()
  expect difference(tab) == "+210"
  expect promised == ["210 m more doubling back"]
}

test "however the map moves, the preview is of what's under the pointer now" {
  set_time_limit(5m)
  (tab, map) = (open_town(), css("canvas"))
  tab.click("Pause")
  hover_over(tab, vec2(500, -300))
  moves = [
    (map, "up"),
    (map, "+"),
    ("Follow Amber", "enter"),
    ("Show the whole town", "enter"),
    ("Next town", "enter"),
  ]
  for (target, key) in moves {
    tab.press_in(target, key)
    wait(4s)
    promised = tab.texts(css(".preview strong"))
    tab.pointer_down()
    tab.pointer_up()
    meters = difference(tab).replace("−", "-").to_int() else panic("the click changed nothing")
    expect promised == [change_text(meters)]
  }
}

test "with each tool, the keyboard shows and does just what the mouse does" {
  set_time_limit(5m)
  (tab, map) = (open_town(), css("canvas"))
  box = tab.bounding_box(map)
  for key in ["p", "right", "right"] { tab.press_in(map, key) }
  for command in all_commands().filter(command => command.id is :choose(_)) {
    tab.hover(css("h1"))
    for key in [command.keys[..], "up", "down"] { tab.press_in(map, key) }
    wait(300ms)
    shown = label_lines(tab)
    expect shown.is_empty() == (command.id is :choose(:brush(_)))
    tab.press("enter")
    by_key = column(tab, :every_cell)

    // The streets here are Sky's already.
    expect tab.is_disabled("Undo") == (command.id == :choose(:brush(:sky)))
    tab.press("control+z")
    tab.point_at(map, 5.0, 300.0)
    tab.point_at(map, box.width / 2.0, box.height / 2.0)
    wait(300ms)
    expect label_lines(tab) == shown
    tab.pointer_down()
    tab.pointer_up()
    expect column(tab, :every_cell) == by_key
    tab.press("control+z")
  }
}

test "arrows with Space held paint the same stroke as a drag" {
  set_time_limit(5m)
  (tab, map) = (open_town(), css("canvas"))
  box = tab.bounding_box(map)
  for key in ["p", "3", "right"] { tab.press_in(map, key) }
  tab.key_down("space")
  tab.press("right")
  tab.key_repeat("space")
  tab.press("right")
  tab.key_up("space")
  by_key = column(tab, :every_cell)
  expect tab.is_enabled("Undo")
  tab.press("control+z")
  expect tab.is_disabled("Undo")
  tab.point_at(map, box.width * 0.3, box.height / 2.0)
  tab.pointer_down()
  tab.point_at(map, box.width / 2.0, box.height / 2.0)
  tab.pointer_up()
  expect column(tab, :every_cell) == by_key
}

test "the crosshair stays in the middle when the window changes size" {
  set_time_limit(5m)
  (tab, map) = (open_town(), css("canvas"))
  tab.press_in(map, "right")
  tab.resize(800, 400)
  wait(300ms)
  box = tab.bounding_box(css(".crosshair"))
  expect (box.x + box.width / 2.0, box.y + box.height / 2.0) == (580.0, 200.0)
}

test "a town that Undo brings back is shown whole" {
  set_time_limit(5m)
  tab = open_town()
  at_first = label_place(tab)
  tab.click("Next town")
  for key in ["+", "left", "control+z"] { tab.press_in(css("canvas"), key) }
  expect label_place(tab) == at_first
}
