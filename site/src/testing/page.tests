// Drives the page: opens it, runs its clock, and points at places in the town.
import shading { Vec2, vec2 }
import test_tabs { BrowserTab, becomes_true, css, open_blank_tab, wait }
import ../camera { Camera }
import ../report { clock_text }
import ../town/layout { District, Layout }
import ../town/ring { Ring }
import ../town/town { Town }
import ./places { middle_bridge, north_bridge, south_bridge }
import ./readings { clock, label_lines }

// The GPU is drawn in software, which is slow, so it only draws when a test wants to look.
pub fn open_town() -> BrowserTab {
  tab = open_blank_tab()
  tab.add_gpu()
  tab.resize(1500, 900)
  tab.set_gpu_drawing(false)
  tab.set_frame_rate(10)
  tab.visit("/")
  tab.click("Restart the morning")
  wait(200ms)
  tab
}

pub fn paused_at_dawn(take tab: BrowserTab) -> BrowserTab {
  tab.click("Pause")
  tab.click("Restart the morning")
  tab
}

// Plays most of the way at a rush, and pauses as the clock turns to a time.
pub fn play_until(tab: BrowserTab, time: Duration) {
  shown = clock(tab).split(':').list().filter_map(part => part.to_int())
  tab.click("16×")
  wait((time - 1h * shown[0] - 1m * shown[1] - 4m) / 1440)
  tab.click("1×")
  while clock(tab) != clock_text(time) { wait(100ms) }
  tab.click("Pause")
}

// Plays until the banner shows, and pauses there.
pub fn play_to_end(tab: BrowserTab) {
  tab.click("16×")
  expect becomes_true(1m, () => tab.is_visible(css(".banner")))
  tab.click("Pause")
}

// Rests the pointer on a place for a quarter of a second, and reads the label.
pub fn label_at(tab: BrowserTab, place: Vec2, town: Int = 1) -> List<Text> {
  hover_over(tab, place, town: town)
  wait(250ms)
  label_lines(tab)
}

// Presses Find an alley, and waits until it's done.
pub fn search(tab: BrowserTab) {
  tab.click("Find an alley")
  expect becomes_true(1m, () => tab.attribute("Find an alley", "aria-busy") == "false")
}

// The page's camera, until it's moved.
pub fn first_camera(tab: BrowserTab, town: Int) -> Camera {
  box = tab.bounding_box(css("canvas"))
  var camera = Camera(Town(town))
  camera.window = vec2(F32(box.width), F32(box.height))
  camera
}

// Where a place in a town is on the canvas, until the camera is moved.
pub fn pixel_over(tab: BrowserTab, place: Vec2, town: Int = 1) -> (F64, F64) {
  pixel = first_camera(tab, town).pixel_over(place)
  (F64(pixel.x), F64(pixel.y))
}

pub fn hover_over(tab: BrowserTab, place: Vec2, town: Int = 1) {
  (x, y) = pixel_over(tab, place, town: town)
  tab.point_at(css("canvas"), x, y)
}

pub fn click_at(tab: BrowserTab, place: Vec2, town: Int = 1) {
  hover_over(tab, place, town: town)
  tab.pointer_down()
  tab.pointer_up()
}

// Drags across some of Coral's streets in the first town, and leaves the button down.
pub fn start_dragging(tab: BrowserTab) {
  hover_over(tab, vec2(500, -600))
  tab.pointer_down()
  hover_over(tab, vec2(900, -600))
}

// Cuts off the first town's far bank.
pub fn close_bridges(tab: BrowserTab) {
  for bridge in [north_bridge, middle_bridge, south_bridge] { click_at(tab, bridge) }
}

// Makes a stroke on the page, and in `layout` too.
pub fn stroke(
  tab: BrowserTab,
  district: District,
  from: Vec2,
  to: Vec2,
  town: Town,
  edit layout: Layout,
) {
  tab.click("Paint {district.label}")
  hover_over(tab, from, town: town.number)
  tab.pointer_down()
  hover_over(tab, to, town: town.number)
  tab.pointer_up()
  radius = 26 * first_camera(tab, town.number).meters_per_pixel()
  layout.paint(town, district, Ring(to, radius), from: Ring(from, radius))
}
