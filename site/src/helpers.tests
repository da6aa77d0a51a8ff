// Helpers for the tests. Most of them look at the picture and point at it by places in the town.
import random
import shading { Vec2, vec2 }
import test_tabs { BrowserTab, TestColor, becomes_true, css, open_blank_tab, wait }
import ./camera { Camera }
import ./report { clock_text }
import ./town/layout { District, Layout }
import ./town/ring { Ring }
import ./town/town { Town }

// What a user might leave after twenty strokes, alleys, bridges and moves of the dump.
pub fn random_layout(town: Town, seed: Int) -> Layout {
  var layout = Layout(town), rng = random.new(seed)
  bridges = town.streets_of_kind(:bridge)
  for _ in 0..20 {
    block = rng.below(town.blocks.size)
    match rng.below(5) {
      0 => layout.move_dump(town, block)
      1 => layout.toggle(town, town.blocks[block].alleys[rng.below(2)])
      2 => layout.toggle(town, bridges[rng.below(bridges.size)])
      else => {
        (district, radius) = (District.all[rng.below(District.all.size)], F32(25 + rng.below(100)))
        from = Ring(town.junctions[rng.below(town.junctions.size)], radius)
        layout.paint(town, district, Ring(town.blocks[block].center, radius), from: from)
      }
    }
  }

  layout
}

pub fn with_bridges_closed(town: Town, take layout: Layout) -> Layout {
  for bridge in town.streets_of_kind(:bridge) {
    if layout.is_open[bridge] { layout.toggle(town, bridge) }
  }

  layout
}

pub type Edit =
  | paint(district: District, x: i8, y: i8)
  | alley(u16)
  | bridge(u8)
  | dump(u16)
  | close_bridges
  | big_truck(District)

pub fn edited(town: Town, take layout: Layout, change: Edit) -> Layout {
  (alleys, bridges) = (town.streets_of_kind(:alley), town.streets_of_kind(:bridge))
  match change {
    :paint(district, x, y) => layout.paint(town, district, Ring(vec2(F32(x), F32(y)) * 9, 300))
    :alley(k) => layout.toggle(town, alleys[Int(k) % alleys.size])
    :bridge(k) => layout.toggle(town, bridges[Int(k) % bridges.size])
    :dump(k) => layout.move_dump(town, Int(k) % town.blocks.size)
    :close_bridges => return with_bridges_closed(town, layout)
    :big_truck(district) => layout.toggle_big_truck(district)
  }

  layout
}

pub fn random_edit(edit rng: random.Rng) -> Edit {
  match rng.below(8) {
    0 => :close_bridges
    1 | 2 => :bridge(u8(rng.below(256)))
    3 => :alley(u16(rng.below(1000)))
    4 => :dump(u16(rng.below(1000)))
    else => :paint(District.all[rng.below(6)], i8(rng.between(-120, 120)), i8(rng.between(-90, 90)))
  }
}

// Each road goes to one of the first few districts, by lot.
pub fn scattered_layout(town: Town, district_count: Int) -> Layout {
  var layout = Layout(town), rng = random.new(town.number)
  for street in town.streets_of_kind(:road) {
    layout.paint(town, District.all[rng.below(district_count)], Ring(town.middle_of(street), 1))
  }

  layout
}

// How far each junction is along open streets. It's slow, and shares no code with the planner.
pub fn meters_from(start: Size, town: Town, layout: Layout) -> List<Int?> {
  var meters = List<Int?>.filled(town.junctions.size, none), next = 0
  var improved: List<Size> = [start]
  var neighbors = List.filled(town.junctions.size, List<(Size, Int)>())
  for number, street in town.streets {
    if not layout.is_open[number] { continue }
    neighbors[street.from].push((street.to, street.meters))
    neighbors[street.to].push((street.from, street.meters))
  }

  meters[start] = 0
  while improved.get(next) is some(from) and meters[from] is some(so_far) {
    for (to, length) in neighbors[from] {
      if meters[to] is some(best) and best <= so_far + length { continue }
      meters[to] = so_far + length
      improved.push(to)
    }

    next += 1
  }

  meters
}

// A slow model, which shares no code with the planner.
pub fn odd_by_counting(town: Town, layout: Layout, district: District) -> List<Size> {
  var reached: List<Size> = [town.blocks[layout.dump].corners[0]], odd = List<Size>(), next = 0
  while reached.get(next) is some(junction) {
    var own_streets = 0
    for number, street in town.streets {
      if not layout.is_open[number] or (street.from != junction and street.to != junction) {
        continue
      }

      if layout.district_of[number] == district { own_streets += 1 }
      far_end = if street.from == junction { street.to } else { street.from }
      if not reached.has(far_end) { reached.push(far_end) }
    }

    if own_streets % 2 == 1 { odd.push(junction) }
    next += 1
  }

  odd
}

// The GPU is drawn in software, which is slow, so it only draws when a test wants to look.
pub fn open_town() -> BrowserTab {
  tab = open_blank_tab()
  tab.add_gpu()
  tab.resize(1500, 900)
  tab.set_gpu_drawing(false)
  tab.set_frame_rate(10)
  tab.visit("/")
  tab.click("Restart the morning")
  wait(200ms)
  tab
}

pub fn paused_at_dawn(take tab: BrowserTab) -> BrowserTab {
  tab.click("Pause")
  tab.click("Restart the morning")
  tab
}

pub fn draw_frame(tab: BrowserTab) {
  tab.set_gpu_drawing(true)
  wait(200ms)
  tab.set_gpu_drawing(false)
}

pub fn finish_morning(tab: BrowserTab) {
  tab.click("16×")
  wait(19s)
}

pub fn clock(tab: BrowserTab) -> Text { tab.texts(css(".clock"))[0] }

pub fn banner(tab: BrowserTab) -> List<Text> { tab.texts(css(".banner > *")) }

// Plays most of the way at a rush, and pauses as the clock turns to a time.
pub fn play_until(tab: BrowserTab, time: Duration) {
  shown = clock(tab).split(':').list().filter_map(part => part.to_int())
  tab.click("16×")
  wait((time - 1h * shown[0] - 1m * shown[1] - 4m) / 1440)
  tab.click("1×")
  while clock(tab) != clock_text(time) { wait(100ms) }
  tab.click("Pause")
}

// Plays until the banner shows, and pauses there.
pub fn play_to_end(tab: BrowserTab) {
  tab.click("16×")
  expect becomes_true(1m, () => tab.is_visible(css(".banner")))
  tab.click("Pause")
}

// Presses Find an alley, and waits until it's done.
pub fn search(tab: BrowserTab) {
  tab.click("Find an alley")
  expect becomes_true(1m, () => tab.attribute("Find an alley", "aria-busy") == "false")
}

// The page's camera, until it's moved.
pub fn first_camera(tab: BrowserTab, town: Int) -> Camera {
  box = tab.bounding_box(css("canvas"))
  var camera = Camera(Town(town))
  camera.window = vec2(F32(box.width), F32(box.height))
  camera
}

// Where a place in a town is on the canvas, until the camera is moved.
pub fn pixel_over(tab: BrowserTab, place: Vec2, town: Int = 1) -> (F64, F64) {
  pixel = first_camera(tab, town).pixel_over(place)
  (F64(pixel.x), F64(pixel.y))
}

pub fn color_at(tab: BrowserTab, place: Vec2) -> TestColor {
  (x, y) = pixel_over(tab, place)
  tab.color_at(css("canvas"), x, y)
}

pub fn is_water(color: TestColor) -> Bool { color.b > color.g and Int(color.g) > Int(color.r) + 20 }

pub fn is_asphalt(color: TestColor) -> Bool { max(color.r, max(color.g, color.b)) < 66 }

pub fn is_pale(color: TestColor) -> Bool { min(color.r, min(color.g, color.b)) > 150 }

// Whether a color is the one that CSS writes as 0xrrggbb, give or take some smoothing.
pub fn is_close(color: TestColor, hex: u32) -> Bool {
  [(color.r, 16), (color.g, 8), (color.b, 0)].all(
    ((level, shift)) => (Int(level) - ((Int(hex) >> shift) & 255)).abs() <= 12
  )
}

// How many of 15 places on a line have a color that passes the test.
pub fn count_along(tab: BrowserTab, from: Vec2, to: Vec2, passes: fn(TestColor) -> Bool) -> Int {
  (start, end) = (pixel_over(tab, from), pixel_over(tab, to))
  List
    .filled_by(15, k => F64(k) / 14.0)
    .count(
      t => passes(
        tab.color_at(
          css("canvas"),
          start.0 + (end.0 - start.0) * t,
          start.1 + (end.1 - start.1) * t,
        )
      )
    )
}

pub fn hover_over(tab: BrowserTab, place: Vec2, town: Int = 1) {
  (x, y) = pixel_over(tab, place, town: town)
  tab.point_at(css("canvas"), x, y)
}

pub fn click_at(tab: BrowserTab, place: Vec2, town: Int = 1) {
  hover_over(tab, place, town: town)
  tab.pointer_down()
  tab.pointer_up()
}

// Makes a stroke on the page, and in `layout` too.
pub fn stroke(
  tab: BrowserTab,
  district: District,
  from: Vec2,
  to: Vec2,
  town: Town,
  edit layout: Layout,
) {
  tab.click("Paint {district.label}")
  hover_over(tab, from, town: town.number)
  tab.pointer_down()
  hover_over(tab, to, town: town.number)
  tab.pointer_up()
  radius = 26 * first_camera(tab, town.number).meters_per_pixel()
  layout.paint(town, district, Ring(to, radius), from: Ring(from, radius))
}

// A truck's bags and loads, and then the minutes of its five parts, from a row of the table.
pub fn morning_in_row(tab: BrowserTab, row: Int) -> Text {
  cell = ".scores tbody tr:nth-child({row + 1})"
  "{tab.texts(css("{cell} .haul"))[0]}: {tab.texts(css("{cell} .minutes")).join(" ")}"
}

pub fn bag_counts(tab: BrowserTab) -> List<Int> {
  tab.texts(css(".bag-counts dd")).filter_map(text => text.replace(",", "").to_int())
}
