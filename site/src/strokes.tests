// A stroke paints what its ring passes over, whatever moves the ring.
import random
import shading { Vec2, mix, vec2 }
import test_tabs { BrowserTab, css, wait }
import extra/gestures { Motion }
import ./camera { Camera }
import ./rounds/morning { Morning }
import ./rounds/progress { Progress }
import ./routes/plan { Plan }
import ./testing/page { first_camera, hover_over, open_town, paused_at_dawn }
import ./testing/readings { clock, column, doubling_back, forecast, morning_in_row }
import ./town/layout { Layout }
import ./town/town { Town, distance_to_segment }

with test_tabs

// The first line of the stroke's label, once it has had time to show.
fn gain(tab: BrowserTab) -> List<Text> {
  wait(250ms)
  tab.texts(css(".preview span"))
}

test "a brush that's held still while riding along paints the streets that pass under it" {
  set_time_limit(5m)
  (tab, map) = (open_town(), css("canvas"))
  box = tab.bounding_box(map)

  // A fresh page is at 6:55.
  tab.reload()
  for button in ["Pause", "Follow Coral", "Paint Lime"] { tab.click(button) }
  wait(4s)
  tab.point_at(map, box.width / 2.0, box.height / 2.0)
  tab.pointer_down()
  tab.press("p")
  wait(8s)
  tab.press("p")
  wait(4s)
  expect clock(tab) == "7:07" and gain(tab) == ["Lime gains 768 bags"]
  tab.point_at(map, box.width / 2.0 + 1.0, box.height / 2.0)
  expect gain(tab) == ["Lime gains 768 bags"]
}

test "while Space holds a stroke, moving the mouse does nothing to it, even off the map" {
  set_time_limit(5m)
  (tab, map) = (open_town(), css("canvas"))
  box = tab.bounding_box(map)
  for key in ["p", "3"] { tab.press(key) }
  tab.point_at(map, 1100.0 - box.x, 300.0)
  tab.focus("Next town")
  for key in ["tab", "shift+tab", "tab"] { tab.press(key) }
  crosshair = tab.bounding_box(css(".crosshair"))
  expect crosshair.x + crosshair.width / 2.0 == box.x + box.width / 2.0
  tab.key_down("space")
  tab.point_at(map, 1101.0 - box.x, 300.0)
  expect gain(tab) == ["Lime gains 0 bags"] and tab.bounding_box(css(".crosshair")) == crosshair
  tab.hover(css("h1"))
  expect gain(tab) == ["Lime gains 0 bags"] and tab.bounding_box(css(".crosshair")) == crosshair
  tab.key_up("space")
  expect doubling_back(tab) == "12,450 m" and tab.is_disabled("Undo")
}

type Holder = mouse | finger | space

// A plain model of a stroke: what the page is looking at, the ring's last place and size, and the
// roads that it has passed over.
data Trail {
  town: Town,
  holder: Holder,
  camera: Camera,
  pixel: Vec2,
  ring: (Vec2, F32)? = none,
  passed: Set<Size> = Set(),
}

// The ring goes from where it was to where it is, in many small steps.
fn Trail.note(edit self) {
  (to, radius) = (@camera.place_under(@pixel), max(26 * @camera.meters_per_pixel(), 25))
  (from, was) = @ring else (to, radius)
  for street in @town.streets_of_kind(:road) {
    middle = @town.middle_of(street)
    if distance_to_segment(middle, from, to) > max(was, radius) { continue }
    for step in 0..=400 {
      along = F32(step) / 400
      if (middle - from.mix(to, along)).length() <= mix(was, radius, along) { @passed.add(street) }
    }
  }

  @ring = (to, radius)
}

fn Trail.move_map(edit self, motion: Motion) {
  @camera.move(
    vec2(F32(motion.dx), F32(motion.dy)),
    F32(motion.scale),
    vec2(F32(motion.x), F32(motion.y)),
  )
}

// What the label should say, if the stroke is Lime's.
fn Trail.gain(self, layout: Layout) -> List<Text> {
  put_out = Progress(@town).bags.on_curbs
  gained = @passed.keys().filter(street => layout.district_of[street] != :lime)
  ["Lime gains {gained.sum(street => put_out[street]).with_commas()} bags"]
}

fn random_pixel(window: Vec2, edit rng: random.Rng) -> Vec2 {
  vec2(F32(rng.between(20, window.x.to_int_clamped() - 100)), F32(rng.between(200, 600)))
}

fn point_at(tab: BrowserTab, pixel: Vec2) {
  tab.point_at(css("canvas"), F64(pixel.x), F64(pixel.y))
}

fn Trail.press(edit self, tab: BrowserTab, key: Str) {
  size = @camera.window.to_f64()
  tab.press_in(css("canvas"), key)
  @move_map(
    gestures.key(KeyEvent { key, target_is_self: true }, size.x, size.y)
      else panic("it moves the map")
  )
}

fn Trail.begin(edit self, tab: BrowserTab) {
  point_at(tab, @pixel)
  match @holder {
    :mouse => tab.pointer_down()
    :finger => tab.finger_down(css("canvas"), F64(@pixel.x), F64(@pixel.y))
    :space => {
      tab.focus(css("canvas"))
      tab.key_down("space")
    }
  }

  @note()
}

type Move = mouse | mouse_off_map | finger | click | wheel | arrow | zoom | resize

// Only what holds the stroke moves its ring across the screen.
fn Trail.make(edit self, move: Move, tab: BrowserTab, edit rng: random.Rng) {
  (map, pixel) = (css("canvas"), random_pixel(@camera.window, edit rng))
  match move {
    :mouse => {
      point_at(tab, pixel)
      if @holder == :mouse { @pixel = pixel }
    }
    :mouse_off_map => if @holder != :mouse { tab.hover(css("h1")) }
    :finger => if @holder == :finger {
      tab.finger_move(map, F64(pixel.x), F64(pixel.y))
      @pixel = pixel
    }
    :click => if @holder == :space { tab.click(map) }
    :wheel => {
      (middle, turn) = ((@camera.window / 2).to_f64(), F64(rng.between(-300, 300)))
      tab.scroll_by(map, 0.0, turn)
      @move_map(
        gestures.wheel(PointerEvent { x: middle.x, y: middle.y, dy: turn }, always_zooms: true)
      )
    }
    :arrow => @press(tab, ["ArrowLeft", "ArrowRight", "ArrowUp", "ArrowDown"][rng.below(4)])
    :zoom => @press(tab, ["+", "+", "-", "0"][rng.below(4)])
    :resize => {
      tab.resize(rng.between(1300, 1700), rng.between(800, 1000))
      wait(200ms)
      @camera.window = first_camera(tab, 1).window

      // The crosshair jumps to the middle, and passes over nothing on the way.
      if @holder == :space { (@pixel, @ring) = (@camera.window / 2, none) }
    }
  }

  @note()
}

test "whatever holds a stroke and whatever else moves, it paints just what its ring has passed over" {
  set_time_limit(10m)
  (tab, town) = (open_town(), Town(1))
  holder = each(Holder.mouse, :finger, :space)
  var rng = random.new(Int(holder) * 2 + each(0, 1))
  for button in ["Pause", "Restart the morning", "Paint Lime"] { tab.click(button) }
  (layout, camera) = (Layout(town), first_camera(tab, 1))
  var trail = Trail { town, holder, camera, pixel: random_pixel(camera.window, edit rng) }
  for key in ["ArrowRight", "ArrowRight", "+", "+"] { trail.press(tab, key) }

  // The stroke begins as the map glides in to a truck, or out to the whole town.
  truck = Morning(town, Plan(town, layout)).trucks[0].place(town)
  goal = if rng.below(2) == 0 { some(truck) } else { none }
  tab.click(if goal is none { "Show the whole town" } else { "Follow Coral" })
  trail.begin(tab)
  for _ in 0..3 {
    wait(100ms)
    trail.camera.glide(goal, 0.1)
    trail.note()
  }

  trail.press(tab, "0")
  trail.note()
  var moves: List<Move> = Move.all + [:mouse, :finger, :arrow, :zoom]
  rng.shuffle(edit moves)
  for move in moves {
    trail.make(move, tab, edit rng)
    expect gain(tab) == trail.gain(layout)
  }
}

test "while Space holds a stroke, a left click does nothing to it, and a right click drops it" {
  set_time_limit(5m)
  (tab, map) = (paused_at_dawn(open_town()), css("canvas"))
  for key in ["3", "right", "right"] { tab.press_in(map, key) }
  tab.key_down("space")
  tab.press("right")
  expect gain(tab) == ["Lime gains 1,621 bags"]
  tab.click(map)
  expect gain(tab) == ["Lime gains 1,621 bags"]
  tab.right_click(map)
  expect gain(tab).is_empty()
  tab.key_up("space")
  expect doubling_back(tab) == "12,450 m" and tab.is_disabled("Undo")
}

test "choosing another color ends a stroke, and the rest of that drag paints nothing" {
  set_time_limit(5m)
  tab = paused_at_dawn(open_town())
  tab.press("3")
  hover_over(tab, vec2(300, -600))
  tab.pointer_down()
  hover_over(tab, vec2(900, -600))
  tab.press("4")
  expect forecast(tab) == ["14,284 m+1,834", "12:54"]
  hover_over(tab, vec2(900, 0))
  tab.pointer_up()
  expect forecast(tab) == ["14,284 m+1,834", "12:54"]
  expect morning_in_row(tab, 2).starts_with("19,983 bags") and column(tab, :done)[3] == "12:28"
  tab.click("Undo")
  expect tab.is_disabled("Undo")
}

test "arrows show the crosshair on the mouse's stroke, but don't take that stroke over" {
  set_time_limit(5m)
  tab = paused_at_dawn(open_town())
  tab.press("3")
  hover_over(tab, vec2(300, -600))
  tab.pointer_down()
  for key in ["up", "down"] { tab.press_in(css("canvas"), key) }
  expect tab.is_visible(css(".crosshair"))
  before = gain(tab)
  hover_over(tab, vec2(900, -600))
  expect not tab.is_visible(css(".crosshair")) and gain(tab) != before
  tab.pointer_up()
  expect tab.is_enabled("Undo")
}
