// The map: it finds a GPU, draws the town on each frame, and passes on what the pointer does.
import browser
import gpu
import graphics
import icons { Icon }
import shading { Vec2, vec2 }
import extra/gestures
import ../draw/scene { Scene }
import ../game
import ../report { clock_text, verdict }
import ../tools { Hand }
import ../viewpoint
import ./help { HelpButton }
import ./overlay { Crosshair, Labels, highlight_lines, mark_lines }
import ./toolbar { Toolbar }

var screen: HTMLCanvasElement? = none
var has_gpu: Bool? = none
var pointers = gestures.Pointers.new()
var is_using_keys = false

// A browser may take its GPU away, as after a long sleep, and then have none for a while.
task find_gpu {
  loop {
    @has_gpu = await gpu.start()
    if @has_gpu == true {
      await gpu.lost()
      @has_gpu = none
    }

    await sleep(2s)
  }
}

task draw_frames {
  run while @has_gpu == true and @screen is some(canvas)

  var scene = Scene(game.town, game.layout)
  loop {
    now = await Window.next_frame()
    graphics.resize_to_display(canvas)
    fit_window(vec2(F32(max(canvas.client_width, 1)), F32(max(canvas.client_height, 1))))
    scene.show(game.town, tools.shown_layout)
    scene.draw(
      canvas,
      viewpoint.camera,
      game.morning,
      mark_lines(),
      highlight_lines(),
      F32(now / 1000.0),
    )
  }
}

fn pixel_of(event: PointerEvent) -> Vec2 { vec2(F32(event.x), F32(event.y)) }

fn hand_of(event: PointerEvent) -> Hand { :pointer(event.id) }

// A drag moves the map, unless it's painting. A second finger or the right button always moves it.
fn press(event: PointerEvent) {
  @pointers.press(event)
  if @pointers.count() == 1 and event.button == 0 {
    // A finger that rests where it lands never moves, and should get a preview too.
    tools.point_at(hand_of(event), pixel_of(event))
    tools.begin_stroke(hand_of(event), pixel_of(event))
  } else {
    tools.cancel_stroke()
  }

  @is_using_keys = tools.is_painting_by(:keys)
}

fn move(event: PointerEvent) {
  @is_using_keys = tools.is_painting_by(:keys)
  if @pointers.move(event) is some(motion) and not tools.is_painting() { viewpoint.move(motion) }
  tools.point_at(hand_of(event), pixel_of(event))
}

fn lift(event: PointerEvent) {
  if @pointers.lift(event) and event.button == 0 { tools.tap(pixel_of(event)) }
  if tools.is_painting_by(hand_of(event)) { tools.end_stroke() }
}

// The pointer is forgotten too, or the rest of its drag would move the map.
pub fn drop_stroke() {
  if tools.is_painting() { @pointers = gestures.Pointers.new() }
  tools.cancel_stroke()
}

// Keys aim at the middle of the map, unless a mouse is already pointing somewhere on it.
fn aim_by_key() -> ignorable Vec2 {
  pixel = tools.pointer_pixel else (viewpoint.camera.window / 2)
  @is_using_keys = true
  tools.point_at(:keys, pixel)
  pixel
}

// The crosshair moves in the same step as the window, so a stroke never sees one without the other.
fn fit_window(window: Vec2) {
  if window == viewpoint.camera.window { return }
  viewpoint.resize(window)
  if @is_using_keys { tools.jump_to(:keys, window / 2) }
}

// These work as the mouse's button does, so the arrows paint while one is held.
fn is_click(event: KeyEvent) -> Bool { event.key is "Enter" | " " }

fn press_key(event: KeyEvent) {
  size = viewpoint.camera.window.to_f64()
  if gestures.key(event, size.x, size.y) is some(motion) {
    viewpoint.move(motion)
    aim_by_key()
  } else if is_click(event) and not event.repeat and not tools.is_painting() {
    pixel = aim_by_key()
    tools.begin_stroke(:keys, pixel)
    tools.tap(pixel)
  }
}

fn lift_key(event: KeyEvent) {
  if event.key == "Tab" { aim_by_key() }
  if is_click(event) { tools.end_stroke() }
}

// A key that's let go elsewhere is never reported, so this ends its stroke.
fn lose_focus() {
  tools.end_stroke()
  if @is_using_keys { tools.point_away(:keys) }
  @is_using_keys = false
}

pub view TownMap() {
  <div class="map">
    <canvas
      role="img"
      aria-label="A map of an island town, where six garbage trucks paint the streets that they collect"
      on.mount={@screen = element}
      tabindex="0"
      on.keydown={press_key(event)}
      on.keyup={lift_key(event)}
      on.blur={lose_focus()}
      on.pointerdown={press(event)}
      on.pointermove={move(event)}
      on.pointerup={lift(event)}
      on.pointercancel={
        @pointers.cancel(event)
        if tools.is_painting_by(hand_of(event)) { tools.cancel_stroke() }
      }
      on.pointerleave={tools.point_away(hand_of(event))}
      on.contextmenu={event.prevent_default()}
      on.wheel.prevent={viewpoint.move(gestures.wheel(event, always_zooms: true))}
    ></canvas>
    <Labels/>
    if @is_using_keys and tools.pointer_pixel is some(pixel) { <Crosshair pixel={pixel}/> }
    <Toolbar is_using_keys={@is_using_keys}/>
    <div class="corner">
      <button
        class="ghost icon"
        aria-label="Show the whole town"
        data-tip="Show the whole town"
        on.click={viewpoint.aim_at(:whole_town)}
      >
        <Icon name={icons.maximize}/>
      </button>
      <HelpButton/>
    </div>
    if @has_gpu == false { <p class="banner">"This page needs WebGPU."</p> } else { <Outcome/> }
  </div>
}

view Outcome() {
  if game.morning.is_over() {
    <p class="banner" role="status">
      <strong>{verdict(game.morning.ended_at(), game.morning.bags_left())}</strong>
      <span>"The last truck was done at {clock_text(game.morning.ended_at())}."</span>
    </p>
  }
}
