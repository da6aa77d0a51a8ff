// Passes on what the pointers and the keys do over the map, to the tools and the camera.
import shading { Vec2, vec2 }
import extra/gestures
import ./hands { Hand }
import ./tools
import ./viewpoint

var pointers = gestures.Pointers.new()

fn pixel_of(event: PointerEvent) -> Vec2 { vec2(F32(event.x), F32(event.y)) }

fn hand_of(event: PointerEvent) -> Hand { :pointer(event.id) }

// A drag moves the map, unless it's painting. A second finger or the right button always moves it.
pub fn press(event: PointerEvent) {
  @pointers.press(event)
  if @pointers.count() == 1 and event.button == 0 {
    tools.press(hand_of(event), pixel_of(event))
  } else {
    tools.interrupt(hand_of(event))
  }
}

pub fn move(event: PointerEvent) {
  if @pointers.move(event) is some(motion) and tools.may(hand_of(event), :drag_map) {
    viewpoint.move(motion)
  }

  tools.point_at(hand_of(event), pixel_of(event))
}

pub fn lift(event: PointerEvent) {
  if @pointers.lift(event) and event.button == 0 { tools.tap(pixel_of(event)) }
  if tools.may(hand_of(event), :let_go) { tools.end_stroke() }
}

pub fn cancel(event: PointerEvent) {
  @pointers.cancel(event)
  if tools.may(hand_of(event), :let_go) { tools.cancel_stroke() }
}

pub fn leave(event: PointerEvent) { tools.point_away(hand_of(event)) }

pub fn turn_wheel(event: PointerEvent) { viewpoint.move(gestures.wheel(event, always_zooms: true)) }

// The pointer is forgotten too, or the rest of its drag would move the map.
pub fn drop_stroke() {
  if tools.is_painting() { @pointers = gestures.Pointers.new() }
  tools.cancel_stroke()
}

// Keys aim at the middle of the map, unless a mouse is already pointing somewhere on it.
fn pixel_of_keys() -> Vec2 { tools.pointer_pixel else (viewpoint.camera.window / 2) }

// These work as the mouse's button does, so the arrows paint while one is held.
fn is_click(event: KeyEvent) -> Bool { event.key is "Enter" | " " }

pub fn press_key(event: KeyEvent) {
  (size, pixel) = (viewpoint.camera.window.to_f64(), pixel_of_keys())
  if gestures.key(event, size.x, size.y) is some(motion) {
    viewpoint.move(motion)
    tools.point_at(:keys, pixel)
  } else if is_click(event) and not event.repeat and tools.may(:keys, :press) {
    tools.press(:keys, pixel)
    tools.tap(pixel)
  }
}

pub fn lift_key(event: KeyEvent) {
  if event.key == "Tab" { tools.point_at(:keys, pixel_of_keys()) }
  if is_click(event) and tools.may(:keys, :let_go) { tools.end_stroke() }
}

// A key that's let go elsewhere is never reported, so this ends its stroke.
pub fn lose_focus() {
  tools.end_stroke()
  tools.put_keys_away()
}

// The crosshair moves in the same step as the window, so a stroke never sees one without the other.
pub fn fit_window(window: Vec2) {
  if window == viewpoint.camera.window { return }
  viewpoint.resize(window)
  if tools.is_using_keys { tools.jump_to(:keys, window / 2) }
}
