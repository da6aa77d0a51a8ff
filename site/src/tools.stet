// The tools with which the user changes the town.
import shading { Vec2 }
import ./game
import ./town/layout { District, Layout }
import ./town/ring { Ring }
import ./viewpoint

// The brush keeps its size on the screen, so zooming in makes it finer, down to one street.
const brush_pixels = 26

pub type Tool = alley | dump | brush(District)

// The change that a click would make, or the end of a stroke. An `opening` is an alley or a bridge,
// to open or to close.
pub type Proposal =
  | opening(street: Size)
  | dump(block: Size)
  | stroke(district: District, painted: Layout)

// What aims a tool: the keys, or one mouse, pen or finger.
pub type Hand = keys | pointer(id: Int)

// The layout as a stroke has painted it so far, and where its ring has got to.
data Stroke { hand: Hand, district: District, layout: Layout, ring: Ring }

fn Stroke.drag_to(edit self, next: Ring) {
  @layout.paint(game.town, @district, next, from: @ring)
  @ring = next
}

pub var tool = Tool.alley

// The pointer is kept as a pixel, since the map may move under it.
pub var pointer_pixel: Vec2? = none
pub live pointer = @pointer_pixel.map(pixel => viewpoint.camera.place_under(pixel))
pub live ring = @pointer_pixel.map(pixel => ring_at(pixel))

// A stroke of the brush shows as it's made, but the tours are only planned again when it ends.
var stroke: Stroke? = none

// What was just opened or closed isn't offered again until the pointer has left it.
var just_toggled: Size? = none

pub live shown_layout = @stroke?.layout else game.layout
pub live hovered_opening = opening_under_pointer()
pub live proposal = proposal_of_tool()

// A stroke has always been painted as far as the ring that's drawn.
tested claim @stroke is none or @stroke?.ring == @ring

fn proposal_of_tool() -> Proposal? {
  match @tool {
    :alley => :opening(try @hovered_opening)
    :dump => {
      block = try game.town.block_at(try @pointer)
      if block == game.layout.dump { none } else { :dump(block) }
    }
    :brush(district) => :stroke(district, (try @stroke).layout)
  }
}

pub fn layout_after(proposed: Proposal) -> Layout {
  var layout = copy game.layout
  match proposed {
    :opening(street) => layout.toggle(game.town, street)
    :dump(block) => layout.move_dump(game.town, block)
    :stroke(_, painted) => return painted
  }

  layout
}

fn opening_under_pointer() -> Size? {
  if @tool != :alley { return none }
  street = try game.town.opening_at(try @pointer)
  if street != @just_toggled and game.layout.can_toggle(game.town, street) { street } else { none }
}

fn ring_at(pixel: Vec2) -> Ring {
  camera = viewpoint.camera
  Ring(camera.place_under(pixel), max(brush_pixels * camera.meters_per_pixel(), 25))
}

pub fn choose(chosen: Tool) {
  end_stroke()
  @tool = chosen
}

pub fn is_painting() -> Bool { @stroke is not none }

pub fn is_painting_by(hand: Hand) -> Bool { @stroke?.hand == hand }

// While one hand holds a stroke, no other can aim.
fn may_aim(hand: Hand) -> Bool { not is_painting() or is_painting_by(hand) }

pub fn point_at(hand: Hand, pixel: Vec2) {
  if not may_aim(hand) { return }
  @pointer_pixel = pixel
  place = viewpoint.camera.place_under(pixel)
  if game.town.opening_at(place) != @just_toggled { @just_toggled = none }
  drag_brush()
}

// The map may move under a pointer that's at rest.
task follow_map {
  restart on viewpoint.camera

  drag_brush()
}

fn drag_brush() {
  if @ring is some(ring) and edit @stroke is some(stroke) { stroke.drag_to(ring) }
}

pub fn point_away(hand: Hand) {
  if may_aim(hand) { (@pointer_pixel, @just_toggled) = (none, none) }
}

// Points at a pixel, and paints nothing on the way there.
pub fn jump_to(hand: Hand, pixel: Vec2) {
  if edit @stroke is some(stroke) and stroke.hand == hand { stroke.ring = ring_at(pixel) }
  point_at(hand, pixel)
}

pub fn begin_stroke(hand: Hand, pixel: Vec2) {
  :brush(district) = @tool else return
  if not may_aim(hand) { return }
  @stroke = Stroke { hand, district, layout: game.layout, ring: ring_at(pixel) }
  point_at(hand, pixel)
}

pub fn end_stroke() {
  if @stroke.take() is some(stroke) { game.change_layout(stroke.layout) }
}

pub fn cancel_stroke() { @stroke = none }

// A stroke paints on a copy of the layout, which would replace whatever changed meanwhile. So these
// end it first.
pub fn undo() {
  end_stroke()
  game.undo_change()
}

pub fn redo() {
  end_stroke()
  game.redo_change()
}

pub fn go_to_next_town() {
  end_stroke()
  game.go_to_next_town()
}

pub fn toggle_big_truck(district: District) {
  end_stroke()
  var layout = copy game.layout
  layout.toggle_big_truck(district)
  game.change_layout(layout)
}

pub fn tap(pixel: Vec2) {
  place = viewpoint.camera.place_under(pixel)
  proposed: Proposal = match @tool {
    :alley => {
      @just_toggled = game.town.opening_at(place)
      :opening(@just_toggled else return)
    }
    :dump => :dump(game.town.block_at(place) else return)
    :brush(_) => return
  }

  game.change_layout(layout_after(proposed))
}
