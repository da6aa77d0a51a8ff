// The tools with which the user changes the town.
import shading { Vec2 }
import ./game
import ./hands { Act, Aimer, Hand }
import ./town/layout { District, Layout }
import ./town/ring { Ring }
import ./viewpoint

// The brush keeps its size on the screen, so zooming in makes it finer, down to one street.
const brush_pixels = 26

pub type Tool = alley | dump | brush(District)

// The change that a click would make, or the end of a stroke. An `opening` is an alley or a bridge,
// to open or to close.
pub type Proposal =
  | opening(street: Size)
  | dump(block: Size)
  | stroke(district: District, painted: Layout)

// The layout as a stroke has painted it so far, and where its ring has got to.
data Stroke { district: District, layout: Layout, ring: Ring }

fn Stroke.drag_to(edit self, next: Ring) {
  @layout.paint(game.town, @district, next, from: @ring)
  @ring = next
}

pub var tool = Tool.alley

var aimer = Aimer.nobody
pub live is_using_keys = @aimer.is_using_keys()

// The pointer is kept as a pixel, since the map may move under it.
pub var pointer_pixel: Vec2? = none
pub live pointer = @pointer_pixel.map(pixel => viewpoint.camera.place_under(pixel))
pub live ring = @pointer_pixel.map(pixel => ring_at(pixel))

// A stroke of the brush shows as it's made, but the tours are only planned again when it ends.
var stroke: Stroke? = none

// What was just opened or closed isn't offered again until the pointer has left it.
var just_toggled: Size? = none

pub live shown_layout = @stroke?.layout else game.layout
pub live proposal = proposal_of_tool()

// A stroke has always been painted as far as the ring that's drawn.
tested claim @stroke is none or @stroke?.ring == @ring

fn proposal_of_tool() -> Proposal? {
  if @stroke is some(stroke) { return :stroke(stroke.district, stroke.layout) }
  match try proposal_at(try @pointer) {
    :opening(street) if street == @just_toggled => none
    :opening(street) if not game.layout.can_toggle(game.town, street) => none
    :dump(block) if block == game.layout.dump => none
    click => click
  }
}

// What a click on a place asks for, even if that would change nothing.
fn proposal_at(place: Vec2) -> Proposal? {
  match @tool {
    :alley => :opening(try game.town.opening_at(place))
    :dump => :dump(try game.town.block_at(place))
    :brush(_) => none
  }
}

pub fn layout_after(proposed: Proposal) -> Layout {
  var layout = copy game.layout
  match proposed {
    :opening(street) => layout.toggle(game.town, street)
    :dump(block) => layout.move_dump(game.town, block)
    :stroke(_, painted) => return painted
  }

  layout
}

fn ring_at(pixel: Vec2) -> Ring {
  camera = viewpoint.camera
  Ring(camera.place_under(pixel), max(brush_pixels * camera.meters_per_pixel(), 25))
}

pub fn choose(chosen: Tool) {
  end_stroke()
  @tool = chosen
}

pub fn is_painting() -> Bool { @stroke is not none }

pub fn may(hand: Hand, act: Act) -> Bool { @aimer.allows(hand, act, is_painting()) }

fn note_use_of(hand: Hand) { @aimer = @aimer.after_use_of(hand, is_painting()) }

pub fn point_at(hand: Hand, pixel: Vec2) {
  note_use_of(hand)
  if not may(hand, :aim) { return }
  @pointer_pixel = pixel
  place = viewpoint.camera.place_under(pixel)
  if game.town.opening_at(place) != @just_toggled { @just_toggled = none }
  drag_brush()
}

// Points at a pixel, and paints nothing on the way there.
pub fn jump_to(hand: Hand, pixel: Vec2) {
  if may(hand, :aim) and edit @stroke is some(stroke) { stroke.ring = ring_at(pixel) }
  point_at(hand, pixel)
}

pub fn point_away(hand: Hand) {
  if may(hand, :aim) { (@pointer_pixel, @just_toggled) = (none, none) }
}

pub fn put_keys_away() {
  if not @is_using_keys { return }
  point_away(:keys)
  @aimer = :nobody
}

// The map may move under a pointer that's at rest.
task follow_map {
  restart on viewpoint.camera

  drag_brush()
}

fn drag_brush() {
  if @ring is some(ring) and edit @stroke is some(stroke) { stroke.drag_to(ring) }
}

pub fn tap(pixel: Vec2) {
  place = viewpoint.camera.place_under(pixel)
  if @tool == :alley { @just_toggled = game.town.opening_at(place) }
  if proposal_at(place) is some(click) { game.change_layout(layout_after(click)) }
}

// Begins a stroke, if a color is chosen. It points with any tool, since a finger that rests where
// it lands never moves, and should get a preview too.
pub fn press(hand: Hand, pixel: Vec2) {
  point_at(hand, pixel)
  if @tool is :brush(district) and may(hand, :press) {
    @stroke = Stroke { district, layout: game.layout, ring: ring_at(pixel) }
    drag_brush()
  }
}

// A hand that's pressed to move the map drops any stroke, whoever holds it.
pub fn interrupt(hand: Hand) {
  cancel_stroke()
  note_use_of(hand)
}

pub fn end_stroke() {
  if @stroke.take() is some(stroke) { game.change_layout(stroke.layout) }
}

pub fn cancel_stroke() { @stroke = none }

// A stroke paints on a copy of the layout, which would replace whatever changed meanwhile. So these
// end it first.
pub fn undo() {
  end_stroke()
  game.undo_change()
}

pub fn redo() {
  end_stroke()
  game.redo_change()
}

pub fn go_to_next_town() {
  end_stroke()
  game.go_to_next_town()
}

pub fn toggle_big_truck(district: District) {
  end_stroke()
  var layout = copy game.layout
  layout.toggle_big_truck(district)
  game.change_layout(layout)
}
