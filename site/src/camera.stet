// Which part of the town the window shows.
import shading { Camera2d, Vec2, clamp, exp, mix, vec2 }
import ./town/town { Town }

const sea_margin: F32 = 130
const toolbar_margin: F32 = 170
const close_zoom: F32 = 4.5
const most_zoom: F32 = 16

// `window` is in CSS pixels. At a zoom of 1.0, all of the town's `extent` just fits in it.
pub type Camera { pub window: Vec2 = vec2(800, 600), center: Vec2, zoom: F32 = 1, extent: Camera2d }

pub fn Camera.new(town: Town) -> Camera {
  var least = Vec2.zero(), most = Vec2.zero()
  for junction in town.junctions { (least, most) = (least.min(junction), most.max(junction)) }
  least.y -= toolbar_margin
  extent = Camera2d { top_left: least - sea_margin, size: most - least + 2 * sea_margin }
  Camera { center: least.mix(most, 0.5), extent }
}

pub fn Camera.meters_per_pixel(self) -> F32 { (@extent.size / @window).max_abs_component() / @zoom }

pub fn Camera.place_under(self, pixel: Vec2) -> Vec2 {
  @center + (pixel - @window / 2) * @meters_per_pixel()
}

pub fn Camera.pixel_over(self, place: Vec2) -> Vec2 {
  (place - @center) / @meters_per_pixel() + @window / 2
}

pub fn Camera.shown(self) -> Camera2d {
  Camera2d { top_left: @place_under(Vec2.zero()), size: @window * @meters_per_pixel() }
}

// Moves the picture by `shift`, and grows it by `scale` around a pixel. The middle of the window
// stays over the town, so that it can't be lost.
pub fn Camera.move(edit self, shift: Vec2, scale: F32, around: Vec2) {
  held = @place_under(around - shift)
  @zoom = clamp(@zoom * scale, 1, most_zoom)
  @center += held - @place_under(around)
  @center = @center.max(@extent.top_left).min(@extent.top_left + @extent.size)
}

// Goes part of the way to a close look at a place, or to the whole town if there's none.
pub fn Camera.glide(edit self, place: Vec2?, seconds: F32) {
  (center, zoom) = match place {
    some(near) => (near, close_zoom)
    none => (@extent.top_left + @extent.size / 2, F32(1))
  }

  share = 1 - exp(-seconds * 3.5)
  (@center, @zoom) = (@center.mix(center, share), 1 / mix(1 / @zoom, 1 / zoom, share))
}
