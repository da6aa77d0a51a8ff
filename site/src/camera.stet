// Which part of the town the window shows.
import shading { Camera2d, Vec2, vec2 }
import ./town/town { Town }

const sea_margin: F32 = 150

// `window` is in CSS pixels. At a zoom of 1.0, all of the town's `extent` just fits in it.
pub type Camera { pub window: Vec2 = vec2(800, 600), center: Vec2, zoom: F32 = 1, extent: Camera2d }

pub fn Camera.new(town: Town) -> Camera {
  var least = Vec2.zero(), most = Vec2.zero()
  for junction in town.junctions { (least, most) = (least.min(junction), most.max(junction)) }
  extent = Camera2d { top_left: least - sea_margin, size: most - least + 2 * sea_margin }
  Camera { center: least.mix(most, 0.5), extent }
}

pub fn Camera.meters_per_pixel(self) -> F32 { (@extent.size / @window).max_abs_component() / @zoom }

pub fn Camera.place_under(self, pixel: Vec2) -> Vec2 {
  @center + (pixel - @window / 2) * @meters_per_pixel()
}

pub fn Camera.pixel_over(self, place: Vec2) -> Vec2 {
  (place - @center) / @meters_per_pixel() + @window / 2
}

pub fn Camera.shown(self) -> Camera2d {
  Camera2d { top_left: @place_under(Vec2.zero()), size: @window * @meters_per_pixel() }
}
