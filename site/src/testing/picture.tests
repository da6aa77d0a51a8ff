// Looks at the map's picture, by places in the town.
import shading { Vec2 }
import test_tabs { BrowserTab, TestColor, css, wait }
import ./page { pixel_over }

pub fn draw_frame(tab: BrowserTab) {
  tab.set_gpu_drawing(true)
  wait(200ms)
  tab.set_gpu_drawing(false)
}

pub fn color_at(tab: BrowserTab, place: Vec2) -> TestColor {
  (x, y) = pixel_over(tab, place)
  tab.color_at(css("canvas"), x, y)
}

pub fn is_water(color: TestColor) -> Bool { color.b > color.g and Int(color.g) > Int(color.r) + 20 }

pub fn is_asphalt(color: TestColor) -> Bool { max(color.r, max(color.g, color.b)) < 66 }

pub fn is_pale(color: TestColor) -> Bool { min(color.r, min(color.g, color.b)) > 150 }

// Whether a color is the one that CSS writes as 0xrrggbb, give or take some smoothing.
pub fn is_close(color: TestColor, hex: u32) -> Bool {
  [(color.r, 16), (color.g, 8), (color.b, 0)].all(
    ((level, shift)) => (Int(level) - ((Int(hex) >> shift) & 255)).abs() <= 12
  )
}

// How many of 15 places on a line have a color that passes the test.
pub fn count_along(tab: BrowserTab, from: Vec2, to: Vec2, passes: fn(TestColor) -> Bool) -> Int {
  (start, end) = (pixel_over(tab, from), pixel_over(tab, to))
  List
    .filled_by(15, k => F64(k) / 14.0)
    .count(
      t => passes(
        tab.color_at(
          css("canvas"),
          start.0 + (end.0 - start.0) * t,
          start.1 + (end.1 - start.1) * t,
        )
      )
    )
}
