// What's drawn over the town to show what a tool would do, or has just done.
import math { tau }
import shading { Rgb, Vec2, direction, srgb, white }
import ../routes/change { Change }
import ../town/layout { District, Layout }
import ../town/town { Town }
import ./lines { Line }
import ./streets { color_of }

const backing = srgb(0x05070c)
const spared_green = srgb(0x4dffb8)
const added_red = srgb(0xff3333)

// `strength` fades them from 1.0 to 0.0.
pub fn of_change(town: Town, change: Change, strength: F32) -> List<Line> {
  backings = along(town, change.spared + change.added + change.opened, 26, backing, strength * 0.93)
  backings
    + along(town, change.spared, 10, spared_green, strength)
    + along(town, change.added, 10, added_red, strength)
    + along(town, change.opened, 10, white, strength)
}

pub fn of_streets(town: Town, streets: [Size]) -> List<Line> {
  along(town, streets, 12, backing, 1)
    + along(town, streets, 5, white, 1).map(line => line.dashed(26))
}

fn along(town: Town, streets: [Size], radius: F32, color: Rgb, alpha: F32) -> List<Line> {
  streets.map(street => Line.along(town, town.leg_along(street), radius, color.with_alpha(alpha)))
}

// A thread down each street in its district's color, which shows even over this morning's paint.
pub fn of_districts(town: Town, layout: Layout) -> List<Line> {
  layout.open_streets(town)
    .map(leg => Line.along(town, leg, 2.5, color_of(layout.district_of[leg.street]).opaque()))
}

pub fn of_brush(center: Vec2, radius: F32, district: District) -> List<Line> {
  rim = List.filled_by(37, k => center + direction(F32(k) * tau / 36) * radius)
  ring = List.filled_by(36, k => Line {
    from: rim[k],
    to: rim[k + 1],
    radius: radius / 26,
    color: white.opaque(),
  })

  ring + [Line.disc(center, radius, color_of(district).with_alpha(0.25))]
}
