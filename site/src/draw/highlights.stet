// What's drawn over the town to show what a tool would do, or has just done.
import math { tau }
import shading { Rgb, direction, srgb, white }
import ../routes/change { Change }
import ../town/layout { District, Layout }
import ../town/ring { Ring }
import ../town/town { Town }
import ./lines { Line }
import ./streets { color_of }

const backing = srgb(0x05070c)
const spared_green = srgb(0x4dffb8)
const added_red = srgb(0xff3333)
const to_sidewalk: F32 = 11

// `strength` fades them from 1.0 to 0.0.
pub fn of_change(town: Town, change: Change, strength: F32) -> List<Line> {
  backings = along(town, change.spared + change.added + change.opened, 26, backing, strength * 0.93)
  backings
    + along(town, change.spared, 10, spared_green, strength)
    + along(town, change.added, 10, added_red, strength)
    + along(town, change.opened, 10, white, strength)
}

pub fn of_streets(town: Town, streets: [Size]) -> List<Line> {
  along(town, streets, 12, backing, 1)
    + along(town, streets, 5, white, 1).map(line => line.dashed(26))
}

fn along(town: Town, streets: [Size], radius: F32, color: Rgb, alpha: F32) -> List<Line> {
  streets.map(street => Line.along(town, town.leg_along(street), radius, color.with_alpha(alpha)))
}

// A tag on either side of each street, in its district's color. They're on the sidewalks, which
// leaves the roadway to the paint, the repeats and the dots.
pub fn of_districts(town: Town, layout: Layout) -> List<Line> {
  // Only an alley and the roads around it can be near enough to crowd each other's tags.
  var nearby = town.streets.map(_ => List<Size>())
  for block in town.blocks {
    alley = block.alleys.first_where(street => layout.is_open[street]) else continue
    nearby[alley] = block.roads
    for road in block.roads { nearby[road].push(alley) }
  }

  layout.open_streets(town).flat_map(leg => {
    color = color_of(layout.district_of[leg.street])
    [-to_sidewalk, to_sidewalk].filter_map(
      aside => tag_beside(town, leg.street, aside, nearby[leg.street], color)
    )
  })
}

// A tag goes halfway along its street, unless that would put it nearer to another. Then it moves
// toward one end, stopping short of the dot. One side of a street may have no room at all.
fn tag_beside(town: Town, street: Size, aside: F32, others: [Size], color: Rgb) -> Line? {
  (start, end) = town.ends_of(street)
  (heading, length) = ((end - start).normalize_or_zero(), (end - start).length())
  for meters in [length / 2, 25, length - 25, 15, length - 15] {
    center = start + heading * meters + heading.perpendicular() * aside
    (from, to) = (center - heading * 7, center + heading * 7)
    if others.all(
      other => min(town.distance_to(other, from), town.distance_to(other, to)) > to_sidewalk
    ) {
      return Line { from, to, radius: 3, color: color.opaque() }
    }
  }

  none
}

pub fn of_brush(ring: Ring, district: District) -> List<Line> {
  Ring { center, radius } = ring
  rim = List.filled_by(37, k => center + direction(F32(k) * tau / 36) * radius)
  outline = List.filled_by(36, k => Line {
    from: rim[k],
    to: rim[k + 1],
    radius: radius / 26,
    color: white.opaque(),
  })

  outline + [Line.disc(center, radius, color_of(district).with_alpha(0.25))]
}
