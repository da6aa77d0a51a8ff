// The streets, and the yard of the dump.
import shading { Rgb, Vec2, srgb }
import ../town/layout { District, Layout }
import ../town/town { Kind, Town }
import ./lines { Line }

const sidewalk = srgb(0x424b58)
pub const asphalt = srgb(0x161a24)
const dirt = srgb(0x5b4632)
const fence = srgb(0xf6efdc)
const bridge_stone = srgb(0x8c8373)
const district_colors: List<Rgb> = District.all.map(district => srgb(district.color))

pub fn color_of(district: District) -> Rgb { district_colors[Int(district)] }

// From the middle of a street to its curb, and to the far edge of its sidewalk.
table radii(kind: Kind) -> (F32, F32) {
  :road   => (7.5, 13.5)
  :alley  => (5.5, 8)
  :bridge => (7.5, 11)
}

// The asphalt has a hint of its district's color, and a closed bridge leaves its piers standing.
pub fn paving(town: Town, layout: Layout) -> List<Line> {
  var edges = List<Line>(), surfaces = List<Line>()
  for number, street in town.streets {
    (leg, (to_curb, to_edge)) = (town.leg_along(number), radii(street.kind))
    if layout.is_open[number] {
      edge = if street.kind == :bridge { bridge_stone } else { sidewalk }
      surface = asphalt.mix(color_of(layout.district_of[number]), 0.02)
      edges.push(Line.along(town, leg, to_edge, edge.opaque()))
      surfaces.push(Line.along(town, leg, to_curb, surface.opaque()))
    } else if street.kind == :bridge {
      edges.insert(0, Line.along(town, leg, 4, bridge_stone.with_alpha(0.6)).dashed(24))
    }
  }

  edges + dump_yard(town, layout) + surfaces
}

// The dump's block is bare earth inside a fence, with a track to its gate.
fn dump_yard(town: Town, layout: Layout) -> List<Line> {
  (block, gate) = (town.blocks[layout.dump], town.junctions[layout.dump_gate(town)])
  inside = yard_corners(town, layout.dump)
  fences = List.filled_by(4, k => Line {
    from: inside[k],
    to: inside[(k + 1) % 4],
    radius: 11,
    color: fence.opaque(),
  })

  furrows = List.filled_by(13, k => {
    (from, to) = (inside[0].mix(inside[3], F32(k) / 12), inside[1].mix(inside[2], F32(k) / 12))
    Line { from, to, radius: 9, color: dirt.opaque() }
  })

  fences + furrows + [Line { from: block.center, to: gate, radius: 7.5, color: dirt.opaque() }]
}

pub fn yard_corners(town: Town, dump: Size) -> List<Vec2> {
  block = town.blocks[dump]
  town.sides_of(block)
    .map(((corner, _)) => corner + (block.center - corner).normalize_or_zero() * 33)
}
