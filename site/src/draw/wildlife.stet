// Gulls over the dump and boats around the island. The time alone says where each one is, and each
// is made of a few lines.
import shading { Rgba, Vec2, black, clamp, direction, mix, random, sin, srgb, vec2, white }
import ../town/town { Town }
import ./lines { Line }
import ./look { Look }

const bags_per_gull = 5_000
const boat_count = 9
const cabin = srgb(0xb5533c)

// The larger the heap, the more gulls come.
pub fn gulls(dump: Vec2, bags_at_dump: Int, look: Look) -> List<Line> {
  var shadows = List<Line>(), wings = List<Line>()
  for gull in 0..2 + bags_at_dump / bags_per_gull {
    radius = mix(70, 160, random(gull))
    angle = F32(gull) * 2.4 + look.seconds * 30 / radius
    at = dump + direction(angle) * radius + direction(F32(gull) + look.seconds * 0.13) * 25
    flap = sin(look.seconds * 7 + F32(gull) * 5)
    ahead = direction(angle).perpendicular() * clamp(look.point * 0.55, 1, 1.5)
    wings += wings_at(at, ahead, flap, white.opaque())
    shadows += wings_at(at + look.shadow * 14, ahead, flap, black.with_alpha(0.3))
  }

  shadows + wings
}

// `ahead` points the way that the gull flies, and its length is the gull's scale.
fn wings_at(at: Vec2, ahead: Vec2, flap: F32, color: Rgba) -> List<Line> {
  radius = ahead.length() * 0.85
  [F32(-1), 1].flat_map(side => {
    elbow = at + vec2(1.8, side * 3).rotate(ahead)
    tip = at + vec2(flap - 0.5, side * (6.2 + flap)).rotate(ahead)
    [Line { from: at, to: elbow, radius, color }, Line { from: elbow, to: tip, radius, color }]
  })
}

// They sail around the smallest oval of its shape that keeps clear of the coast.
pub fn boats(town: Town, look: Look) -> List<Line> {
  oval = vec2(1.35, 1)
  var coast: F32 = 0, lines = List<Line>()
  for junction in town.junctions { coast = max(coast, (junction / oval).length()) }
  for boat in 0..boat_count {
    speed = mix(0.006, 0.011, random(boat)) * if boat % 2 == 0 { 1 } else { -1 }
    outward = direction(F32(boat) * 2.4 + look.seconds * speed)
    heading = (outward.perpendicular() * oval * speed).normalize_or_zero()
    lines += boat_at(outward * oval * (coast + 80 + F32(boat) * 14), heading, look)
  }

  lines
}

fn boat_at(at: Vec2, heading: Vec2, look: Look) -> List<Line> {
  hull = (look.sunlight * 0.75).opaque()
  wake = [vec2(-70, 15), vec2(-70, -15), vec2(-35, 9), vec2(-35, -9)].map(end => Line {
    from: at + heading * 10,
    to: at + end.rotate(heading),
    radius: 1.4,
    color: white.with_alpha(0.05),
  })

  wake + [
    Line { from: at - heading * 8, to: at + heading * 5, radius: 5, color: hull },
    Line { from: at, to: at + heading * 11, radius: 3, color: hull },
    Line {
      from: at - heading * 5,
      to: at + heading * 2,
      radius: 3,
      color: (cabin * look.sunlight).opaque(),
    },
  ]
}
