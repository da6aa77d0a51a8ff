// Lines with round ends, from which the streets and everything painted on them are made.
import gpu
import graphics { RenderPass }
import shading { Quad, Rgba, Vec2, abs, fract, vec2 }
import ../routes/legs { Leg }
import ../town/town { Town, distance_to_segment }
import ./look { Look }

// A line is cut into `dashes`, unless that's 0.
pub data Line { from: Vec2, to: Vec2, radius: F32, color: Rgba, dashes: F32 = 0 }

pub fn Line.along(town: Town, leg: Leg, radius: F32, color: Rgba) -> Line {
  Line { from: town.junctions[leg.from], to: town.junctions[leg.to], radius, color }
}

pub fn Line.disc(center: Vec2, radius: F32, color: Rgba) -> Line {
  Line { from: center, to: center, radius, color }
}

// Cuts a line into a whole number of dashes, which are about `spacing` apart.
pub fn Line.dashed(self, spacing: F32) -> Line {
  Line { ..self, dashes: max(((@to - @from).length() / spacing).round(), 1) }
}

pub fn Line.shortened(self, fraction: F32) -> Line { Line { ..self, to: @from.mix(@to, fraction) } }

fn Line.distance_from(self, place: Vec2) -> F32 {
  across = distance_to_segment(place, @from, @to)
  if @dashes == 0 { return across }
  span = @to - @from
  in_dash = fract((place - @from).dot(span) / span.length_squared() * @dashes)
  vec2(max(abs(in_dash - 0.5) - 0.18, 0) * span.length() / @dashes, across).length()
}

pub fn draw(edit pass: RenderPass, lines: gpu.Buffer<Line>, look: Look) {
  pass.draw_quads(
    lines,
    :alpha,
    line => Quad.stroke(line.from, line.to, line.radius + look.pixel),
    (pixel, line) => {
      cover = look.cover(line.distance_from(pixel.position_2d()) - line.radius)
      line.color.rgb().with_alpha(line.color.a * cover)
    },
  )
}
