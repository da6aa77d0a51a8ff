// The sea, the river, the beaches and the grass.
import gpu
import graphics { RenderPass, Sampler, Texture }
import shading {
  Camera2d, Quad, Rgb, Vec2, gray, noise, saturate, sin, smoothstep, srgb, transparent, vec2,
}
import ../town/town { Town }
import ./look { Look, distance_to_segment }

const chart = Camera2d { top_left: vec2(-2200, -2200), size: vec2(4400, 4400) }
const farthest: F32 = 360

const deep_water = srgb(0x0f3552)
const shallows = srgb(0x1f7285)
const foam = srgb(0xbfe6e4)
const sand = srgb(0xb5a37d)
const dark_grass = srgb(0x29463f)
const light_grass = srgb(0x385a47)

// Makes a chart of how near each place is to the town, measured to the sides of its blocks and to
// spokes that fill them in.
pub fn chart_of(town: Town) -> Texture {
  var on_land = List<(Vec2, Vec2)>()
  for block in town.blocks {
    for (from, to) in town.sides_of(block) {
      on_land += [(from, to), (block.center, from), (block.center, from.mix(to, 0.5))]
    }
  }

  sampler = Sampler { repeats: false, mipmaps: false }
  graphics.create_texture_by_drawing(512, 512, transparent, (edit pass) => {
    pass.camera = chart
    pass.draw_quads(
      gpu.Buffer.of(on_land),
      :max,
      ends => Quad.stroke(ends.0, ends.1, farthest),
      (pixel, ends) => gray(
        saturate(1 - distance_to_segment(pixel.position_2d(), ends.0, ends.1) / farthest)
      ).opaque(),
    )
  }, format: :r16_float, sampler: sampler)
}

pub fn draw(edit pass: RenderPass, nearness: Texture, look: Look) {
  pass.fill(pixel => {
    place = pixel.position_2d()
    from_town = (1 - nearness.sample((place - chart.top_left) / chart.size).r) * farthest
    offshore = from_town - 32 - noise(place / 130) * 26
    land(place, offshore).mix(water(place, offshore, look), look.cover(-offshore)) * look.sunlight
  })
}

fn land(place: Vec2, offshore: F32) -> Rgb {
  tufts = noise(place / 9)
  grass = dark_grass.mix(light_grass, noise(place / 170) * 0.8 + tufts * 0.2)
  grass.mix(
    sand * (1 - smoothstep(-5, 0, offshore) * 0.3),
    smoothstep(-15, -12, offshore + tufts * 3),
  )
}

fn water(place: Vec2, offshore: F32, look: Look) -> Rgb {
  swell = noise(place / 90 + vec2(look.seconds * 0.04, 0))
  depth = saturate(offshore / 290)
  color = deep_water.mix(shallows, (1 - depth).powi(3)) * (0.94 + swell * 0.12)

  // Lines of surf roll in toward the beach, and the open sea glitters.
  surf = smoothstep(0.75, 1, sin(offshore / 4.5 + look.seconds * 1.1 + swell * 7))
    * smoothstep(55, 0, offshore)
  ripples = noise(place / vec2(38, 6) + look.seconds * 0.25)
    * noise(place / vec2(23, 13) - look.seconds * 0.2)
  color.mix(
    foam,
    surf * 0.16
      + smoothstep(3.5, 0, offshore) * 0.45
      + smoothstep(0.55, 0.85, ripples) * swell * 0.04,
  )
}
