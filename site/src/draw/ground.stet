// The sea, the river, the beaches and the grass.
import gpu
import graphics { RenderPass, Texture }
import shading { Camera2d, Rgb, Vec2, gray, noise, saturate, sin, smoothstep, srgb, vec2 }
import ../town/town { Town, distance_to_segment }
import ./look { Look }

const chart = Camera2d { top_left: vec2(-2200, -2200), size: vec2(4400, 4400) }
const chart_cells = 256

const deep_water = srgb(0x0f3552)
const shallows = srgb(0x1f7285)
const foam = srgb(0xbfe6e4)
const sand = srgb(0xb5a37d)
const dark_grass = srgb(0x29463f)
const light_grass = srgb(0x385a47)

// Makes a chart of how far each place is from the town's roads and the middles of its blocks.
pub fn chart_of(town: Town) -> Texture {
  roads = gpu.Buffer.of(town.streets_of_kind(:road).map(street => town.ends_of(street)))
  centers = gpu.Buffer.of(town.blocks.map(block => block.center))
  distances = graphics.create_writable_texture(chart_cells, chart_cells)
  distances.fill((column, row) => {
    place = chart.top_left + (vec2(F32(column), F32(row)) + 0.5) / chart_cells * chart.size
    var least: F32 = 400
    for (from, to) in roads.items() { least = min(least, distance_to_segment(place, from, to)) }
    for center in centers.items() { least = min(least, (place - center).length() - 50) }
    gray(least).opaque()
  })

  distances
}

pub fn draw(edit pass: RenderPass, distances: Texture, look: Look) {
  pass.fill(pixel => {
    place = pixel.position_2d()
    from_town = distances.sample((place - chart.top_left) / chart.size).r
    offshore = from_town - 32 - noise(place / 130) * 26
    land(place, offshore).mix(water(place, offshore, look), look.cover(-offshore)) * look.sunlight
  })
}

fn land(place: Vec2, offshore: F32) -> Rgb {
  tufts = noise(place / 9)
  grass = dark_grass.mix(light_grass, noise(place / 170) * 0.8 + tufts * 0.2)
  grass.mix(
    sand * (1 - smoothstep(-5, 0, offshore) * 0.3),
    smoothstep(-15, -12, offshore + tufts * 3),
  )
}

fn water(place: Vec2, offshore: F32, look: Look) -> Rgb {
  swell = noise(place / 90 + vec2(look.seconds * 0.04, 0))
  depth = saturate(offshore / 290)
  color = deep_water.mix(shallows, (1 - depth).powi(3)) * (0.94 + swell * 0.12)

  // Lines of surf roll in toward the beach, and the open sea glitters.
  surf = smoothstep(0.75, 1, sin(offshore / 4.5 + look.seconds * 1.1 + swell * 7))
    * smoothstep(55, 0, offshore)
  ripples = noise(place / vec2(38, 6) + look.seconds * 0.25)
    * noise(place / vec2(23, 13) - look.seconds * 0.2)
  color.mix(
    foam,
    surf * 0.16
      + smoothstep(3.5, 0, offshore) * 0.45
      + smoothstep(0.55, 0.85, ripples) * swell * 0.04,
  )
}
