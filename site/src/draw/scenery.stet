// Draws the props and their shadows. Each roof has the color of its street's district.
import gpu
import graphics { RenderPass }
import shading {
  Quad, Rgb, Rgba, Vec2, abs, mix, noise, rgb, saturate, sign, smoothstep, srgb, vec2,
}
import ../town/layout { Layout }
import ../town/props { Prop, props_on }
import ../town/town { Town }
import ./look { Look, distance_to_box, seen_along }
import ./streets { color_of }

const slate = srgb(0x4d5566)
const dark_leaves = srgb(0x2f6650)
const light_leaves = srgb(0x5c8a52)
const pond_water = srgb(0x237086)
const lamplight = srgb(0xffc070)

// A prop, with its block and the road that's nearest to it.
pub data Lot { prop: Prop, block: Size, road: Size }

pub data Shape { prop: Prop, color: Rgb }

pub fn lots_of(town: Town) -> List<Lot> {
  var lots = List<Lot>()
  for number, block in town.blocks {
    for prop in props_on(town, number) {
      road = town.street_nearest(prop.center, block.roads)
      lots.push(Lot { prop, block: number, road })
    }
  }

  lots
}

// The props that the dump and the open alleys have left standing.
pub fn shapes_of(lots: [Lot], town: Town, layout: Layout) -> List<Shape> {
  lots.filter(lot => not lot.is_cleared(town, layout)).map(lot => {
    color = match lot.prop.kind {
      :pond => pond_water
      :tree => dark_leaves.mix(light_leaves, lot.prop.shade)
      :house | :office =>
        slate.mix(color_of(layout.district_of[lot.road]), 0.2) * mix(0.45, 0.8, lot.prop.shade)
    }

    Shape { prop: lot.prop, color }
  })
}

fn Lot.is_cleared(self, town: Town, layout: Layout) -> Bool {
  @block == layout.dump or town.blocks[@block].alleys.any(alley => {
    (from, to) = town.ends_of(alley)
    across = (to - from).normalize_or_zero().perpendicular()
    layout.is_open[alley] and abs((@prop.center - from).dot(across)) < @prop.reach(across) + 7
  })
}

pub fn draw(edit pass: RenderPass, shapes: gpu.Buffer<Shape>, look: Look) {
  pass.draw_quads(
    shapes,
    :premultiplied,
    shape => {
      tip = shape.prop.center + look.shadow * (shape.prop.height + 0.1)
      Quad.stroke(shape.prop.center, tip, shape.prop.half_size.length() + 7)
    },
    (pixel, shape) => shape.on_the_ground(pixel.position_2d(), look),
  )
  pass.draw_quads(
    shapes,
    :alpha,
    shape => Quad.square(shape.prop.center, shape.prop.half_size.length() + look.pixel),
    (pixel, shape) => {
      place = pixel.position_2d()
      (shape.color * look.sunlight * shape.brightness_at(place, look)).with_alpha(
        look.cover(shape.distance_from(place))
      )
    },
  )
}

fn Shape.distance_from(self, place: Vec2) -> F32 {
  spot = seen_along(place - @prop.center, @prop.heading)
  if @prop.kind is :house | :office { return distance_to_box(spot, @prop.half_size, 0.6) }
  spot.length()
    - @prop.half_size.x * (0.8 + noise(spot / @prop.half_size * 1.8 + @prop.shade * 90) * 0.35)
}

// Its shadow, and the light from its door until the sun is up.
fn Shape.on_the_ground(self, place: Vec2, look: Look) -> Rgba {
  cast = look.shadow * (@prop.height + 0.1)
  along = saturate((place - @prop.center).dot(cast) / cast.length_squared())
  shadow = smoothstep(1 + look.pixel, -1, @distance_from(place - cast * along))
    * mix(0.55, 0.3, look.gloom)
  door = @prop.center - @prop.heading.perpendicular() * @prop.half_size.y
  is_lit = @prop.kind is :house | :office and @prop.shade < look.gloom * 0.4
  glow = if is_lit { smoothstep(10, 0, (place - door).length()).powi(2) * 0.6 } else { 0 }
  (lamplight * glow + rgb(0, 0.002, 0.015) * shadow).with_alpha(shadow)
}

fn Shape.brightness_at(self, place: Vec2, look: Look) -> F32 {
  offset = place - @prop.center
  spot = seen_along(offset, @prop.heading)
  to_eaves = @prop.half_size - spot.abs()
  match @prop.kind {
    :pond => 1 + smoothstep(-4, 0, @distance_from(place)) * 0.6
    :tree => look.relief(offset / @prop.half_size * 1.4) * (0.8 + noise(place / 1.7) * 0.4)
    :house => {
      slope = if to_eaves.x < to_eaves.y { vec2(sign(spot.x), 0) } else { vec2(0, sign(spot.y)) }
      look.relief(slope.rotate(@prop.heading))
    }
    :office => {
      stairwell = distance_to_box(spot - vec2(@prop.shade * 8 - 4, 1.5), vec2(3, 2), 0.3)
      0.85 + look.cover(min(min(to_eaves.x, to_eaves.y) - 1.2, stairwell)) * 0.6
    }
  }
}
