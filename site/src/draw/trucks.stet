// The trucks, seen from above, with their loads showing.
import gpu
import graphics { RenderPass }
import shading {
  Quad, Rgb, Rgba, Vec2, abs, clamp, direction, mix, noise, saturate, smoothstep, srgb, vec2, white,
}
import ../rounds/bags { Body }
import ../rounds/morning { Morning }
import ../rounds/truck { Truck, planned_body }
import ../town/layout { District }
import ../town/town { Town }
import ./look { Look, distance_to_box, seen_along }
import ./piles { bag_white }
import ./streets { color_of }

const outline = srgb(0x0c0f16)
const headlight = srgb(0xffe9b0)

// `load` goes from 0.0 to 1.0 as it fills, and `stretch` is the meters that are added at each end.
pub data Figure { at: Vec2, heading: Vec2, color: Rgb, load: F32, stretch: F32, is_working: Bool }

// Brings the figures up to date.
pub fn follow(edit figures: List<Figure>, morning: Morning, town: Town, big_truck: District?) {
  figures = morning.trucks.map(truck => {
    (at, wanted) = pose_of(truck, town)
    body = body_of(truck.district, morning, big_truck)
    Figure {
      at,
      heading: heading_after(figures.get(Int(truck.district)), at, wanted),
      color: color_of(truck.district),
      load: F32(morning.progress.bags.in_trucks[Int(truck.district)]) / F32(body.capacity),
      stretch: if body == :big { 5 } else { 0 },
      is_working: truck.task is :drive(_, _) | :tip,
    }
  })
}

// Nothing alters a finished morning, so then the map goes by who has the big truck next.
fn body_of(district: District, morning: Morning, big_truck: District?) -> Body {
  if morning.has_stopped_for_good() { return planned_body(district, big_truck) }
  morning.progress.bags.bodies[Int(district)]
}

// Where a truck is drawn, and which way it should face, if that matters. Each has its own place to
// park around the block.
fn pose_of(truck: Truck, town: Town) -> (Vec2, Vec2?) {
  match truck.task {
    :drive(leg, _) => (truck.place(town), town.junctions[leg.to] - town.junctions[leg.from])
    :parked(block) => {
      (from, to) = town.sides_of(town.blocks[block])[Int(truck.district) / 2]
      (from.mix(to, if Int(truck.district) % 2 == 0 { 0.25 } else { 0.75 }), to - from)
    }
    :wait_turn | :tip | :stranded => (truck.place(town), none)
  }
}

// A truck swings around as it moves, so that it doesn't snap at corners.
fn heading_after(before: Figure?, at: Vec2, wanted: Vec2?) -> Vec2 {
  figure = before else return (wanted else vec2(1, 0)).normalize_or_zero()
  goal = wanted else return figure.heading
  turn = figure.heading.cross(goal).atan2(figure.heading.dot(goal))
  figure.heading.rotate(direction(turn * saturate((at - figure.at).length() / 9)))
    .normalize_or_zero()
}

pub fn draw(edit pass: RenderPass, figures: [Figure], look: Look) {
  // From far away they're drawn larger than life, so that they can still be seen.
  scale = clamp(look.point * 0.95, 1, 4.5)
  pass.draw_quads(
    gpu.Buffer.of(figures),
    :premultiplied,
    figure => Quad.square(figure.at, (56 + figure.stretch) * scale),
    (pixel, figure) => {
      spot = seen_along(pixel.position_2d() - figure.at, figure.heading) / scale
      figure.color_at(spot, Look { ..look, pixel: look.pixel / scale })
    },
  )
}

// `spot` is measured from the middle of the truck, with x forward.
fn Figure.color_at(self, spot: Vec2, look: Look) -> Rgba {
  body = distance_to_box(spot - vec2(-4, 0), vec2(10 + @stretch, 6.4), 1.5)
  cab = distance_to_box(spot - vec2(10.6 + @stretch, 0), vec2(3.8, 5.6), 2.4)
  windshield = distance_to_box(spot - vec2(12 + @stretch, 0), vec2(0.9, 4.2), 0.8)
  hopper = distance_to_box(spot - vec2(-4, 0), vec2(8 + @stretch, 3.8), 0.8)
  bags =
    max(hopper, mix(4.5 + @stretch, -12.5 - @stretch, @load) - spot.x + noise(spot * 0.7) - 0.5)
  paint = outline
    .mix(@color, look.cover(max(body, -hopper)))
    .mix(white, look.cover(max(cab, -windshield)))
    .mix(bag_white * (0.45 + noise(spot * 0.9) * 0.7), look.cover(bags))

  edge = min(body, cab) - 1.4
  @surroundings(spot, edge, look).mix(paint.opaque(), look.cover(edge))
}

// A halo in its color, which picks it out from afar, and its headlights until the sun is up.
fn Figure.surroundings(self, spot: Vec2, edge: F32, look: Look) -> Rgba {
  ahead = spot.x - 13 - @stretch
  beam = smoothstep(0, 2, ahead) * smoothstep(42, 0, ahead)
    * smoothstep(2, -4, abs(spot.y) - 5 - ahead * 0.35)
  glow = if @is_working { saturate(look.point - 0.5) * 0.45 } else { 0 }
  halo = @color * (smoothstep(44, 6, spot.length()).powi(2) * glow)
  (halo + headlight * (beam * look.gloom * 0.45)).with_alpha(smoothstep(5, -1, edge) * 0.6)
}
