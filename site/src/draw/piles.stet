// All hundred thousand bags: in piles along the curbs, in the air, and in the heap at the dump.
import gpu
import graphics { RenderPass }
import shading { Rgb, Vec2, direction, mix, noise, random, saturate, sin, sqrt, srgb, tanh, vec2 }
import ../rounds/morning { Morning }
import ../rounds/progress { Progress }
import ../town/layout { District }
import ../town/town { Town }
import ./look { Look }
import ./streets { color_of, yard_corners }

pub const bag_white = srgb(0xf2ecd9)
const bag_radius: F32 = 1
const meters_per_pile = 9
const slice_angle = 6.2832 / F32(District.all.size)
const golden_angle: F32 = 2.3999631

// `order` runs from 0.0 to 1.0 along the bag's street.
pub data Bag { street: u32, order: F32, home: Vec2, shade: F32 }

// How far a truck has got along a street, and where it is.
data Sweep { done: F32 = 0, is_reversed: Bool = false, truck: Vec2 = Vec2.zero() }

// A bag as it appears in this frame.
data Sight { at: Vec2, size: F32, color: Rgb }

pub fn put_out(town: Town) -> List<Bag> {
  var all = List<Bag>()
  for street, count in Progress(town).bags.on_curbs {
    (from, to) = town.ends_of(street)
    (heading, meters) = ((to - from).normalize_or_zero(), Int(town.streets[street].meters))
    for rank in 0..count {
      home = from + spot_on_curb(rank, count, meters, street).rotate(heading)
      all.push(Bag {
        street: u32(street),
        order: (F32(rank) + 0.5) / F32(count),
        home,
        shade: random(all.size),
      })
    }
  }

  all
}

// Where a bag is, along and across its street. The piles take turns on either side.
fn spot_on_curb(rank: Int, count: Int, meters: Int, seed: Int) -> Vec2 {
  pile_count = meters / meters_per_pile
  pile = rank * pile_count / count
  along = (F32(pile) + random(seed * 32 + pile)) / F32(pile_count)
  center = vec2(mix(17, F32(meters) - 17, along), if pile % 2 == 0 { 10.6 } else { -10.6 })
  height = F32(rank * pile_count % count) / F32(count)
  center + direction(F32(rank) * golden_angle) * vec2(3.4, 1.9) * sqrt(1 - height)
}

fn sweeps_of(town: Town, morning: Morning) -> List<Sweep> {
  var sweeps = List.filled(town.streets.size, Sweep {})
  for (stripe, done) in morning.stripes_so_far() {
    if stripe.is_repeat { continue }
    leg = stripe.leg
    truck = town.junctions[leg.from].mix(town.junctions[leg.to], done)
    sweeps[leg.street] = Sweep { done, is_reversed: leg != town.leg_along(leg.street), truck }
  }

  sweeps
}

// A bag is thrown as the truck comes near, and lands in it just before it's counted there.
fn Bag.sight(self, sweep: Sweep) -> Sight? {
  lands = if sweep.is_reversed { 1 - @order } else { @order }
  if sweep.done >= lands { return none }
  thrown = max(lands - 0.2, 0)
  flight = saturate((sweep.done - thrown) / (lands - thrown))
  height = sin(flight * 3.14)
  Sight {
    at: @home.mix(sweep.truck, flight * flight) + direction(@shade * 40) * (height * 7),
    size: 1 + height * 0.9,
    color: bag_white * mix(0.7, 1.2, @shade),
  }
}

pub fn draw_on_curbs(
  edit pass: RenderPass,
  all: gpu.Buffer<Bag>,
  town: Town,
  morning: Morning,
  look: Look,
) {
  sweeps = gpu.Buffer.of(sweeps_of(town, morning))
  draw_bags(edit pass, all.size, look, number => {
    bag = all.items()[number]
    bag.sight(sweeps.items()[bag.street])
  })
}

// Each truck tips into its own slice of the heap, which grows outward in its color.
pub fn draw_heap(edit pass: RenderPass, town: Town, dump: Size, tipped: [Int], look: Look) {
  [a, b, c, d] = yard_corners(town, dump) else panic("a block has four corners")
  for slice, district in District.all {
    color = color_of(district)
    draw_bags(edit pass, tipped[slice], look, number => {
      (turn, stray, shade) = (random(3 * number), random(3 * number + 1), random(3 * number + 2))
      outward = direction((F32(slice) + turn + stray * 0.5) * slice_angle)
      lumps = mix(0.6, 0.95, noise(outward * 2.5)) * mix(0.6, 1, sqrt(stray))
      uv = outward * (tanh(sqrt(F32(number) / 10_000)) * lumps) + 0.5
      at = a.mix(b, uv.x).mix(d.mix(c, uv.x), uv.y)
      Sight {
        at,
        size: 1.3,
        color: if shade < 0.2 { bag_white } else { color * (0.4 + shade * 0.7) },
      }
    })
  }
}

// Each bag is cut out of one triangle. One that's smaller than a pixel would flicker, so it's drawn
// larger and fainter.
fn draw_bags(edit pass: RenderPass, count: Size, look: Look, sight_of: pure fn(Size) -> Sight?) {
  camera = pass.camera
  pass.draw(
    :triangles,
    3 * count,
    1,
    :alpha,
    (corner, _) => {
      sight = try sight_of(corner / 3)
      spot = direction(F32(corner % 3) * 2.0944) * (2 * bag_radius + look.pixel)
      (camera.project(sight.at + spot * sight.size), (spot, sight.color))
    },
    (_, (spot, color), _) => {
      lean = spot / (bag_radius + look.pixel)
      cover = look.cover(spot.length() - bag_radius) * min(bag_radius / look.pixel, 1)
      (color * look.sunlight * look.relief(lean) * (1 - lean.length_squared() * 0.5)).with_alpha(
        cover
      )
    },
  )
}
