// Lays out an island of four-sided blocks, with a river through it.
//
// It starts from a lattice of triangles, joins most of them in pairs at random, and cuts each shape
// into one block for each of its corners. That gives mostly crossroads, with junctions of three and
// five streets scattered among them, much as in a town that grew without a plan.
import random { Rng }
import shading { Vec2, direction, noise, sin, vec2 }

// A triangle's side is this many lattice steps long, so that the middles of sides and shapes fall
// on the lattice too.
const side_steps = 12
const meters_per_step: F32 = 20
const usual_block_radius: F32 = 80
const island_radii = vec2(1380, 980)

data Spot { along: Int, across: Int }

// Each block lists its corners in clockwise order. `crossings` has the corners that face each other
// over the river, from one end of it to the other, and `downstream` is the way that it flows.
pub data Quilt {
  corners: List<Vec2>,
  blocks: List<List<Size>>,
  crossings: List<(Size, Size)>,
  downstream: Vec2,
}

// How the lattice is turned and bent.
data Lie { downstream: Vec2, phase: F32 }

pub fn Quilt.new(edit rng: Rng) -> Quilt {
  lie = Lie {
    downstream: direction(F32(1.1 + rng.float() * 0.95)),
    phase: F32(rng.float() * 100.0),
  }

  var numbers = Map<Spot, Size>(), blocks = List<List<Size>>()
  for shape in joined_in_pairs(triangles_on_land(lie), edit rng) {
    for spots in cut_into_blocks(shape) {
      var block = List<Size>()
      for spot in spots {
        next_number = numbers.size
        block.push(numbers.get_or_insert(spot, next_number))
      }

      blocks.push(block)
    }
  }

  at_first = numbers.keys().map(spot => lie.place_of(spot))
  var corners = at_first
  crossings = crossings_among(numbers)
  for _ in 0..30 {
    square_up(edit corners, blocks)
    keep_banks_apart(edit corners, at_first, crossings)
  }

  Quilt { corners, blocks, crossings, downstream: lie.downstream }
}

fn Lie.place_of(self, spot: Spot) -> Vec2 {
  flat = vec2(F32(spot.along) + F32(spot.across) / 2, F32(spot.across - side_steps / 2) * 0.866)
    * meters_per_step
  bend = vec2(0, sin(flat.x / 270 + @phase) * 95)
  (flat + bend).rotate(@downstream)
}

fn Lie.is_land(self, spot: Spot) -> Bool {
  place = @place_of(spot)
  (place / island_radii).length() < 0.86 + noise(place / 700 + @phase) * 0.24
}

// Row 0 is left out, and becomes the river.
fn triangles_on_land(lie: Lie) -> List<List<Spot>> {
  var triangles = List<List<Spot>>()
  for row in -8..9 {
    for column in -12..12 {
      (a, b) = (lattice_spot(column, row), lattice_spot(column + 1, row))
      (c, d) = (lattice_spot(column, row + 1), lattice_spot(column + 1, row + 1))
      for triangle in [[a, b, c], [b, d, c]] {
        if row != 0 and lie.is_land(middle_of(triangle)) { triangles.push(triangle) }
      }
    }
  }

  // Those with only one neighbor would stick out into the sea as spikes.
  triangles.filter(triangle => triangles.count(other => are_neighbors(triangle, other)) >= 2)
}

fn lattice_spot(column: Int, row: Int) -> Spot {
  Spot { along: column * side_steps, across: row * side_steps }
}

fn middle_of(spots: [Spot]) -> Spot {
  Spot {
    along: spots.sum(spot => spot.along) / spots.size,
    across: spots.sum(spot => spot.across) / spots.size,
  }
}

fn are_neighbors(a: [Spot], b: [Spot]) -> Bool { a.count(spot => b.has(spot)) == 2 }

fn joined_in_pairs(take triangles: List<List<Spot>>, edit rng: Rng) -> List<List<Spot>> {
  rng.shuffle(edit triangles)
  var shapes = List<List<Spot>>()
  while triangles.pop() is some(triangle) {
    shapes.push(match triangles.find_where(other => are_neighbors(triangle, other)) {
      some(index) => joined(triangle, triangles.swap_remove(index))
      none => triangle
    })
  }

  // Tours prefer low-numbered streets, so this order has the trucks work across their districts.
  shapes.sorted_by(shape => (middle_of(shape).across, middle_of(shape).along))
}

fn joined(triangle: [Spot], neighbor: [Spot]) -> List<Spot> {
  tip = triangle.find_where(spot => not neighbor.has(spot)) else panic("triangles differ")
  far_tip = neighbor.first_where(spot => not triangle.has(spot)) else panic("triangles differ")
  [triangle[tip], triangle[(tip + 1) % 3], far_tip, triangle[(tip + 2) % 3]]
}

fn cut_into_blocks(shape: [Spot]) -> List<List<Spot>> {
  List.filled_by(shape.size, k => {
    (before, corner, after) =
      (shape[(k + shape.size - 1) % shape.size], shape[k], shape[(k + 1) % shape.size])
    [corner, middle_of([corner, after]), middle_of(shape), middle_of([before, corner])]
  })
}

// Moves each block's corners a little toward the square that fits them best, and the usual size.
fn square_up(edit corners: List<Vec2>, blocks: [List<Size>]) {
  for block in blocks {
    [a, b, c, d] = block.map(corner => corners[corner]) else panic("a block has four corners")
    center = (a + b + c + d) / 4
    best_fit = (a - c - (b - d).perpendicular()) / 4
    var spoke = best_fit.mix(best_fit.normalize_or_zero() * usual_block_radius, 0.6)
    for corner in block {
      corners[corner] = corners[corner].mix(center + spoke, 0.08)
      spoke = spoke.perpendicular()
    }
  }
}

// Gives each crossing back the width and direction that it had at first.
fn keep_banks_apart(edit corners: List<Vec2>, at_first: [Vec2], crossings: [(Size, Size)]) {
  for (near, far) in crossings {
    middle = corners[near].mix(corners[far], 0.5)
    half = (at_first[far] - at_first[near]) / 2
    (corners[near], corners[far]) = (middle - half, middle + half)
  }
}

fn crossings_among(numbers: Map<Spot, Size>) -> List<(Size, Size)> {
  half = side_steps / 2
  List.filled_by(48, k => (k - 24) * half).filter_map(along => {
    near = try numbers.get(Spot { along, across: 0 })
    (near, try numbers.get(Spot { along: along - half, across: side_steps }))
  })
}
