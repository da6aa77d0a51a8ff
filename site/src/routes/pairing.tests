import random
import shading { Vec2 }
import ../testing/layouts { scattered_layout }
import ../testing/models { meters_from }
import ../town/layout { District, Layout }
import ../town/ring { Ring }
import ../town/town { Town, town_count }
import ./legs { reached_from }
import ./plan { Plan }

fn distances_between(points: [(Int, Int)]) -> List<List<Int>> {
  points.map(a => points.map(b => (a.0 - b.0).abs() + (a.1 - b.1).abs()))
}

// The slow, plain answer: the least cost of pairing off each subset of the points in turn.
fn least_cost(distances: [List<Int>]) -> Int {
  var costs = List.filled(1 << distances.size, 1_000_000)
  costs[0] = 0
  for subset in 1..costs.size {
    first = subset.trailing_zeros()
    for other in first + 1..distances.size {
      if (subset & (1 << other)) == 0 { continue }
      rest = subset - (1 << first) - (1 << other)
      costs[subset] = min(costs[subset], costs[rest] + distances[first][other])
    }
  }

  costs[costs.size - 1]
}

fn expect_cheapest(distances: [List<Int>]) {
  pairs = cheapest_pairs(distances)
  expect pairs.flat_map(((a, b)) => [a, b]).sorted() == List.filled_by(distances.size, k => k)
  expect pairs.sum(((a, b)) => distances[a][b]) == least_cost(distances)
  expect least_cost_by_moats(distances) == least_cost(distances)
}

test "the nearest two points aren't paired if that would strand the others" {
  expect cheapest_pairs(distances_between([(0, 0), (10, 0), (11, 0), (21, 0)])) == [(0, 1), (2, 3)]
}

test "no points make no pairs" { expect cheapest_pairs([]).is_empty() }

test "a point whose partner is missing or taken is paired all the same" {
  expect pair_off(6, [3, 3, none, 0, none, 5]) == [(0, 3), (1, 2), (4, 5)]
}

// A small map has many ties, and points on top of each other.
test "no pairing of points on a map is cheaper" {
  side = each(4, 1000)
  for seed in 0..400 {
    var rng = random.new(seed)
    points = List.filled_by(2 * rng.between(1, 7), _ => (rng.below(side), rng.below(side)))
    expect_cheapest(distances_between(points))
  }
}

test "no pairing is cheaper, whatever the distances" (seed: u32) {
  var rng = random.new(seed)
  one_way = List.filled_by(12, _ => List.filled_by(12, _ => rng.below(50)))
  expect_cheapest(List.filled_by(12, a => List.filled_by(12, b => one_way[min(a, b)][max(a, b)])))
}

// The least cost, for too many points to try every pairing. The search's moats are the evidence,
// and nothing about them is trusted. A moat around an odd number of points has to be crossed by
// some pair. So if no two points are nearer than the moats between them are wide, no pairing costs
// less than all the moats together.
fn least_cost_by_moats(distances: [List<Int>]) -> Int {
  groups = Search.run(distances).groups
  var between = distances.map(row => row.map(_ => 0))
  for group in groups {
    is_inside = List.filled_by(distances.size, point => group.points.has(point))
    size = is_inside.count(flag => flag)

    // Only the moat around a single point is sure to be crossed just once, and may be negative.
    expect size % 2 == 1 and (group.moat >= 0 or size == 1)
    for inner in 0..distances.size {
      if not is_inside[inner] or group.moat == 0 { continue }
      for outer in 0..distances.size {
        if is_inside[outer] { continue }
        between[inner][outer] += group.moat
        between[outer][inner] += group.moat
      }
    }
  }

  // Moats are measured in halves.
  for a, row in distances {
    for b, distance in row { expect between[a][b] <= 2 * distance }
  }

  groups.sum(group => group.moat).ceil_div(2)
}

fn expect_cheapest_by_moats(distances: [List<Int>]) {
  pairs = cheapest_pairs(distances)
  expect pairs.sum(((a, b)) => distances[a][b]) == least_cost_by_moats(distances)
}

test "no pairing of up to 200 points is cheaper" {
  set_time_limit(2m)
  (count, side) = (each(16, 24, 28, 50, 100, 200), each(4, 12, 1000))
  for seed in 0..200 / count {
    var rng = random.new(seed)
    points = List.filled_by(count, _ => (rng.below(side), rng.below(side)))
    expect_cheapest_by_moats(distances_between(points))
  }
}

test "no pairing is cheaper when points cluster in threes, and those in threes again" {
  var rng = random.new(each(0..5)), points: List<(Int, Int)> = [(0, 0), (9000, 0)]
  for spread in [3000, 500, 80, 12] {
    points = points.flat_map(
      ((x, y)) => List.filled_by(3, _ => (x + rng.below(spread), y + rng.below(spread)))
    )
  }

  rng.shuffle(edit points)
  expect_cheapest_by_moats(distances_between(points))
}

test "150 points along one road are paired with their neighbors" {
  var points = List.filled_by(150, k => (k / 2 * 11 + k % 2 * 10, 0)), rng = random.new(1)
  rng.shuffle(edit points)
  distances = distances_between(points)
  expect cheapest_pairs(distances).map(((a, b)) => distances[a][b]) == List.filled(75, 10)
}

fn distances_along(junctions: [Size], town: Town, layout: Layout) -> List<List<Int>> {
  junctions.map(from => {
    meters = meters_from(from, town, layout)
    junctions.map(to => meters[to] else panic("odd junctions are joined"))
  })
}

test "in every town, a connected district doubles back as little as it can" {
  set_time_limit(2m)
  town = Town(each(1..=town_count))
  var layout = Layout(town), connected = 0
  is_one_district = town.number % 10 == 0 and each(false, true)
  if is_one_district { layout.paint(town, :sky, Ring(Vec2.zero(), 5000)) }
  plan = Plan(town, layout)
  for district in District.all {
    own = plan.roads.streets.filter(leg => layout.district_of[leg.street] == district)
    reached = reached_from(own, own.first()?.from else continue)
    if not own.all(leg => reached.has(leg.from)) { continue }
    distances = distances_along(plan.tour(district).odd.keys(), town, layout)
    expect plan.doubling_back(town, district) == least_cost_by_moats(distances)
    connected += 1
  }

  expect connected > 0
}

test "no pairing of a scattered district's odd junctions is cheaper" {
  set_time_limit(2m)
  town = Town(each(1..=5))
  layout = scattered_layout(town, 2)
  odd = Plan(town, layout).tour(:coral).odd.keys()
  expect odd.size > 140
  expect_cheapest_by_moats(distances_along(odd, town, layout))
}
