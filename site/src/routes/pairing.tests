import random

fn distances_between(points: [(Int, Int)]) -> List<List<Int>> {
  points.map(a => points.map(b => (a.0 - b.0).abs() + (a.1 - b.1).abs()))
}

// The slow, plain answer: the least cost of pairing off each subset of the points in turn.
fn least_cost(distances: [List<Int>]) -> Int {
  var costs = List.filled(1 << distances.size, 1_000_000)
  costs[0] = 0
  for subset in 1..costs.size {
    first = subset.trailing_zeros()
    for other in first + 1..distances.size {
      if (subset & (1 << other)) == 0 { continue }
      rest = subset - (1 << first) - (1 << other)
      costs[subset] = min(costs[subset], costs[rest] + distances[first][other])
    }
  }

  costs[costs.size - 1]
}

fn expect_cheapest(distances: [List<Int>]) {
  pairs = cheapest_pairs(distances)
  expect pairs.flat_map(((a, b)) => [a, b]).sorted() == List.filled_by(distances.size, k => k)
  expect pairs.sum(((a, b)) => distances[a][b]) == least_cost(distances)
}

test "the nearest two points aren't paired if that would strand the others" {
  expect cheapest_pairs(distances_between([(0, 0), (10, 0), (11, 0), (21, 0)])) == [(0, 1), (2, 3)]
}

test "no points make no pairs" { expect cheapest_pairs([]).is_empty() }

test "a point whose partner is missing or taken is paired all the same" {
  expect pair_off(6, [3, 3, none, 0, none, 5]) == [(0, 3), (1, 2), (4, 5)]
}

// A small map has many ties, and points on top of each other.
test "no pairing of points on a map is cheaper" {
  side = each(4, 1000)
  for seed in 0..400 {
    var rng = random.new(seed)
    points = List.filled_by(2 * rng.between(1, 7), _ => (rng.below(side), rng.below(side)))
    expect_cheapest(distances_between(points))
  }
}

test "no pairing is cheaper, whatever the distances" (seed: u32) {
  var rng = random.new(seed)
  one_way = List.filled_by(12, _ => List.filled_by(12, _ => rng.below(50)))
  expect_cheapest(List.filled_by(12, a => List.filled_by(12, b => one_way[min(a, b)][max(a, b)])))
}
