fn legs_between(ends: [(Size, Size)]) -> List<Leg> {
  List.filled_by(ends.size, street => Leg { street, from: ends[street].0, to: ends[street].1 })
}

test "a loop that the first wander misses is spliced in" {
  bow_tie = legs_between([(0, 1), (1, 2), (2, 0), (1, 3), (4, 3), (4, 1)])
  expect circuit_of(bow_tie, 0).map(leg => leg.to) == [2, 1, 4, 3, 1, 0]
}

test "a loop that's out of reach is left out" {
  two_loops = legs_between([(0, 1), (0, 1), (2, 3), (2, 3)])
  expect circuit_of(two_loops, 3).map(leg => leg.street) == [3, 2]
  expect circuit_of(two_loops, 9).is_empty()
}
