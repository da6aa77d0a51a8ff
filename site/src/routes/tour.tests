// The tests' town is a grid of streets that are each 100 meters long, with these junctions:
//
//    0  1  2  3
//    4  5  6  7
//    8  9 10 11
fn grid() -> List<Leg> {
  var streets = List<Leg>()
  for from in 0..12 {
    if from % 4 < 3 {
      streets.push(Leg { street: streets.size, from, to: from + 1 })
    }

    if from < 8 {
      streets.push(Leg { street: streets.size, from, to: from + 4 })
    }
  }

  streets
}

fn roads_of(streets: [Leg]) -> Roads { Roads(12, streets, streets.map(_ => u32(100)), 0) }

fn among(junctions: [Size]) -> List<Leg> {
  grid().filter(street => junctions.has(street.from) and junctions.has(street.to))
}

fn chosen_by(bits: Int) -> List<Leg> { grid().filter(leg => (bits & (1 << leg.street)) != 0) }

fn Tour.repeat_count(self) -> Int { @passes.count(pass => pass.is_repeat) }

test "two blocks that meet at a corner need no repeats" {
  tour = tour_of(among([0, 1, 4, 5]) + among([5, 6, 9, 10]), roads_of(grid()))
  expect tour.passes.size == 8 and tour.repeat_count() == 0 and tour.odd.is_empty()
}

test "two blocks side by side repeat the street between them" {
  tour = tour_of(among([0, 1, 2, 4, 5, 6]), roads_of(grid()))
  repeats = tour.passes.filter(pass => pass.is_repeat)
  expect repeats.size == 1 and repeats[0].leg.touches(1) and repeats[0].leg.touches(5)
  expect tour.odd.keys().sorted() == [1, 5]
}

test "a district in two pieces is joined through its neighbor, there and back" {
  tour = tour_of(among([0, 1, 4, 5]) + among([2, 3, 6, 7]), roads_of(grid()))
  expect tour.passes.size == 10 and tour.repeat_count() == 2 and tour.odd.is_empty()
}

test "streets that are cut off from the dump are left out" {
  two_banks = among([0, 1, 4, 5]) + among([2, 3, 6, 7])
  expect tour_of(two_banks, roads_of(two_banks)).passes.size == 4
  expect tour_of(among([2, 3, 6, 7]), roads_of(two_banks)) == Tour {}
}

test "any district gets a tour that stays on open streets" (closed: u32, painted: u32) {
  open = chosen_by(~closed)
  for pass in tour_of(chosen_by(~closed & painted), roads_of(open)).passes {
    expect open.has(pass.leg) or open.has(pass.leg.reversed())
  }
}

test "no fewer repeats would even out a connected district" {
  // For each set of odd junctions, this finds the fewest streets that have just those, by trying
  // every set of streets.
  var fewest = Map<List<Size>, Int>()
  for bits in 0..1 << 17 {
    streets = chosen_by(bits)
    edit best = fewest.get_or_insert(odd_junctions(streets).keys().sorted(), streets.size)
    best = min(best, streets.size)
  }

  roads = roads_of(grid())
  for bits in 1..1 << 17 by 37 {
    district = chosen_by(bits)
    reached = reached_from(district, district[0].from)
    if not district.all(street => reached.has(street.from)) { continue }
    expect fewest.get(odd_junctions(district).keys().sorted())
      == tour_of(district, roads).repeat_count()
  }
}
