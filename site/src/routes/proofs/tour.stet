part of tour

// Leaving out the streets that are cut off leaves the others as they were.
proof fn served_streets_are_kept(district: [Leg], streets: [Leg], roads: Roads) {
  require streets == district.filter(street => roads.served.has(street.from))
  claim every leg: Leg { times_along(streets, leg) <= times_along(district, leg) }
  claim every leg: Leg {
    if roads.served.has(leg.from) and roads.served.has(leg.to) {
      times_along(streets, leg) == times_along(district, leg)
    }
  }

  claim every leg: Leg {
    roads.served.has(leg.from) or roads.served.has(leg.to) or times_along(streets, leg) == 0
  }
}

// An open street is served at both ends or at neither, so a junction keeps all its streets or none.
proof fn served_junctions_keep_their_streets(district: [Leg], streets: [Leg], roads: Roads) {
  require streets == district.filter(street => roads.served.has(street.from))

  spec is_open = every street in district { roads.streets.has(street) }
  claim if is_open {
    every junction: Size {
      legs.degree(streets, junction)
        == if roads.served.has(junction) { legs.degree(district, junction) } else { 0 }
    }
  }

  if not is_open { return }
  prove every street in district { roads.served.has(street.from) == roads.served.has(street.to) }
}

// If one street of a connected district is served, they all are, since no open street leads from a
// served junction to any of the others.
proof fn connected_district_is_served_whole(district: [Leg], served: Leg, roads: Roads) {
  require district.has(served) and roads.served.has(served.from)

  spec is_open = every street in district { roads.streets.has(street) }
  claim if is_open and is_connected(district) {
    every street in district { roads.served.has(street.from) }
  }

  if not is_open or not is_connected(district) { return }
  spec group = SpecSet.of(roads.served.keys())
  prove legs.is_sealed(district, group)
  spec others = SpecSet.of(district.map(street => street.from) + district.map(street => street.to))
    .difference(group)
  prove legs.is_sealed(district, others)
}

// A walk leaves each junction as often as it enters it, except at its two ends.
proof fn walk_flips_its_ends(walk: [Leg], from: Size, to: Size) {
  require is_walk(walk, from, to)
  claim every junction: Size {
    (legs.degree(walk, junction) + Int(junction == from) + Int(junction == to)) % 2 == 0
  }

  if walk.last() is some(last) { walk_flips_its_ends(walk[..walk.size - 1], from, last.from) }
}
