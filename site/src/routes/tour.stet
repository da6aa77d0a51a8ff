// Builds one closed tour that covers a district, by adding repeats until its junctions are even.
import ./circuit { circuit_of }
import ./legs {
  Leg, can_reach, has_only_even_junctions, is_walk, keeps_to, odd_junctions, reached_from,
  times_along,
}
import ./pairing { cheapest_pairs }
import ./roads { Roads }

part proofs/tour

// A pass is fresh if it's the first along one of the district's streets. Any other is a repeat,
// since this truck or another collects that street on a different pass.
pub data Pass { leg: Leg, is_repeat: Bool }

// `odd` has the junctions that are odd for the district.
pub data Tour { passes: List<Pass> = [], odd: Set<Size> = Set() }

pub spec fn Tour.is_closed(self) -> Bool {
  @passes.is_empty()
    or is_walk(@passes.map(pass => pass.leg), @passes[0].leg.from, @passes[0].leg.from)
}

pub spec fn Tour.keeps_to(self, streets: [Leg]) -> Bool {
  keeps_to(@passes.map(pass => pass.leg), streets)
}

// How many fresh passes go along a street, in either direction.
pub spec fn fresh_passes(passes: [Pass], street: Leg) -> Int {
  passes.count(pass => not pass.is_repeat and (pass.leg == street or pass.leg == street.reversed()))
}

// The same, by the street's number.
pub spec fn Tour.times_collected(self, street: Int) -> Int {
  @passes.count(pass => not pass.is_repeat and pass.leg.street == street)
}

// Whether no repeat comes before a fresh pass along the same street.
pub spec fn has_fresh_passes_first(passes: [Pass]) -> Bool {
  every later in 0..passes.size {
    every earlier in 0..later {
      if passes[earlier].is_repeat and not passes[later].is_repeat {
        passes[earlier].leg != passes[later].leg
          and passes[earlier].leg != passes[later].leg.reversed()
      }
    }
  }
}

pub spec fn is_connected(streets: [Leg]) -> Bool {
  every street in streets { can_reach(streets, streets[0].from, street.from) }
}

// Whether an odd number of a district's own streets meet at a junction that trucks can get to.
pub spec fn is_odd_for(district: [Leg], roads: Roads, junction: Size) -> Bool {
  can_reach(roads.streets, roads.dump, junction) and legs.degree(district, junction) % 2 != 0
}

pub spec fn reachable_part(district: [Leg], roads: Roads) -> [Leg] {
  district.filter(street => can_reach(roads.streets, roads.dump, street.from))
}

pub fn tour_of(district: [Leg], roads: Roads) -> Tour {
  claim result.is_closed()
  claim has_fresh_passes_first(result.passes)

  // Each street that can be reached from the dump is collected as often as the district lists it,
  // so none is missed and none is collected twice.
  claim every street in district {
    if roads.streets.has(street) and can_reach(roads.streets, roads.dump, street.from) {
      fresh_passes(result.passes, street) == times_along(district, street)
    }
  }

  // A truck never collects another district's street, or one that's cut off from the dump.
  claim every leg: Leg {
    fresh_passes(result.passes, leg) <= times_along(district, leg)
  }

  claim every street in roads.streets {
    can_reach(roads.streets, roads.dump, street.from) or fresh_passes(result.passes, street) == 0
  }

  // No pass goes along a street that's closed or doesn't exist.
  spec is_open = every street in district { roads.streets.has(street) }
  claim if is_open { result.keeps_to(roads.streets) }

  // A connected district with only even junctions has no repeats.
  claim if is_open and is_connected(district) and has_only_even_junctions(district) {
    every pass in result.passes { not pass.is_repeat }
  }

  // Nor does one that's like that once the streets that are cut off are left out.
  spec reachable = reachable_part(district, roads)
  claim if is_connected(reachable) and has_only_even_junctions(reachable) {
    every pass in result.passes { not pass.is_repeat }
  }

  // However many pieces a district is in, its own streets alone decide which junctions are odd.
  claim if is_open {
    every junction: Size {
      result.odd.has(junction) == is_odd_for(district, roads, junction)
    }
  }

  streets = district.filter(street => roads.served.has(street.from))
  prove streets == reachable
  proof served_junctions_keep_their_streets(district, streets, roads)
  first = streets.first() else return Tour {}
  proof served_streets_are_kept(district, streets, roads)
  prove every street in roads.streets {
    roads.served.has(street.from) == roads.served.has(street.to)
  }

  proof connected_district_is_served_whole(district, first, roads)
  prove if is_open and is_connected(district) { streets == district }
  cover(streets, first.from, roads)
}

fn cover(streets: [Leg], start: Size, roads: Roads) -> Tour {
  proved require streets.size > 0 and start == streets[0].from
  claim result.is_closed()
  claim has_fresh_passes_first(result.passes)
  claim if keeps_to(streets, roads.streets) { result.keeps_to(roads.streets) }
  claim every leg: Leg {
    fresh_passes(result.passes, leg) <= times_along(streets, leg)
  }

  claim every street in streets {
    fresh_passes(result.passes, street) == times_along(streets, street)
  }

  claim if is_connected(streets) and has_only_even_junctions(streets) {
    every pass in result.passes { not pass.is_repeat }
  }

  claim every junction: Size {
    result.odd.has(junction) == (legs.degree(streets, junction) % 2 != 0)
  }

  // A link flips both of its ends, so the junctions to pair up needn't be the district's odd ones.
  joined = with_links(streets, start, roads)
  uneven = odd_junctions(joined).keys()
  prove uneven.is_empty() or legs.degree(joined, uneven[0]) % 2 != 0
  evened = copy joined + repeats_between(uneven, roads)
  prove has_only_even_junctions(evened)

  // Adding the repeats cuts nothing off, so the circuit still reaches every street.
  prove every group: SpecSet<Size> {
    if legs.is_sealed(evened, group) { legs.is_sealed(joined, group) }
  }

  prove every street in streets { evened.has(street) and can_reach(evened, start, street.from) }
  prove if is_connected(streets) and has_only_even_junctions(streets) { uneven.is_empty() }
  prove if is_connected(streets) and has_only_even_junctions(streets) { evened == streets }
  prove if keeps_to(streets, roads.streets) { keeps_to(evened, roads.streets) }
  circuit = circuit_of(evened, start)
  prove every street in streets { times_along(circuit, street) >= times_along(streets, street) }
  Tour { passes: mark_repeats(circuit, streets), odd: odd_junctions(streets) }
}

// A district may be painted in several pieces. This adds the shortest way to the nearest piece that
// isn't joined to the start, until they all are.
fn with_links(streets: [Leg], start: Size, roads: Roads) -> List<Leg> {
  claim every street in streets { result.has(street) and can_reach(result, start, street.from) }
  claim every leg: Leg { times_along(result, leg) >= times_along(streets, leg) }
  claim if every street in streets { can_reach(streets, start, street.from) } { result == streets }
  claim if keeps_to(streets, roads.streets) { keeps_to(result, roads.streets) }

  var joined: List<Leg> = streets
  loop {
    reached = reached_from(joined, start)
    apart = streets.filter(street => not reached.has(street.from))
    if apart.is_empty() { return joined }
    joined += roads.shortest_link(
      reached.keys(),
      apart.flat_map(street => [street.from, street.to]),
    )
  }
}

// Pairs up some junctions, and returns the shortest ways between partners.
fn repeats_between(odd: [Size], roads: Roads) -> List<Leg> {
  proved require odd.size % 2 == 0
  proved require every later in 0..odd.size {
    every earlier in 0..later { odd[earlier] != odd[later] }
  }

  claim if odd.is_empty() { result.is_empty() }
  claim keeps_to(result, roads.streets)

  // They flip just those junctions between odd and even.
  claim every junction: Size {
    (legs.degree(result, junction) % 2 != 0) == odd.has(junction)
  }

  if odd.is_empty() { return [] }
  ways = odd.map(junction => roads.ways_from([junction]))
  distances = ways.map(from => odd.map(to => from.meters_to(to)))
  pairs = cheapest_pairs(distances)
  var repeats = List<Leg>()
  for k, (from, to) in pairs {
    invariant keeps_to(repeats, roads.streets)
    invariant every point in 0..odd.size {
      (legs.degree(repeats, odd[point]) + pairing.times_paired(pairs[..k], point)) % 2 == 0
    }

    invariant every junction: Size { odd.has(junction) or legs.degree(repeats, junction) % 2 == 0 }

    prove ways[from].starts == [odd[from]]
    path = ways[from].path_to(odd[to])
    proof walk_flips_its_ends(path, odd[from], odd[to])
    repeats += path
  }

  repeats
}

// The passes that a truck makes if it joins at `start`. It may then come to a repeat before the
// fresh pass along the same street, so those two change places.
pub fn Tour.passes_from(self, start: Size) -> List<Pass> {
  require start <= @passes.size
  claim result.map(pass => pass.leg) == (@passes[start..] + @passes[..start]).map(pass => pass.leg)
  claim every leg: Leg { fresh_passes(result, leg) == fresh_passes(@passes, leg) }
  claim has_fresh_passes_first(result)

  turned = @passes[start..] + @passes[..start]
  circuit = turned.map(pass => pass.leg)
  streets = turned.filter(pass => not pass.is_repeat).map(pass => pass.leg)
  prove every leg: Leg { fresh_passes(turned, leg) == fresh_passes(@passes, leg) }
  prove every leg: Leg { times_along(streets, leg) == fresh_passes(turned, leg) }
  prove every leg: Leg { times_along(circuit, leg) >= fresh_passes(turned, leg) }
  mark_repeats(circuit, streets)
}

fn mark_repeats(circuit: [Leg], streets: [Leg]) -> List<Pass> {
  claim result.map(pass => pass.leg) == circuit
  claim has_fresh_passes_first(result)
  claim every leg: Leg {
    fresh_passes(result, leg) == min(times_along(circuit, leg), times_along(streets, leg))
  }

  spec has_no_extras = every leg: Leg { times_along(circuit, leg) <= times_along(streets, leg) }
  claim if has_no_extras {
    every pass in result { not pass.is_repeat }
  }

  var passes = List<Pass>()
  var waiting: List<Leg> = copy streets
  for k, leg in circuit {
    // Each pass along a street has been fresh, until the street had all that it needs.
    invariant every other: Leg {
      fresh_passes(passes, other)
        == min(times_along(circuit[..k], other), times_along(streets, other))
    }

    invariant every other: Leg {
      fresh_passes(passes, other) + times_along(waiting, other) == times_along(streets, other)
    }

    invariant every pass in passes {
      if pass.is_repeat { times_along(waiting, pass.leg) == 0 }
    }

    found = waiting.find_where(street => street == leg or street == leg.reversed())
    if found is some(index) { _ = waiting.swap_remove(index) }
    passes.push(Pass { leg, is_repeat: found is none })
  }

  passes
}
