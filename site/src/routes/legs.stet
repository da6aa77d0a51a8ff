// Legs, which routes are made of, and the words in which the rules about routes are stated.

// One drive along a street, from the junction at one end to the junction at the other.
pub data Leg { street: Size, from: Size, to: Size }

pub fn Leg.reversed(self) -> Leg {
  claim result.street == @street and result.from == @to and result.to == @from

  Leg { street: @street, from: @to, to: @from }
}

pub fn Leg.touches(self, junction: Size) -> Bool { @from == junction or @to == junction }

pub spec fn Leg.joins(self, one: Int, other: Int) -> Bool {
  (@from == one and @to == other) or (@from == other and @to == one)
}

// How many of the legs go along the same street as `leg`, in either direction.
pub spec fn times_along(legs: [Leg], leg: Leg) -> Int {
  legs.count(other => other == leg or other == leg.reversed())
}

// How many of the legs meet at a junction.
pub spec fn degree(legs: [Leg], junction: Size) -> Int {
  legs.sum(leg => Int(leg.from == junction) + Int(leg.to == junction))
}

pub spec fn has_only_even_junctions(legs: [Leg]) -> Bool {
  every junction: Size { degree(legs, junction) % 2 == 0 }
}

// Whether the legs can be driven in order from one junction to another, with no jumps.
pub spec fn is_walk(legs: [Leg], from: Size, to: Size) -> Bool {
  if legs.is_empty() { return from == to }
  legs[0].from == from
    and legs[legs.size - 1].to == to
    and every k in 1..legs.size { legs[k - 1].to == legs[k].from }
}

// Whether each of the legs goes along one of the streets, in either direction.
pub spec fn keeps_to(legs: [Leg], streets: [Leg]) -> Bool {
  every leg in legs { streets.has(leg) or streets.has(leg.reversed()) }
}

// Whether none of the legs leads into or out of a group of junctions.
pub spec fn is_sealed(legs: [Leg], group: SpecSet<Size>) -> Bool {
  every leg in legs { group.has(leg.from) == group.has(leg.to) }
}

// Whether the legs lead from one junction to another, which they do unless some sealed group has
// the first without the second.
pub spec fn can_reach(legs: [Leg], from: Size, to: Size) -> Bool {
  every group: SpecSet<Size> {
    if is_sealed(legs, group) and group.has(from) { group.has(to) }
  }
}

// The junctions that the legs lead to from `start`.
pub fn reached_from(legs: [Leg], start: Size) -> Set<Size> {
  claim every junction: Size { result.has(junction) == can_reach(legs, start, junction) }

  var reached = Set.of([start]), is_spreading = true
  while is_spreading {
    invariant reached.has(start)
    invariant every junction: Size {
      if reached.has(junction) { can_reach(legs, start, junction) }
    }

    invariant is_spreading or every leg in legs { reached.has(leg.from) == reached.has(leg.to) }

    is_spreading = false
    for k, leg in legs {
      invariant reached.has(start)
      invariant every junction: Size {
        if reached.has(junction) { can_reach(legs, start, junction) }
      }

      invariant is_spreading
        or every done in legs[..k] { reached.has(done.from) == reached.has(done.to) }

      if reached.has(leg.from) == reached.has(leg.to) { continue }
      reached.add(leg.from)
      reached.add(leg.to)
      is_spreading = true
    }
  }

  prove is_sealed(legs, SpecSet.of(reached.keys()))
  reached
}

// The junctions where an odd number of the legs meet.
pub fn odd_junctions(legs: [Leg]) -> Set<Size> {
  claim every junction: Size { result.has(junction) == (degree(legs, junction) % 2 != 0) }
  claim result.size % 2 == 0

  var odd = Set<Size>()
  for k, leg in legs {
    invariant every junction: Size { odd.has(junction) == (degree(legs[..k], junction) % 2 != 0) }

    if not odd.swap_remove(leg.from) { odd.add(leg.from) }
    if not odd.swap_remove(leg.to) { odd.add(leg.to) }
  }

  odd
}
