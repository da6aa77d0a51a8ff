// Strings legs together into one closed walk, by Hierholzer's algorithm.
import ./legs {
  Leg, can_reach, degree, has_only_even_junctions, is_sealed, is_walk, keeps_to, times_along,
}

// Returns a closed walk from `start` that uses each leg within its reach exactly once.
//
// It wanders until it's stuck, and then backs up, moving each leg that it backs over to the
// circuit, until it meets an unused leg to wander off along. Since all junctions are even, it can
// only get stuck where the circuit so far ends.
pub fn circuit_of(passes: [Leg], start: Size) -> List<Leg> {
  proved require has_only_even_junctions(passes)
  claim terminates
  claim is_walk(result, start, start) and keeps_to(result, passes)
  claim every leg: Leg { times_along(result, leg) <= times_along(passes, leg) }
  claim every leg in passes {
    if can_reach(passes, start, leg.from) { times_along(result, leg) == times_along(passes, leg) }
  }

  var unused: List<Leg> = copy passes
  var trail = List<Leg>(), circuit = List<Leg>(), at = start
  spec var end = start
  spec var used_up = SpecSet<Size>()
  loop {
    decreases 2 * unused.size + trail.size
    invariant is_walk(trail, start, at) and is_walk(circuit, start, end)
    invariant every junction: Size {
      (degree(unused, junction) + Int(junction == at) + Int(junction == end)) % 2 == 0
    }

    invariant every leg: Leg {
      times_along(unused, leg) + times_along(trail, leg) + times_along(circuit, leg)
        == times_along(passes, leg)
    }

    invariant every leg in unused { not used_up.has(leg.from) and not used_up.has(leg.to) }
    invariant every leg in circuit {
      used_up.has(leg.from) and (used_up.has(leg.to) or leg.to == end)
    }

    if unused.find_where(leg => leg.touches(at)) is some(index) {
      found = unused.remove(index)
      onward = if found.from == at { found } else { found.reversed() }
      trail.push(onward)
      at = onward.to
      continue
    }

    prove degree(unused, at) == 0
    prove at == end
    spec used_up = used_up.with_key(at)
    back = trail.pop() else break
    circuit.push(back.reversed())
    at = back.from
    spec end = at
  }

  prove every leg in passes { times_along(passes, leg) > 0 }
  prove every leg in circuit {
    times_along(circuit, leg) > 0 and times_along(passes, leg) > 0
  }

  prove is_sealed(passes, used_up)
  circuit
}
