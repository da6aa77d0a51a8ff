// Where a truck joins a tour, and which of its passes it then sets out to drive.
part of truck

// Whether some passes collect just those of a whole tour's streets that are still waiting.
spec fn collects_the_rest(passes: [Pass], whole: [Pass], is_taken: [Bool]) -> Bool {
  every leg: Leg {
    fresh_passes(passes, leg)
      == if is_taken.get(leg.street) == true { 0 } else { fresh_passes(whole, leg) }
  }
}

// The fresh passes along streets that are still waiting, in order.
spec fn still_waiting(passes: [Pass], is_taken: [Bool]) -> [Pass] {
  passes.filter(pass => not pass.is_repeat and is_taken.get(pass.leg.street) != true)
}

// Where it joins a tour: at the nearest street that's waiting when it first has that tour, and at
// the same one from then on. There's none if no street was waiting.
pub fn Truck.settle_start(edit self, tour: Tour, town: Town, is_taken: [Bool]) -> ignorable Size? {
  if @starts.get(tour.passes) is some(start) { return start }
  waiting = tour.passes.filter(pass => not pass.is_repeat and not is_taken[pass.leg.street])
  nearest = try waiting.min_by(
    pass => (town.junctions[pass.leg.from] - town.junctions[@at]).length().to_int_clamped()
  )
  start = tour.passes.find(nearest) else panic("it's one of the tour's passes")
  @starts[tour.passes] = start
  start
}

// Goes once around a tour from its start. Streets that were collected earlier are left out, along
// with the repeats that lead to or from them.
pub fn Truck.join_tour(edit self, tour: Tour, town: Town, is_taken: [Bool]) {
  claim collects_the_rest(@ahead, tour.passes, is_taken)
  claim has_fresh_passes_first(@ahead)

  // A tour's streets come in the same order each time that it's joined.
  claim @ahead.is_empty() or @starts.has(tour.passes)
  claim if @starts.get(tour.passes) is some(start) {
    @ahead.filter(pass => not pass.is_repeat) == still_waiting(tour.passes_from(start), is_taken)
  }

  // Even its repeats are the tour's, so none goes along a closed street.
  claim every pass in @ahead { tour.passes.map(planned => planned.leg).has(pass.leg) }

  @ahead = []
  start = @settle_start(tour, town, is_taken) else return
  @ahead = without_taken(tour.passes_from(start), is_taken)
}

fn without_taken(passes: [Pass], is_taken: [Bool]) -> List<Pass> {
  proved require has_fresh_passes_first(passes)
  claim has_fresh_passes_first(result)
  claim collects_the_rest(result, passes, is_taken)
  claim every pass in result { passes.has(pass) }
  claim result.filter(pass => not pass.is_repeat) == still_waiting(passes, is_taken)

  var kept = List<Pass>(), is_skipping = false
  for k, pass in passes {
    invariant has_fresh_passes_first(kept) and every earlier in kept { passes[..k].has(earlier) }

    if not pass.is_repeat { is_skipping = is_taken[pass.leg.street] }
    if is_skipping { drop_last_repeats(edit kept) } else { kept.push(pass) }
  }

  kept
}

fn drop_last_repeats(edit passes: List<Pass>) {
  claim passes.is_prefix_of(old passes)
  claim every leg: Leg { fresh_passes(passes, leg) == fresh_passes(old passes, leg) }
  claim passes.filter(pass => not pass.is_repeat) == (old passes).filter(pass => not pass.is_repeat)

  while passes.last()?.is_repeat == true { _ = passes.pop() }
}
