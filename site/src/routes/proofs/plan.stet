part of plan

// `tour_of` counts passes by their legs. No two open streets share a number, so counting by a
// street's number comes to the same.
proof fn collects_if_due(
  leg: Leg,
  planned: Tour,
  own: [Leg],
  district: District,
  town: Town,
  layout: Layout,
  roads: Roads,
) {
  require leg.street < town.streets.size and leg == town.leg_along(leg.street)
  require layout.has_open(town, roads.streets) and planned.keeps_to(roads.streets)
  require own == roads.streets.filter(other => layout.district_of.get(other.street) == district)
  require tour.fresh_passes(planned.passes, leg) <= legs.times_along(own, leg)
  require if own.has(leg) {
    tour.fresh_passes(planned.passes, leg)
      == if can_reach(roads.streets, roads.dump, leg.from) { legs.times_along(own, leg) } else { 0 }
  }

  claim planned.times_collected(leg.street)
    == Int(is_due(leg.street, district, town, layout, roads))

  spec is_open = layout.is_open.get(leg.street) == true
  prove every other in roads.streets { other.street != leg.street or other == leg }
  prove roads.streets.count(other => other.street == leg.street) == Int(is_open)
  prove own.count(other => other.street == leg.street) <= 1
  prove own.has(leg) == (is_open and layout.district_of.get(leg.street) == district)
  prove every pass in planned.passes {
    roads.streets.has(pass.leg) or roads.streets.has(pass.leg.reversed())
  }

  prove planned.times_collected(leg.street) == tour.fresh_passes(planned.passes, leg)
}
