// The tours that follow from a layout.
import ../town/layout { District, Layout }
import ../town/town { Town }
import ./legs { Leg, can_reach, has_only_even_junctions }
import ./roads { Roads }
import ./tour { Tour, has_fresh_passes_first, is_connected, is_odd_for, reachable_part, tour_of }

part proofs/plan

// `tours` has one for each district, in order.
pub type Plan {
  pub readonly roads: Roads,
  pub readonly tours: List<Tour>,
  pub readonly dump_block: Size,
  pub readonly big_truck: District?,
}

// All that tells one of a town's plans from another. Unlike plans, these can be compared.
pub data Outline { streets: List<Leg>, tours: List<Tour>, dump_block: Size, big_truck: District? }

// Whether a street is open, is the district's, and can be reached from the dump.
spec fn is_due(street: Int, district: District, town: Town, layout: Layout, roads: Roads) -> Bool {
  layout.is_open.get(street) == true
    and layout.district_of.get(street) == district
    and can_reach(roads.streets, roads.dump, town.streets[street].from)
}

// Whether a tour keeps every rule, for a district as the user has painted it.
spec fn is_tour_for(
  tour: Tour,
  district: District,
  town: Town,
  layout: Layout,
  roads: Roads,
) -> Bool {
  can_be_driven = tour.is_closed() and tour.keeps_to(roads.streets)

  collects_its_own = every street in 0..town.streets.size {
    tour.times_collected(street) == Int(is_due(street, district, town, layout, roads))
  }

  own = roads.streets.filter(leg => layout.district_of.get(leg.street) == district)
  reachable = reachable_part(own, roads)
  needs_repeats = not (is_connected(own) and has_only_even_junctions(own))
    and not (is_connected(reachable) and has_only_even_junctions(reachable))
  knows_odd_junctions = every junction: Size {
    tour.odd.has(junction) == is_odd_for(own, roads, junction)
  }

  can_be_driven
    and collects_its_own
    and has_fresh_passes_first(tour.passes)
    and (needs_repeats or every pass in tour.passes { not pass.is_repeat })
    and knows_odd_junctions
}

pub fn Plan.new(town: Town, layout: Layout) -> Plan {
  claim layout.has_open(town, result.roads.streets)
  claim town.blocks[layout.dump].corners.has(result.roads.dump)
  claim result.big_truck == layout.big_truck
  claim result.tours.size == District.all.size
  claim every district: District {
    is_tour_for(result.tours[Int(district)], district, town, layout, result.roads)
  }

  open = layout.open_streets(town)
  meters = open.map(leg => town.streets[leg.street].meters)
  roads = Roads(town.junctions.size, open, meters, layout.dump_gate(town))
  tours = District.all.map(district => tour_for(district, town, layout, roads))
  Plan { roads, tours, dump_block: layout.dump, big_truck: layout.big_truck }
}

// Layouts that only differ in who has the big truck get the same passes and the same odd junctions.
pub proof fn big_truck_changes_no_tour(town: Town, one: Layout, other: Layout) {
  require one.district_of == other.district_of and one.is_open == other.is_open
  require one.dump == other.dump
  claim if Plan(town, one) returns first and Plan(town, other) returns second {
    every district: District {
      identical(first.tours[Int(district)], second.tours[Int(district)])
    }
  }

  if Plan(town, one) returns first and Plan(town, other) returns second {
    prove identical(one.open_streets(town), other.open_streets(town))
    prove one.dump_gate(town) == other.dump_gate(town)
    prove every district: District {
      identical(first.tours[Int(district)], second.tours[Int(district)])
    }
  }
}

fn tour_for(district: District, town: Town, layout: Layout, roads: Roads) -> Tour {
  proved require layout.has_open(town, roads.streets)
  claim is_tour_for(result, district, town, layout, roads)

  own = roads.streets.filter(leg => layout.district_of[leg.street] == district)
  planned = tour_of(own, roads)
  prove every street in 0..town.streets.size {
    planned.times_collected(street) == Int(is_due(street, district, town, layout, roads))
  } by {
    collects_if_due(town.leg_along(street), planned, own, district, town, layout, roads)
  }

  planned
}

pub fn Plan.tour(self, district: District) -> read Tour {
  claim identical(result, @tours[Int(district)])

  @tours[Int(district)]
}

pub fn Plan.open_street_numbers(self) -> Set<Size> { Set.of(@roads.streets.map(leg => leg.street)) }

pub fn Plan.outline(self) -> Outline {
  Outline { streets: @roads.streets, tours: @tours, dump_block: @dump_block, big_truck: @big_truck }
}

// How many meters of a district's tour are repeats.
pub fn Plan.doubling_back(self, town: Town, district: District) -> Int {
  @tour(district).passes
    .sum(pass => if pass.is_repeat { Int(town.streets[pass.leg.street].meters) } else { 0 })
}

// The repeats of all the tours.
pub fn Plan.repeats(self) -> List<Leg> {
  @tours.flat_map(tour => tour.passes.filter(pass => pass.is_repeat).map(pass => pass.leg))
}

// Whether a street would join two junctions that are odd, whichever districts they're odd for.
pub fn Plan.joins_odd_junctions(self, street: Leg) -> Bool {
  [street.from, street.to].all(end => @tours.any(tour => tour.odd.has(end)))
}
