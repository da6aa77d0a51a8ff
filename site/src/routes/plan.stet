// The tours that follow from a layout.
import ../town/layout { District, Layout }
import ../town/town { Town }
import ./legs { Leg }
import ./roads { Roads }
import ./tour { Tour, tour_of }

// `tours` has one for each district, in order.
pub type Plan { pub readonly roads: Roads, pub readonly tours: List<Tour> }

pub fn Plan.new(town: Town, layout: Layout) -> Plan {
  open = layout.open_streets(town)
  meters = open.map(leg => town.streets[leg.street].meters)
  roads = Roads(town.junctions.size, open, meters, layout.dump_gate(town))
  tours = District.all.map(
    district => tour_of(open.filter(leg => layout.district_of[leg.street] == district), roads)
  )
  Plan { roads, tours }
}

pub fn Plan.tour(self, district: District) -> read Tour { @tours[Int(district)] }

// How many meters of a district's tour are repeats.
pub fn Plan.doubling_back(self, town: Town, district: District) -> Int {
  @tour(district).passes
    .sum(pass => if pass.is_repeat { Int(town.streets[pass.leg.street].meters) } else { 0 })
}

// The repeats of all the tours.
pub fn Plan.repeats(self) -> List<Leg> {
  @tours.flat_map(tour => tour.passes.filter(pass => pass.is_repeat).map(pass => pass.leg))
}

// Whether a street would join two junctions that are odd in the same district.
pub fn Plan.would_even_out(self, street: Leg) -> Bool {
  @tours.any(tour => tour.odd.has(street.from) and tour.odd.has(street.to))
}
