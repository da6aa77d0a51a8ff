// How the doubling back differs between two plans.
import ../town/layout { District }
import ../town/town { Town }
import ./plan { Plan }

// `spared` has the streets that are repeated less often than before, and `added` those that are
// repeated more. `opened` and `closed` have the alleys and bridges that came and went, and `meters`
// is how much each district's doubling back has grown.
pub data Change {
  spared: List<Size>,
  added: List<Size>,
  opened: List<Size>,
  closed: List<Size>,
  meters: List<Int>,
}

pub fn Change.between(town: Town, before: Plan, after: Plan) -> Change {
  var extra = List.filled(town.streets.size, 0)
  for leg in before.repeats() { extra[leg.street] -= 1 }
  for leg in after.repeats() { extra[leg.street] += 1 }
  (was_open, is_open) = (Set.of(before.roads.streets), Set.of(after.roads.streets))
  streets = List.filled_by(extra.size, street => Size(street))
  Change {
    spared: streets.filter(street => extra[street] < 0),
    added: streets.filter(street => extra[street] > 0),
    opened: after.roads.streets.filter(leg => not was_open.has(leg)).map(leg => leg.street),
    closed: before.roads.streets.filter(leg => not is_open.has(leg)).map(leg => leg.street),
    meters: District.all.map(
      district => after.doubling_back(town, district) - before.doubling_back(town, district)
    ),
  }
}
