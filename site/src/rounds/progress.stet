// What the trucks have done so far this morning, which they all share.
import ../routes/legs { Leg }
import ../town/layout { District }
import ../town/town { Town }
import ./bags { Bags }

pub const bags_per_layer = 100

// The paint that a truck leaves along a street.
pub data Stroke { leg: Leg, district: District, is_repeat: Bool }

// A street `is_taken` from the moment that a truck starts to collect it, so that no other truck is
// sent there. `heap` says who tipped each layer of bags at the dump.
pub data Progress {
  bags: Bags,
  is_taken: List<Bool>,
  strokes: List<Stroke> = [],
  heap: List<District> = [],
}

pub fn Progress.new(town: Town) -> Progress {
  Progress {
    bags: Bags(town.curb_meters(), District.all.size),
    is_taken: town.streets.map(_ => false),
  }
}

pub fn Progress.tip(edit self, district: District, count: Size) {
  @bags.tip(Int(district), count)
  while @heap.size * bags_per_layer < @bags.at_dump { @heap.push(district) }
}
