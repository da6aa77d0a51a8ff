// What the trucks have done so far this morning, which they all share.
import ../routes/legs { Leg }
import ../town/layout { District }
import ../town/town { Town }
import ./bags { Bags }

// The paint that a truck leaves along a street.
pub data Stripe { leg: Leg, district: District, is_repeat: Bool }

// A street `is_taken` from the moment that a truck starts to collect it, so that no other truck is
// sent there.
pub data Progress { bags: Bags, is_taken: List<Bool>, stripes: List<Stripe> = [] }

pub fn Progress.new(town: Town) -> Progress {
  Progress {
    bags: Bags(town.curb_meters(), District.all.size),
    is_taken: town.streets.map(_ => false),
  }
}
