// What a truck can be doing, how long that takes, and which part of its timesheet it comes under.
import ../routes/legs { Leg }
import ../town/town { Town }
import ./timesheet { Timesheet }

const ms_per_meter = 330
const ms_to_load_a_bag = 725
const ms_to_tip_a_bag = 60

// Only the first two are part of the tour, and leave paint.
pub type Purpose = collecting | repeating | to_dump | to_tour

// A truck parks beside the `block` that has the dump at the time.
pub type Task = wait_turn | drive(leg: Leg, purpose: Purpose) | tip | parked(block: Size) | stranded

pub fn ms_to_drive(leg: Leg, bag_count: Int, town: Town) -> Int {
  Int(town.streets[leg.street].meters) * ms_per_meter + bag_count * ms_to_load_a_bag
}

pub fn ms_to_tip(bag_count: Int) -> Int { bag_count * ms_to_tip_a_bag }

// Books some time that was spent on a task, in which `bag_count` bags were moved.
pub fn Task.book(self, edit sheet: Timesheet, ms: Int, bag_count: Int) {
  match self {
    :drive(_, :collecting) => {
      sheet.book(:loading, bag_count * ms_to_load_a_bag)
      sheet.book(:own_streets, ms - bag_count * ms_to_load_a_bag)
    }
    :drive(_, :repeating) => sheet.book(:doubling_back, ms)
    :drive(_, :to_dump | :to_tour) => sheet.book(:dump_trips, ms)
    else => sheet.book(:at_dump, ms)
  }
}
