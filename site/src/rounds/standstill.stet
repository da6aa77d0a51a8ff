// The changes of plan that are made while the clock stands still. Each starts over from when the
// clock last moved, so one that's taken back leaves no trace.
import ../routes/plan { Outline, Plan }
import ../routes/tour { Tour }
import ../town/town { Town }
import ./progress { Progress }
import ./truck { Truck }

// How things stood when the clock last moved. `plans` has the plan of that time, and then each one
// since that hasn't been taken back.
pub type Standstill {
  pub readonly progress: Progress,
  pub readonly trucks: List<Truck>,
  plans: List<Outline>,
}

pub fn Standstill.new(progress: Progress, trucks: List<Truck>, plan: Plan) -> Standstill {
  Standstill { progress, trucks, plans: [plan.outline()] }
}

// Coming back to an earlier item takes back all those since.
fn push_or_go_back<T: Equal>(edit history: List<T>, take item: T) {
  if history.find(item) is some(earlier) { history.truncate(earlier) }
  history.push(item)
}

pub fn Standstill.note(edit self, plan: Plan) { push_or_go_back(edit @plans, plan.outline()) }

pub fn Standstill.is_all_taken_back(self) -> Bool { @plans.size == 1 }

// A truck's own tour may have been taken back, even if other changes stay.
fn Standstill.tours_had_by(self, truck: Truck) -> List<Tour> {
  var tours = List<Tour>()
  for plan in @plans { push_or_go_back(edit tours, plan.tours[Int(truck.district)]) }
  tours
}

// Puts a truck on the latest plan. It carries on from where it stood, and keeps its place in its
// tour if that hasn't changed.
pub fn Standstill.redirect(
  self,
  edit truck: Truck,
  edit progress: Progress,
  town: Town,
  plan: Plan,
) {
  // It has had these tours too, though it never drove them, and Undo may bring one back.
  tours = @tours_had_by(truck)
  for tried in tours { truck.settle_start(tried, town, progress.is_taken) }
  tour = plan.tour(truck.district)
  if tour != tours[0] { truck.join_tour(tour, town, progress.is_taken) }
  truck.refit(edit progress.bags, plan)
  truck.find_way_again(progress, plan)
}
