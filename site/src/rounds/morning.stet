// One morning's collection, from six o'clock until the last truck is parked.
import ../routes/plan { Outline, Plan }
import ../routes/tour { Tour }
import ../town/layout { District }
import ../town/town { Town }
import ./bags
import ./progress { Progress, Stripe }
import ./timesheet { Timesheet }
import ./truck { Truck }

// A time of day is the time since midnight.
pub const dawn = 6h
pub const noon = 12h

// Whether a timesheet's parts add up to the time from dawn until its truck is done. A Duration
// stops growing after some 36,000 years, so this excuses a morning that's nearly that long.
pub spec fn adds_up(sheet: Timesheet, done_at: Duration) -> Bool {
  dawn.ms() + sheet.ms.sum() == done_at.ms() or done_at > 300_000_000h
}

// How things stood when the clock last moved. `plans` has the plan of that time, and then each one
// since that hasn't been taken back.
data Standstill { progress: Progress, trucks: List<Truck>, plans: List<Outline> }

// A truck that comes back to an earlier tour takes back those since, even if other changes stay.
fn Standstill.tours_had_by(self, truck: Size) -> List<Tour> {
  var tours = List<Tour>()
  for plan in @plans {
    if tours.find(plan.tours[truck]) is some(earlier) { tours.truncate(earlier) }
    tours.push(plan.tours[truck])
  }

  tours
}

// `worked_until` has the last time that each truck was busy, and `timesheets` has where its time
// went until then. There's a `standstill` from a change of plan until the clock moves on.
pub type Morning {
  pub readonly clock: Duration = dawn,
  pub readonly progress: Progress,
  pub readonly trucks: List<Truck>,
  pub readonly worked_until: List<Duration>,
  pub readonly timesheets: List<Timesheet>,
  standstill: Standstill? = none,
}
  claim @timesheets.size == @worked_until.size and @clock >= dawn
  claim every k, sheet in @timesheets { adds_up(sheet, @worked_until[k]) }

  // Once it has ended with every bag at the dump, nothing alters it.
  claim every method {
    if (old self).has_stopped() and (old @progress).bags.at_dump.sum() == 100_000 {
      identical(self, old self)
    }
  }

pub fn Morning.new(town: Town, plan: Plan) -> Morning {
  var morning = Morning {
    progress: Progress(town),
    trucks: District.all.map(district => Truck(district, plan.roads.dump)),
    worked_until: District.all.map(_ => dawn),
    timesheets: District.all.map(_ => Timesheet {}),
  }

  for edit truck in morning.trucks {
    truck.refit(edit morning.progress.bags, plan)
    truck.join_tour(plan.tour(truck.district), town, morning.progress.is_taken)
  }

  morning.advance(0s, town, plan)
  morning
}

// How a whole morning would end on this plan.
pub fn Morning.forecast(town: Town, plan: Plan) -> Morning {
  var morning = Morning(town, plan)
  while not morning.has_stopped() { morning.advance(6h, town, plan) }
  morning
}

pub fn Morning.advance(edit self, time: Duration, town: Town, plan: Plan) {
  require time >= 0s

  if @has_stopped_for_good() { return }
  for k, edit truck in @trucks {
    // A truck that a change puts back to work has been waiting since its timesheet ended.
    waited = (@clock - dawn).ms() - @timesheets[k].ms.sum()
    worked = truck.work(time.ms(), edit @progress, edit @timesheets[k], town, plan)
    if worked > 0 {
      @timesheets[k].book(:at_dump, waited)
      @worked_until[k] = @clock + Duration.from_ms(worked)
    }
  }

  // The clock stops with the last truck.
  now = if @has_stopped() { max(@clock, @ended_at()) } else { @clock + time }
  if now != @clock { (@clock, @standstill) = (now, none) }
}

// Once the clock has moved, the trucks carry on from where they are, and those whose tours haven't
// changed keep their places. Each change starts over from when the clock last moved, so one that's
// taken back leaves no trace.
pub fn Morning.change_plan(edit self, town: Town, before: Plan, plan: Plan) {
  // Until the clock has moved, nothing that came before a change makes any difference.
  claim if old @clock == dawn
      and not (old self).has_stopped_for_good()
      and Morning(town, plan) returns fresh {
    identical(self, fresh)
  }

  if @has_stopped_for_good() { return }
  if @clock == dawn {
    self = Morning(town, plan)
    return
  }

  var stood = @standstill.take()
    else Standstill { progress: @progress, trucks: @trucks, plans: [before.outline()] }
  (@progress, @trucks) = (stood.progress, stood.trucks)
  outline = plan.outline()

  // Coming back to an earlier plan takes back all those since. If it's the first, that's all.
  if stood.plans.find(outline) is some(earlier) { stood.plans.truncate(earlier) }
  if stood.plans.is_empty() { return }
  stood.plans.push(outline)

  for k, edit truck in @trucks {
    // It has had these tours too, though it never drove them, and Undo may bring one back.
    for tried in stood.tours_had_by(k) { truck.settle_start(tried, town, @progress.is_taken) }
    tour = plan.tours[k]
    if tour != stood.plans[0].tours[k] { truck.join_tour(tour, town, @progress.is_taken) }
    truck.refit(edit @progress.bags, plan)
    truck.find_way_again(@progress, plan)
  }

  @standstill = stood
  @advance(0s, town, plan)
}

pub fn Morning.has_stopped(self) -> Bool { @trucks.all(truck => truck.is_idle()) }

// A morning that has stopped may still resume, so long as some of its bags are cut off.
pub fn Morning.has_stopped_for_good(self) -> Bool { @has_stopped() and @bags_left() == 0 }

pub fn Morning.ended_at(self) -> Duration { @worked_until.max() else dawn }

pub fn Morning.bags_left(self) -> Int { bags.total - @progress.bags.at_dump.sum() }

// Each stripe of paint, with how much of it is done.
pub fn Morning.stripes_so_far(self) -> List<(Stripe, F32)> {
  finished = @progress.stripes.map(stripe => (stripe, F32(1)))
  finished + @trucks.filter_map(truck => (try truck.stripe(), truck.fraction_done()))
}
