// One morning's collection, from six o'clock until the last truck is parked.
import ../routes/plan { Plan }
import ../town/layout { District }
import ../town/town { Town }
import ./bags
import ./progress { Progress, Stripe }
import ./standstill { Standstill }
import ./timesheet { Timesheet }
import ./truck { Truck }

// A time of day is the time since midnight.
pub const dawn = 6h
pub const noon = 12h

// Whether a timesheet's parts add up to the time from dawn until its truck is done. A Duration
// stops growing after some 36,000 years, so this excuses a morning that's nearly that long.
pub spec fn adds_up(sheet: Timesheet, done_at: Duration) -> Bool {
  dawn.ms() + sheet.ms.sum() == done_at.ms() or done_at > 300_000_000h
}

// `worked_until` has the last time that each truck was busy, and `timesheets` has where its time
// went until then. There's a `standstill` from a change of plan until the clock moves on.
pub type Morning {
  pub readonly clock: Duration = dawn,
  pub readonly progress: Progress,
  pub readonly trucks: List<Truck>,
  pub readonly worked_until: List<Duration>,
  pub readonly timesheets: List<Timesheet>,
  standstill: Standstill? = none,
}
  claim @timesheets.size == @worked_until.size and @clock >= dawn
  claim every k, sheet in @timesheets { adds_up(sheet, @worked_until[k]) }

  // Once it has ended with every bag at the dump, nothing alters it.
  claim every method {
    if (old self).has_stopped() and (old @progress).bags.at_dump.sum() == 100_000 {
      identical(self, old self)
    }
  }

pub fn Morning.new(town: Town, plan: Plan) -> Morning {
  var morning = Morning {
    progress: Progress(town),
    trucks: District.all.map(district => Truck(district, plan.roads.dump)),
    worked_until: District.all.map(_ => dawn),
    timesheets: District.all.map(_ => Timesheet {}),
  }

  for edit truck in morning.trucks {
    truck.refit(edit morning.progress.bags, plan)
    truck.join_tour(plan.tour(truck.district), town, morning.progress.is_taken)
  }

  morning.begin_due_tasks(town, plan)
  morning
}

// How a whole morning would end on this plan.
pub fn Morning.forecast(town: Town, plan: Plan) -> Morning {
  var morning = Morning(town, plan)
  while not morning.has_stopped() { morning.advance(6h, town, plan) }
  morning
}

pub fn Morning.advance(edit self, time: Duration, town: Town, plan: Plan) {
  require time >= 0s

  if @has_stopped_for_good() { return }
  for k, edit truck in @trucks {
    // A truck that a change puts back to work has been waiting since its timesheet ended.
    waited = (@clock - dawn).ms() - @timesheets[k].ms.sum()
    worked = truck.work(time.ms(), edit @progress, edit @timesheets[k], town, plan)
    if worked > 0 {
      @timesheets[k].book(:at_dump, waited)
      @worked_until[k] = @clock + Duration.from_ms(worked)
    }
  }

  // The clock stops with the last truck.
  now = if @has_stopped() { max(@clock, @ended_at()) } else { @clock + time }
  if now != @clock { (@clock, @standstill) = (now, none) }
}

// A truck whose next task is due begins it without waiting for the clock. Otherwise a paused map
// would show it as it was, and a morning that has just been given more work would never resume.
fn Morning.begin_due_tasks(edit self, town: Town, plan: Plan) { @advance(0s, town, plan) }

pub fn Morning.change_plan(edit self, town: Town, before: Plan, plan: Plan) {
  // Until the clock has moved, nothing that came before a change makes any difference.
  claim if old @clock == dawn
      and not (old self).has_stopped_for_good()
      and Morning(town, plan) returns fresh {
    identical(self, fresh)
  }

  if @has_stopped_for_good() { return }
  if @clock == dawn { self = Morning(town, plan) } else { @redirect_trucks(town, before, plan) }
}

fn Morning.redirect_trucks(edit self, town: Town, before: Plan, plan: Plan) {
  require not @has_stopped_for_good()

  var stood = @standstill.take() else Standstill(@progress, @trucks, before)
  stood.note(plan)
  (@progress, @trucks) = (stood.progress, stood.trucks)
  if stood.is_all_taken_back() { return }

  for edit truck in @trucks { stood.redirect(edit truck, edit @progress, town, plan) }
  @standstill = stood
  @begin_due_tasks(town, plan)
}

pub fn Morning.has_stopped(self) -> Bool { @trucks.all(truck => truck.is_idle()) }

// A morning that has stopped may still resume, so long as some of its bags are cut off.
pub fn Morning.has_stopped_for_good(self) -> Bool { @has_stopped() and @bags_left() == 0 }

pub fn Morning.ended_at(self) -> Duration { @worked_until.max() else dawn }

pub fn Morning.bags_left(self) -> Int { bags.total - @progress.bags.at_dump.sum() }

// Each stripe of paint, with how much of it is done.
pub fn Morning.stripes_so_far(self) -> List<(Stripe, F32)> {
  finished = @progress.stripes.map(stripe => (stripe, F32(1)))
  finished + @trucks.filter_map(truck => (try truck.stripe(), truck.fraction_done()))
}
