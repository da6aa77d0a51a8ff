// A truck, which follows its district's tour and breaks off for the dump when it's full.
//
// Times are whole milliseconds, so a morning comes out the same however it's cut into frames.
import shading { Vec2 }
import ../routes/legs { Leg }
import ../routes/plan { Plan }
import ../routes/roads { Roads }
import ../routes/tour { Pass, Tour, fresh_passes, has_fresh_passes_first }
import ../town/layout { District }
import ../town/town { Town }
import ./bags { Bags, Body }
import ./progress { Progress, Stripe }
import ./task { Purpose, Task, ms_to_drive, ms_to_tip }
import ./timesheet { Timesheet }

part truck/joining, truck/sizing

const ms_between_starts = 25_000

// `at` is the junction where the task ends, and `bag_count` is how many bags it moves. `ahead` is
// the rest of the tour, and `detour` is the rest of the way to the dump or back. A truck that
// `must_empty_first` collects no street until it has, even one that would fit. `starts` has the
// pass at which it joins each tour that it's had this morning.
pub type Truck {
  pub readonly district: District,
  pub readonly at: Size,
  pub readonly task: Task = :wait_turn,
  pub readonly ahead: List<Pass> = [],
  pub readonly detour: List<Leg> = [],
  elapsed: Int = 0,
  duration: Int,
  bag_count: Int = 0,
  must_empty_first: Bool = false,
  starts: Map<List<Pass>, Size> = Map(),
}
  claim @elapsed <= @duration

  // No change of plan stops a truck from unloading.
  claim every pub method except [work] {
    if (old self).is_unloading() { @is_unloading() }
  }

  // No start is ever changed or forgotten.
  claim every method {
    every passes, start in old @starts { @starts.get(passes) == start }
  }

// The trucks set out one after another, or those that go the same way would hide each other.
pub fn Truck.new(district: District, at: Size) -> Truck {
  Truck { district, at, duration: Int(district) * ms_between_starts }
}

pub fn Truck.is_idle(self) -> Bool { @task is :parked(_) | :stranded }

// Whether it's tipping, or is bound to before it collects again.
spec fn Truck.is_unloading(self) -> Bool {
  @task == :tip or (@must_empty_first and @task is not :drive(_, :collecting))
}

// The bags that a truck has aboard, and those that it has tipped.
spec fn carried_by(district: District, bags: Bags) -> Int {
  (bags.in_trucks.get(Int(district)) else 0) + (bags.at_dump.get(Int(district)) else 0)
}

spec fn has_tipped_all(district: District, before: Bags, now: Bags) -> Bool {
  (now.at_dump.get(Int(district)) else 0) >= carried_by(district, before)
}

// How much of its task it has done, from 0.0 to 1.0.
pub fn Truck.fraction_done(self) -> F32 { F32(@elapsed) / F32(max(@duration, 1)) }

pub fn Truck.place(self, town: Town) -> Vec2 {
  :drive(leg, _) = @task else return town.junctions[@at]
  town.junctions[leg.from].mix(town.junctions[leg.to], @fraction_done())
}

pub fn Truck.stripe(self) -> Stripe? {
  match @task {
    :drive(leg, :collecting) => Stripe { leg, district: @district, is_repeat: false }
    :drive(leg, :repeating) => Stripe { leg, district: @district, is_repeat: true }
    else => none
  }
}

// The plan has changed. A truck still drives to the end of the street that it's on.
pub fn Truck.find_way_again(edit self, progress: Progress, plan: Plan) {
  roads = plan.roads
  @detour = []
  if @task is :drive(_, :to_dump | :to_tour) and roads.served.has(@at) {
    @detour = roads.path(@at, @next_pass(progress, plan)?.leg.from else roads.dump)
  }
}

// Works for up to `ms`, and returns how much of that time it had work for.
pub fn Truck.work(
  edit self,
  ms: Int,
  edit progress: Progress,
  edit sheet: Timesheet,
  town: Town,
  plan: Plan,
) -> Int {
  claim sheet.ms.sum() == old sheet.ms.sum() + result
  claim if ms >= 0 { 0 <= result <= ms }

  // It takes on no more than the plan allows it, unless it already had, and then no more than that.
  spec allowed = if plan.big_truck == old @district { 6_000 } else { 3_600 }
  claim @bags_taken_on(progress.bags) <= max(allowed, (old self).bags_taken_on(old progress.bags))

  // It never has to leave bags behind on a street that it has begun.
  claim if (old self).can_finish_street(old progress.bags) { @can_finish_street(progress.bags) }

  // Once it's unloading, no bag leaves a curb until all that it had aboard is at the dump.
  claim if (old self).is_unloading()
      and not has_tipped_all(@district, old progress.bags, progress.bags) {
    @is_unloading() and progress.bags.on_curbs == old progress.bags.on_curbs
  }

  // A truck that's parked with nothing left to drive stays just as it is, on any plan.
  spec was_done = old @task is :parked(_) and (old @ahead).is_empty()
  claim if was_done { result == 0 and identical(self, old self) }

  if @task is :parked(_) and @ahead.is_empty() { return 0 }
  var worked = 0
  loop {
    invariant @elapsed <= @duration and if ms >= 0 { 0 <= worked <= ms }
    invariant if (old self).is_unloading()
        and not has_tipped_all(@district, old progress.bags, progress.bags) {
      @is_unloading()
        and progress.bags.on_curbs == old progress.bags.on_curbs
        and carried_by(@district, progress.bags) == carried_by(@district, old progress.bags)
    }

    if @end_task_if_over(edit progress, plan) { @begin_next_task(edit progress, town, plan) }
    if worked == ms or @is_idle() { return worked }
    step = min(ms - worked, @duration - @elapsed)
    @carry_on(step, edit progress, edit sheet)
    worked += step
  }
}

// Returns whether it was over. A tip is cut short if the dump has gone from under the truck, which
// then has to take the rest of its load there.
fn Truck.end_task_if_over(edit self, edit progress: Progress, plan: Plan) -> Bool {
  is_cut_short = @task == :tip and @at != plan.roads.dump
  if @elapsed != @duration and not is_cut_short { return false }
  if @task == :tip {
    @must_empty_first = progress.bags.in_trucks[Int(@district)] > 0
  }

  if @stripe() is some(stripe) { progress.stripes.push(stripe) }
  true
}

fn Truck.carry_on(edit self, ms: Int, edit progress: Progress, edit sheet: Timesheet) {
  require ms <= @duration - @elapsed

  moved_before = @bag_count * @elapsed / @duration
  @elapsed += ms
  count = @bag_count * @elapsed / @duration - moved_before
  if @task is :drive(leg, :collecting) { progress.bags.pick_up(leg.street, Int(@district), count) }
  if @task is :tip { progress.bags.tip(Int(@district), count) }
  if @task is :tip and @elapsed == @duration { sheet.loads += 1 }
  @task.book(edit sheet, ms, count)
}

// The pass that it makes next, or none if it's bound for the dump.
fn Truck.next_pass(self, progress: Progress, plan: Plan) -> Pass? {
  next = try @ahead.first()
  if not @must_empty_first and @has_room_for(next, progress, plan) { next } else { none }
}

fn Truck.begin_next_task(edit self, edit progress: Progress, town: Town, plan: Plan) {
  @refit(edit progress.bags, plan)
  roads = plan.roads
  load = progress.bags.in_trucks[Int(@district)]
  if not roads.served.has(@at) {
    @begin(:stranded, 0, 0)
  } else if @next_pass(progress, plan) is some(next) {
    if @at == next.leg.from {
      @begin_next_pass(edit progress, town)
    } else {
      @head_for(next.leg.from, :to_tour, town, roads)
    }
  } else if @at != roads.dump {
    if not @ahead.is_empty() { @must_empty_first = true }
    @head_for(roads.dump, :to_dump, town, roads)
  } else if load > 0 {
    @begin(:tip, ms_to_tip(load), load)
  } else {
    @begin(:parked(plan.dump_block), 0, 0)
  }
}

fn Truck.begin_next_pass(edit self, edit progress: Progress, town: Town) {
  Pass { leg, is_repeat } = @ahead.remove(0)
  if is_repeat { return @drive(leg, :repeating, 0, town) }
  progress.is_taken[leg.street] = true
  @drive(leg, :collecting, progress.bags.on_curbs[leg.street], town)
}

fn Truck.head_for(edit self, goal: Size, purpose: Purpose, town: Town, roads: Roads) {
  if @detour.last()?.to != goal { @detour = roads.path(@at, goal) }
  leg = @detour.remove(0)
  @drive(leg, purpose, 0, town)
}

fn Truck.drive(edit self, leg: Leg, purpose: Purpose, bag_count: Int, town: Town) {
  @begin(:drive(leg, purpose), ms_to_drive(leg, bag_count, town), bag_count)
  @at = leg.to
}

fn Truck.begin(edit self, task: Task, duration: Int, bag_count: Int) {
  require duration >= 0

  (@task, @elapsed, @duration, @bag_count) = (task, 0, duration, bag_count)
}
