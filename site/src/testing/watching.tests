// Watches a morning as its plan changes, to see that every move is fair and no street is missed.
import ../rounds/morning { Morning, dawn }
import ../rounds/progress { Progress }
import ../rounds/task { Task }
import ../rounds/truck { Truck }
import ../routes/plan { Plan }
import ../town/layout { Layout }
import ../town/town { TownNumber }
import ./layouts { Edit }
import ./models { capacity_of }
import ./run { Run }

// Plays, and checks every move. No street is driven in ten seconds, so this sees each one that a
// truck turns into.
pub fn watch(edit run: Run, time: Duration) {
  for _ in 0..time.ms() / 10_000 {
    if run.morning.has_stopped() { return }
    before = run.morning.trucks.map(truck => (truck.task, truck.at))
    run.play(10s)
    expect_fair_moves(run, before)
  }
}

fn expect_fair_moves(run: Run, before: [(Task, Size)]) {
  Run { layout, plan, morning, .. } = run
  for k, truck in morning.trucks {
    (last_task, was_at) = before[k]
    expect_way_known(truck, layout, plan)
    match truck.task {
      :drive(leg, purpose) => if truck.task != last_task {
        expect leg.from == was_at and layout.is_open[leg.street]
        expect plan.roads.streets.has(leg) or plan.roads.streets.has(leg.reversed())
        is_own = layout.district_of[leg.street] == truck.district
        load = morning.progress.bags.in_trucks[k] + morning.progress.bags.on_curbs[leg.street]
        if purpose == :collecting {
          expect is_own and load <= capacity_of(truck.district, layout)
        }

        if purpose == :repeating and is_own { expect morning.progress.is_taken[leg.street] }
      }
      :tip => expect truck.at == was_at and truck.at == plan.roads.dump
      :parked(block) => {
        expect truck.at == was_at
        if truck.task != last_task { expect truck.at == plan.roads.dump and block == layout.dump }
      }
      :stranded => expect truck.at == was_at and not plan.roads.served.has(truck.at)
      :wait_turn => expect truck.at == was_at
    }
  }
}

// A truck that's off its tour knows the whole way to the dump or to its next pass, if there is one.
fn expect_way_known(truck: Truck, layout: Layout, plan: Plan) {
  if truck.task is not :drive(_, :to_dump | :to_tour) { return }
  var end = truck.at
  for leg in truck.detour {
    expect leg.from == end and layout.is_open[leg.street]
    end = leg.to
  }

  if plan.roads.served.has(truck.at) {
    expect end == plan.roads.dump or end == truck.ahead.first()?.leg.from
  } else {
    expect truck.detour.is_empty()
  }
}

// Each edit comes some minutes after the last, and then the morning runs to its end. If it's
// finished sooner, the rest of the edits fall on the next one.
pub fn expect_nothing_missed(number: TownNumber, edits: [(Edit, u8)]) {
  var run = Run(number)
  var stood = copy run.morning
  for (change, minutes) in edits {
    watch(edit run, 1m * Int(minutes))
    if run.morning.has_stopped_for_good() {
      expect_all_collected(run)
      run.restart()
    }

    // A truck may turn into a street and out again during a pause, so long as it never moves.
    if run.morning.clock != stood.clock { stood = copy run.morning }
    run.change(change)

    // At 6:00 they start afresh, from wherever the dump is.
    if run.morning.clock == dawn { stood = Morning(run.town, run.plan) }
    expect_fair_moves(run, stood.trucks.map(truck => (truck.task, truck.at)))
    for k, truck in run.morning.trucks {
      expect truck.place(run.town) == stood.trucks[k].place(run.town)
    }
  }

  watch(edit run, 100h)
  expect_all_collected(run)
}

pub fn expect_all_collected(run: Run) {
  Run { town, layout, plan, morning } = run
  expect morning.has_stopped()
  collected = morning.progress.stripes.filter(stripe => not stripe.is_repeat)
  streets = Set.of(collected.map(stripe => stripe.leg.street))
  expect streets.size == collected.size
  for leg in plan.roads.streets {
    truck = morning.trucks[Int(layout.district_of[leg.street])]
    if plan.roads.served.has(leg.from) and truck.task != :stranded {
      expect morning.progress.bags.on_curbs[leg.street] == 0 and streets.has(leg.street)
    }
  }

  // Each truck has carried just the bags of the streets that it painted brightly.
  (put_out, now) = (Progress(town).bags.on_curbs, morning.progress.bags)
  for k, truck in morning.trucks {
    own = collected.filter(stripe => stripe.district == truck.district)
    expect now.in_trucks[k] + now.at_dump[k] == own.sum(stripe => put_out[stripe.leg.street])
    expect 6h + 1ms * morning.timesheets[k].ms.sum() == morning.worked_until[k]
    expect now.in_trucks[k] == 0 or truck.task == :stranded
  }
}
