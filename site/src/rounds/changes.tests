// What a change of plan does to a morning that's under way, or has ended.
import random
import shading { vec2 }
import ../report { clock_text }
import ../testing/layouts { Edit, random_edit }
import ../testing/run { Run }
import ../testing/watching { expect_all_collected, expect_nothing_missed, watch }
import ../town/layout { District }
import ../town/ring { Ring }
import ../town/town { TownNumber, town_count }

type FewEdits = List<(Edit, u8)> where it.size <= 5

test "whatever is changed while they work, no truck jumps and no street is missed" (
  number: TownNumber,
  edits: FewEdits,
) {
  set_time_limit(120s)
  expect_nothing_missed(number, edits)
}

test "in every town, no street is missed in a morning of a dozen changes" {
  set_time_limit(5m)
  number = each(1..=town_count)
  var rng = random.new(number)
  expect_nothing_missed(number, List.filled_by(12, _ => (random_edit(edit rng), u8(rng.below(60)))))
}

test "in every town, no truck jumps when changes come several to a pause, and some are undone" {
  set_time_limit(5m)
  number = each(1..=town_count)
  var rng = random.new(number), edits = List<(Edit, u8)>()
  for _ in 0..4 {
    (alley, bridge) = (Edit.alley(u16(rng.below(1000))), Edit.bridge(u8(rng.below(256))))
    edits += [(alley, u8(rng.below(170))), (bridge, 0), (random_edit(edit rng), 0)]
    edits += [(bridge, u8(rng.below(2))), (alley, 0)]
  }

  expect_nothing_missed(number, edits)
}

test "trucks that are cut off wait with their loads, and finish once a bridge opens" {
  var run = Run(1)
  at_first = copy run.layout
  run.play(30m)
  run.change(:close_bridges)
  run.play(12h)
  expect run.morning.trucks.count(truck => truck.task == :stranded) == 3
  expect run.morning.has_stopped() and run.bags().in_trucks.count(load => load > 0) == 3

  run.change_to(at_first)
  run.play(12h)
  expect run.morning.bags_left() == 0
}

test "in every town, a morning with every bag at the dump stays as it ended, whatever is changed" {
  set_time_limit(5m)
  var run = Run(each(1..=town_count))
  run.morning = run.forecast()
  ended = copy run.morning
  var rng = random.new(run.town.number)
  for _ in 0..6 {
    run.change(random_edit(edit rng))
    run.play(1m * rng.below(3))
    expect run.morning == ended
  }
}

test "when the dump moves at noon, the trucks that are done stay, and the others tip there" {
  var run = Run(1)
  run.play(6h)
  old_gate = run.plan.roads.dump
  run.move_dump_to(vec2(656, -581))
  run.play(6h)
  done = [District.lime, :violet, :rose]
  expect done.map(district => clock_text(run.morning.worked_until[Int(district)]))
    == ["11:49", "11:48", "11:27"]
  for truck in run.morning.trucks {
    expect truck.at == if done.has(truck.district) { old_gate } else { run.plan.roads.dump }
  }

  expect run.morning.has_stopped_for_good() and clock_text(run.morning.clock) == "12:29"
}

test "a truck that's done sets out from where it's parked, once it's given a waiting street" {
  var run = Run(1)
  run.play(6h)
  (old_gate, rose) = (run.plan.roads.dump, Int(District.rose))
  run.change(:dump(40))
  run.play(1m)
  street = run.truck(0).ahead.last_where(pass => not pass.is_repeat)?.leg.street
    else panic("Coral isn't done")
  run.paint(:rose, Ring(run.town.middle_of(street), 1))
  expect run.truck(rose).task is :drive(leg, :to_tour) and leg.from == old_gate
  watch(edit run, 6h)
  expect_all_collected(run)
  expect run.truck(rose).task == :parked(40)
  expect run.morning.progress.stripes.any(
    stripe => stripe.district == :rose and stripe.leg.street == street and not stripe.is_repeat
  )
}
