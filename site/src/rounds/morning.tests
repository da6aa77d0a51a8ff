import shading { vec2 }
import ../routes/tour { Pass }
import ../town/layout { Layout }

fn first_town() -> (Town, Layout, Plan) {
  town = Town(1)
  layout = Layout(town)
  plan = Plan(town, layout)
  (town, layout, plan)
}

fn Morning.painted_by(self, district: District) -> List<Pass> {
  own = @progress.strokes.filter(stroke => stroke.district == district)
  own.map(stroke => Pass { leg: stroke.leg, is_repeat: stroke.is_repeat })
}

fn with_bridges_closed(town: Town, take layout: Layout) -> Layout {
  for bridge in town.streets_of_kind(:bridge) {
    if layout.is_open[bridge] { layout.toggle(town, bridge) }
  }

  layout
}

test "each truck paints its whole tour in order, however often it breaks off" {
  (town, _, plan) = first_town()
  morning = Morning.forecast(town, plan)
  expect morning.progress.bags.at_dump.sum() == 100_000
  for district in District.all {
    (painted, tour) = (morning.painted_by(district), plan.tour(district).passes)
    start = tour.find(painted[0]) else panic("it starts on its tour")
    expect painted == tour[start..] + tour[..start]
  }
}

test "a full truck goes to the dump, tips it all, and resumes where it broke off" {
  (town, _, plan) = first_town()
  var morning = Morning(town, plan)
  while morning.trucks[0].task is not :drive(_, :to_dump) { morning.advance(1s, town, plan) }
  next = copy morning.trucks[0].ahead[0].leg
  expect morning.progress.bags.in_trucks[0] + morning.progress.bags.on_curbs[next.street] > 3_600

  while morning.trucks[0].task != :tip { morning.advance(1s, town, plan) }
  expect morning.trucks[0].at == plan.roads.dump
  while morning.trucks[0].task == :tip { morning.advance(1s, town, plan) }
  expect morning.progress.bags.in_trucks[0] == 0
  while morning.trucks[0].task is :drive(_, :to_tour) { morning.advance(1s, town, plan) }
  expect morning.trucks[0].task == :drive(next, :collecting)
}

test "the forecast is exact, however long the frames are" {
  (town, _, plan) = first_town()
  frame = each(1499ms, 7m)
  var morning = Morning(town, plan)
  while not morning.is_over() { morning.advance(frame, town, plan) }
  expect morning.worked_until == Morning.forecast(town, plan).worked_until
}

test "trucks that are cut off wait with their loads, and finish once a bridge opens" {
  (town, layout, plan) = first_town()
  cut_off = Plan(town, with_bridges_closed(town, layout))
  var morning = Morning(town, plan)
  morning.advance(30m, town, plan)
  morning.change_plan(town, plan, cut_off)
  morning.advance(12h, town, cut_off)
  expect morning.trucks.count(truck => truck.task == :stranded) == 3
  expect morning.is_over() and morning.progress.bags.in_trucks.count(load => load > 0) == 3

  morning.change_plan(town, cut_off, plan)
  morning.advance(12h, town, plan)
  expect morning.bags_left() == 0
}

type Edit = paint(district: District, x: i8, y: i8) | alley(u8) | bridge(u8) | dump(u8)

fn edited(town: Town, take layout: Layout, change: Edit) -> Layout {
  bridges = town.streets_of_kind(:bridge)
  match change {
    :paint(district, x, y) => layout.paint(town, district, vec2(F32(x), F32(y)) * 9, 300)
    :alley(block) => layout.toggle(town, town.blocks[block].alleys[0])
    :bridge(k) => layout.toggle(town, bridges[Int(k) % bridges.size])
    :dump(block) => layout.move_dump(town, block)
  }

  layout
}

type FewEdits = List<(Edit, u8)> where it.size <= 5

test "whatever is changed while they work, no truck jumps and no street is missed" (
  edits: FewEdits,
) {
  set_time_limit(120s)
  var (town, layout, plan) = first_town()
  var morning = Morning(town, plan)
  for (change, minutes) in edits {
    // No street is driven in ten seconds, so this sees each one that a truck turns into.
    for _ in 0..Int(minutes) * 6 {
      before = morning.trucks.map(truck => (truck.task, truck.at))
      morning.advance(10s, town, plan)
      for k, truck in morning.trucks {
        if truck.task != before[k].0 and truck.task is :drive(leg, _) {
          expect leg.from == before[k].1 and layout.is_open[leg.street]
        }
      }
    }

    layout = edited(town, layout, change)
    before = replace(edit plan, Plan(town, layout))
    morning.change_plan(town, before, plan)
  }

  morning.advance(100h, town, plan)
  expect morning.is_over()
  for leg in plan.roads.streets {
    truck = morning.trucks[Int(layout.district_of[leg.street])]
    if plan.roads.served.has(leg.from) and truck.task != :stranded {
      expect morning.progress.bags.on_curbs[leg.street] == 0
    }
  }
}
