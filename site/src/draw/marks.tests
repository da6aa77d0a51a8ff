import ../helpers { random_layout }
import ../town/layout { Layout }
import ../town/ring { Ring }

test "closing an alley takes its paint away, while the morning is under way" {
  town = Town(1)
  alley = town.blocks[40].alleys[0]
  (closed, open) = (Layout(town), Layout(town).toggled(town, alley))
  plan = Plan(town, open)
  var morning = Morning(town, plan)
  morning.advance(Morning.forecast(town, plan).clock - morning.clock - 1ms, town, plan)
  for (layout, is_painted) in [(open, true), (closed, false)] {
    changed = Plan(town, layout)
    morning.change_plan(town, plan, changed)
    marks = marks_of(town, changed, morning)
    expect is_painted
      == marks.any(line => (line.from.mix(line.to, 0.5) - town.middle_of(alley)).length() < 1)
  }
}

test "paint that went with a closed alley doesn't come back when the morning ends" {
  town = Town(1)
  alley = town.blocks[40].alleys[0]
  (closed, open) = (Layout(town), Layout(town).toggled(town, alley))
  (before, plan) = (Plan(town, open), Plan(town, closed))
  var morning = Morning(town, before)
  while not morning.progress.is_taken[alley] { morning.advance(1m, town, before) }
  morning.change_plan(town, before, plan)
  morning.advance(24h, town, plan)
  marks = marks_of(town, plan, morning)
  expect not marks.any(line => (line.from.mix(line.to, 0.5) - town.middle_of(alley)).length() < 1)
}

test "a finished morning shows its paint on just the streets that are open, on any layout" {
  set_time_limit(2m)
  town = Town(each(1..=20))
  var layout = Layout(town)
  for block in town.blocks[..40] { layout.toggle(town, block.alleys[0]) }
  at_dawn = Plan(town, layout)
  var morning = Morning(town, at_dawn)
  morning.advance(4h, town, at_dawn)
  for block in town.blocks[..20] { layout.toggle(town, block.alleys[0]) }
  plan = Plan(town, layout)
  morning.change_plan(town, at_dawn, plan)
  morning.advance(24h, town, plan)
  marks = marks_of(town, plan, morning)
  for street in town.streets_of_kind(:alley) {
    (from, to) = town.ends_of(street)
    expect layout.is_open[street] == marks.any(
      line => [(from, to), (to, from)].any(
        ((start, end)) => line.from == start and (line.to - end).length() < 1
      )
    )
  }

  later = random_layout(town, town.number)
  changed = Plan(town, later)
  morning.change_plan(town, plan, changed)
  expect paint_in(marks_of(town, changed, morning)).size
    == morning.progress.stripes.count(stripe => later.is_open[stripe.leg.street])
  expect paint_in(marks_of(town, changed, morning)).all(
    line => later.open_streets(town)
      .any(leg => (line.from.mix(line.to, 0.5) - town.middle_of(leg.street)).length() < 1)
  )

  morning.change_plan(town, changed, plan)
  expect marks_of(town, plan, morning) == marks
}

fn paint_in(marks: [Line]) -> List<Line> {
  marks.filter(line => line.radius == 5 or line.radius == 6)
}

test "a truck's dotted line outlasts a change that doesn't concern it" {
  town = Town(1)
  var layout = Layout(town)
  before = Plan(town, layout)
  var morning = Morning(town, before)
  dotted = detours(town, morning)
  layout.paint(town, :lime, Ring(town.blocks[layout.dump].center, 100))
  morning.change_plan(town, before, Plan(town, layout))
  expect dotted.size > 2 and detours(town, morning).size == dotted.size
}
