import ../helpers { random_layout }

test "closing an alley takes its paint away, until the morning has ended" {
  town = Town(1)
  alley = town.blocks[40].alleys[0]
  (closed, open) = (Layout(town), Layout(town).toggled(town, alley))
  plan = Plan(town, open)
  var morning = Morning(town, plan)
  morning.advance(Morning.forecast(town, plan).clock - morning.clock - 1ms, town, plan)
  for (layout, is_painted) in [(open, true), (closed, false)] {
    marks = marks_of(town, layout, Plan(town, layout), morning)
    expect is_painted
      == marks.any(line => (line.from.mix(line.to, 0.5) - town.middle_of(alley)).length() < 1)
  }
}

test "paint that went with a closed alley doesn't come back when the morning ends" {
  town = Town(1)
  alley = town.blocks[40].alleys[0]
  (closed, open) = (Layout(town), Layout(town).toggled(town, alley))
  (before, plan) = (Plan(town, open), Plan(town, closed))
  var morning = Morning(town, before)
  while not morning.progress.is_taken[alley] { morning.advance(1m, town, before) }
  morning.change_plan(town, before, plan)
  morning.advance(24h, town, plan)
  marks = marks_of(town, closed, plan, morning)
  expect not marks.any(line => (line.from.mix(line.to, 0.5) - town.middle_of(alley)).length() < 1)
}

test "a morning with every bag at the dump shows the same paint on any layout" {
  town = Town(each(1..=20))
  var driven = Layout(town)
  for block in town.blocks[..10] { driven.toggle(town, block.alleys[0]) }
  plan = Plan(town, driven)
  morning = Morning.forecast(town, plan)
  expect marks_of(town, random_layout(town, town.number), plan, morning)
    == marks_of(town, driven, plan, morning)
}

test "a truck's dotted line outlasts a change that doesn't concern it" {
  town = Town(1)
  var layout = Layout(town)
  before = Plan(town, layout)
  var morning = Morning(town, before)
  dotted = detours(town, morning)
  layout.paint(town, :lime, town.blocks[layout.dump].center, 100)
  morning.change_plan(town, before, Plan(town, layout))
  expect dotted.size > 2 and detours(town, morning).size == dotted.size
}
