test "closing an alley takes its paint away" {
  town = Town(1)
  alley = town.blocks[40].alleys[0]
  (closed, open) = (Layout(town), Layout(town).toggled(town, alley))
  morning = Morning.forecast(town, Plan(town, open))
  for (layout, is_painted) in [(open, true), (closed, false)] {
    marks = marks_of(town, layout, Plan(town, layout), morning)
    expect is_painted
      == marks.any(line => (line.from.mix(line.to, 0.5) - town.middle_of(alley)).length() < 1)
  }
}

test "a truck's dotted line outlasts a change that doesn't concern it" {
  town = Town(1)
  var layout = Layout(town)
  before = Plan(town, layout)
  var morning = Morning(town, before)
  dotted = detours(town, morning)
  layout.paint(town, :lime, town.blocks[layout.dump].center, 100)
  morning.change_plan(town, before, Plan(town, layout))
  expect dotted.size > 2 and detours(town, morning).size == dotted.size
}
