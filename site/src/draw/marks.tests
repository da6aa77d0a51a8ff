test "closing an alley takes its paint away" {
  town = Town(1)
  alley = town.blocks[40].alleys[0]
  (closed, open) = (Layout(town), Layout(town).toggled(town, alley))
  morning = Morning.forecast(town, Plan(town, open))
  for (layout, is_painted) in [(open, true), (closed, false)] {
    marks = marks_of(town, layout, Plan(town, layout), morning)
    expect is_painted
      == marks.any(line => (line.from.mix(line.to, 0.5) - town.middle_of(alley)).length() < 1)
  }
}
