import ../testing/layouts { random_layout, toggled }
import ../testing/run { Run }
import ../town/layout { Layout }
import ../town/ring { Ring }

fn Run.marks(self) -> List<Line> { marks_of(@town, @plan, @morning) }

fn is_along(line: Line, street: Size, town: Town) -> Bool {
  (line.from.mix(line.to, 0.5) - town.middle_of(street)).length() < 1
}

test "closing an alley takes its paint away, while the morning is under way" {
  town = Town(1)
  alley = town.blocks[40].alleys[0]
  (closed, open) = (Layout(town), toggled(town, Layout(town), alley))
  var run = Run.laid_out(town, open)
  run.play(run.forecast().clock - run.morning.clock - 1ms)
  for (layout, is_painted) in [(open, true), (closed, false)] {
    run.change_to(layout)
    expect is_painted == run.marks().any(line => is_along(line, alley, town))
  }
}

test "paint that went with a closed alley doesn't come back when the morning ends" {
  town = Town(1)
  alley = town.blocks[40].alleys[0]
  var run = Run.laid_out(town, toggled(town, Layout(town), alley))
  while not run.morning.progress.is_taken[alley] { run.play(1m) }
  run.change_to(Layout(town))
  run.play(24h)
  expect not run.marks().any(line => is_along(line, alley, town))
}

test "a finished morning shows its paint on just the streets that are open, on any layout" {
  set_time_limit(2m)
  town = Town(each(1..=20))
  var layout = Layout(town)
  for block in town.blocks[..40] { layout.toggle(town, block.alleys[0]) }
  var run = Run.laid_out(town, layout)
  run.play(4h)
  for block in town.blocks[..20] { layout.toggle(town, block.alleys[0]) }
  run.change_to(layout)
  run.play(24h)
  marks = run.marks()
  for street in town.streets_of_kind(:alley) {
    (from, to) = town.ends_of(street)
    expect layout.is_open[street] == marks.any(
      line => [(from, to), (to, from)].any(
        ((start, end)) => line.from == start and (line.to - end).length() < 1
      )
    )
  }

  later = random_layout(town, town.number)
  run.change_to(later)
  paint = paint_in(run.marks())
  expect paint.size
    == run.morning.progress.stripes.count(stripe => later.is_open[stripe.leg.street])
  expect paint.all(line => later.open_streets(town).any(leg => is_along(line, leg.street, town)))

  run.change_to(layout)
  expect run.marks() == marks
}

fn paint_in(marks: [Line]) -> List<Line> {
  marks.filter(line => line.radius == 5 or line.radius == 6)
}

test "a truck's dotted line outlasts a change that doesn't concern it" {
  var run = Run(1)
  dotted = detours(run.town, run.morning)
  run.paint(:lime, Ring(run.town.blocks[run.layout.dump].center, 100))
  expect dotted.size > 2 and detours(run.town, run.morning).size == dotted.size
}
