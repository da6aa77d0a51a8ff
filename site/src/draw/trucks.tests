import ../routes/plan { Plan }
import ../town/layout { Layout }

test "trucks that are done park around the dump, apart from each other" {
  town = Town(1)
  layout = Layout(town)
  var figures = List<Figure>()
  follow(edit figures, Morning.forecast(town, Plan(town, layout)), town, layout.dump)
  expect figures.size == 6
  for figure in figures {
    expect (figure.at - town.blocks[layout.dump].center).length() < 100
    expect figures.count(other => (other.at - figure.at).length() < 28) == 1
  }
}
