import ../town/town { town_count }

// A truck that couldn't take a whole street's bags would park, and leave the rest of its tour.
test "in every town, only roads have bags, and each one's fit in an empty truck" {
  town = Town(each(1..=town_count))
  for street, count in Progress(town).bags.on_curbs {
    expect if town.streets[street].kind == :road { 0 < count <= 3_600 } else { count == 0 }
  }
}
