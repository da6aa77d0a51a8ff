import test_tabs
import ../testing/page { open_town }
import ../testing/picture { color_at, draw_frame }
import ../town/layout { Layout }

test "more gulls come as the heap grows, and they stay near it" {
  (dump, look) = (vec2(500, -200), Look(9, each(0, 1000), 1, 1))
  expect gulls(dump, 100_000, look).size > 10 * gulls(dump, 0, look).size
  expect gulls(dump, 100_000, look).all(line => (line.from - dump).length() < 210)
}

test "boats never run aground" {
  town = Town(each(1..=10))
  for seconds in 0..1000 by 20 {
    for line in boats(town, Look(9, F32(seconds), 1, 1)) {
      expect town.junctions.all(junction => (junction - line.from).length() > 60)
    }
  }
}

test "the page draws them" with test_tabs {
  set_time_limit(5m)
  (tab, town) = (open_town(), Town(1))
  draw_frame(tab)

  // By now the page has been open for four tenths of a second.
  look = Look(6, 0.4, 2.5, 2.5)
  cabins = boats(town, look).chunks(7).list().map(boat => boat[6].from)
  expect color_at(tab, cabins[1]).r > 120
  wing = gulls(town.blocks[Layout(town).dump].center, 0, look).last() else panic("there are gulls")
  expect color_at(tab, wing.from).g > 150
}
