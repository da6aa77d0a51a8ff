test "bags are shared out by the length of each curb" {
  expect Bags([100, 0, 300], 1).on_curbs == [25_000, 0, 75_000]
  expect Bags([7, 7, 7], 1).on_curbs == [33_333, 33_333, 33_334]
}

test "a truck takes no more than is there, and no more than fits" {
  var bags = Bags([1, 999], 2)
  bags.pick_up(0, 1, 500)
  expect bags.on_curbs == [0, 99_900] and bags.in_trucks == [0, 100]
  bags.pick_up(1, 1, 50_000)
  expect bags.on_curbs == [0, 96_400] and bags.in_trucks == [0, 3_600]
}

test "a truck tips no more than it holds" {
  var bags = Bags([1], 1)
  bags.pick_up(0, 0, 30)
  bags.tip(0, 20)
  expect bags.in_trucks == [10] and bags.at_dump == [20]
  bags.tip(0, 20)
  expect bags.in_trucks == [0] and bags.at_dump == [30]
}

test "a big truck takes 6,000 bags, and the others no more than before" {
  var bags = Bags([1], 2)
  bags.set_body(0, :big)
  for truck in 0..2 { bags.pick_up(0, truck, 50_000) }
  expect bags.in_trucks == [6_000, 3_600]
}
