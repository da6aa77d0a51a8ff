// Where the town's bags are. Other modules can't write these counts, so however the trucks are
// driven, no bag is made or lost.

pub const total = 100_000

pub table Body | capacity: Int {
  ordinary     | 3_600
  big          | 6_000
}

// `on_curbs` has a count for each street, and the others have one for each truck.
pub type Bags {
  pub readonly on_curbs: List<Int>,
  pub readonly in_trucks: List<Int>,
  pub readonly at_dump: List<Int>,
  pub readonly bodies: List<Body>,
}
  claim @on_curbs.sum() + @in_trucks.sum() + @at_dump.sum() == 100_000
  claim every count in @on_curbs { count >= 0 }
  claim @bodies.size == @in_trucks.size
  claim every truck, load in @in_trucks {
    0 <= load <= if @bodies[truck] == :big { 6_000 } else { 3_600 }
  }
  claim every count in @at_dump { count >= 0 }

// Puts every bag out, sharing them among the streets by the length of their curbs.
pub fn Bags.new(curb_meters: [Size], truck_count: Size) -> Bags {
  require curb_meters.sum() > 0
  claim result.on_curbs.size == curb_meters.size and result.on_curbs.sum() == total
  claim every street, meters in curb_meters { meters > 0 or result.on_curbs[street] == 0 }

  all_meters: Int = curb_meters.sum()
  var on_curbs = List<Int>(), remainder = 0
  for street, meters in curb_meters {
    invariant 0 <= remainder < all_meters
    invariant on_curbs.sum() * all_meters + remainder == total * curb_meters[..street].sum()

    due = total * meters + remainder
    on_curbs.push(due / all_meters)
    remainder = due % all_meters
  }

  Bags {
    on_curbs,
    in_trucks: List.filled(truck_count, 0),
    at_dump: List.filled(truck_count, 0),
    bodies: List.filled(truck_count, Body.ordinary),
  }
}

// Gives a truck another body, which has to hold its load.
pub fn Bags.set_body(edit self, truck: Size, body: Body) {
  require @in_trucks[truck] <= body.capacity
  claim @bodies == (old @bodies).with_item_at(truck, body)
  claim @on_curbs == old @on_curbs and @in_trucks == old @in_trucks and @at_dump == old @at_dump

  @bodies[truck] = body
}

fn Bags.room_in(self, truck: Size) -> Int { @bodies[truck].capacity - @in_trucks[truck] }

// Moves bags from a curb to a truck: as many as are wanted, if they're there and they fit.
pub fn Bags.pick_up(edit self, street: Size, truck: Size, wanted: Size) {
  spec room = old @bodies[truck].capacity - old @in_trucks[truck]
  spec moved = min(wanted, min(old @on_curbs[street], room))
  claim @on_curbs == (old @on_curbs).with_item_at(street, old @on_curbs[street] - moved)
  claim @in_trucks == (old @in_trucks).with_item_at(truck, old @in_trucks[truck] + moved)
  claim @at_dump == old @at_dump and @bodies == old @bodies

  count = min(wanted, min(@on_curbs[street], @room_in(truck)))
  @on_curbs[street] -= count
  @in_trucks[truck] += count
}

// Moves bags from a truck to the dump: as many as are wanted, if it has them.
pub fn Bags.tip(edit self, truck: Size, wanted: Size) {
  spec moved = min(wanted, old @in_trucks[truck])
  claim @in_trucks == (old @in_trucks).with_item_at(truck, old @in_trucks[truck] - moved)
  claim @at_dump == (old @at_dump).with_item_at(truck, old @at_dump[truck] + moved)
  claim @on_curbs == old @on_curbs and @bodies == old @bodies

  count = min(wanted, @in_trucks[truck])
  @in_trucks[truck] -= count
  @at_dump[truck] += count
}
