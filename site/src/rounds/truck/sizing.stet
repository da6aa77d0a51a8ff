// Whether a truck is big or ordinary, and whether it has room for more.
part of truck

pub fn planned_body(district: District, big_truck: District?) -> Body {
  if big_truck == district { :big } else { :ordinary }
}

// Its load, and the rest of any street that it's collecting.
fn Truck.bags_taken_on(self, bags: Bags) -> Int {
  load = bags.in_trucks[Int(@district)]
  if @task is :drive(leg, :collecting) { load + bags.on_curbs[leg.street] } else { load }
}

spec fn Truck.can_finish_street(self, bags: Bags) -> Bool {
  body = bags.bodies.get(Int(@district)) else return false
  load = bags.in_trucks.get(Int(@district)) else return false
  :drive(leg, :collecting) = @task else return true
  bags.on_curbs.get(leg.street) is some(waiting) and load + waiting <= body.capacity
}

// Takes the body that the plan gives it, unless it has taken on more than that holds. Then it stays
// big until it has tipped.
pub fn Truck.refit(self, edit bags: Bags, plan: Plan) {
  spec is_big = plan.big_truck == @district or 3_600 < @bags_taken_on(old bags)
  claim if @can_finish_street(old bags) {
    @can_finish_street(bags) and (bags.bodies[Int(@district)] == :big) == is_big
  }

  body = planned_body(@district, plan.big_truck)
  if @bags_taken_on(bags) <= body.capacity { bags.set_body(Int(@district), body) }
}

// A truck is full once the next street's bags won't fit, so it never leaves a street half done.
// That goes by the plan, so one that's only big until it has tipped takes on no more.
fn Truck.has_room_for(self, pass: Pass, progress: Progress, plan: Plan) -> Bool {
  room = planned_body(@district, plan.big_truck).capacity - progress.bags.in_trucks[Int(@district)]
  pass.is_repeat or progress.bags.on_curbs[pass.leg.street] <= room
}
