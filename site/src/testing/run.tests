// A morning, with the town, the layout and the plan that the page would have beside it.
import shading { Vec2 }
import ../rounds/bags { Bags }
import ../rounds/morning { Morning }
import ../rounds/truck { Truck }
import ../routes/plan { Plan }
import ../town/layout { District, Layout }
import ../town/ring { Ring }
import ../town/town { Town, TownNumber }
import ./layouts { Edit, edited }

pub data Run { town: Town, layout: Layout, plan: Plan, morning: Morning }

// A town as it starts, at 6:00.
pub fn Run.new(number: TownNumber) -> Run {
  town = Town(number)
  Run.laid_out(town, Layout(town))
}

pub fn Run.laid_out(town: Town, layout: Layout) -> Run {
  plan = Plan(town, layout)
  morning = Morning(town, plan)
  Run { town, layout, plan, morning }
}

pub fn Run.change_to(edit self, layout: Layout) {
  @layout = layout
  before = replace(edit @plan, Plan(@town, layout))
  @morning.change_plan(@town, before, @plan)
}

pub fn Run.change(edit self, change: Edit) { @change_to(edited(@town, @layout, change)) }

pub fn Run.paint(edit self, district: District, ring: Ring) {
  var layout = copy @layout
  layout.paint(@town, district, ring)
  @change_to(layout)
}

pub fn Run.move_dump_to(edit self, place: Vec2) {
  @change(:dump(u16(@town.block_at(place) else panic("it's in a block"))))
}

pub fn Run.play(edit self, time: Duration) { @morning.advance(time, @town, @plan) }

pub fn Run.restart(edit self) { @morning = Morning(@town, @plan) }

// How a whole morning would end on the plan as it stands.
pub fn Run.forecast(self) -> Morning { Morning.forecast(@town, @plan) }

pub fn Run.bags(self) -> read Bags { @morning.progress.bags }

pub fn Run.truck(self, number: Int) -> read Truck { @morning.trucks[number] }
