// The page's state: the town, what the user has decided about it, and the morning that's under way.
import extra/undo
import ./report { Report }
import ./rounds/morning { Morning }
import ./routes/change { Change }
import ./routes/plan { Plan }
import ./town/layout { District, Layout }
import ./town/town { Town, TownNumber, town_count }

// How long the finished town is on show before the next morning begins.
const evening = 10s

// At the usual speed, six hours pass in four minutes.
pub table Speed | label: Str | time_scale: Int {
  slow          | "¼×"       | 22
  usual         | "1×"       | 90
  fast          | "4×"       | 360
  rush          | "16×"      | 1440
}

// What Undo goes back to.
pub data Step { town: TownNumber, layout: Layout }

// `made_at` is the `time_open` at which it was made.
pub data LastChange { change: Change, cut_off_more: Bool, made_at: Duration }

pub var town = Town(1)
pub var layout = Layout(@town)
pub var plan = Plan(@town, @layout)
pub var report = Report(@town, @plan)
pub var morning = first_morning(@town, @plan)
pub var last_change: LastChange? = none
pub var speed = Speed.usual
pub var is_paused = false
pub var history = undo.History<Step>.new(max_steps: 200)
pub var has_made_changes = false
var time_since_stopped = 0s

// The real time for which the page has been on show, paused or not.
pub var time_open = 0s

// What's proved of a plan only helps if the page plans again after each change.
tested claim @plan.roads.streets.size == @layout.is_open.count(is_open => is_open)
tested claim @plan.roads.dump == @layout.dump_gate(@town)

tested claim District.all.all(
  district => @plan.tour(district).passes.all(
    pass => @layout.is_open[pass.leg.street]
      and (pass.is_repeat or @layout.district_of[pass.leg.street] == district)
  )
)

// The page opens with the trucks already at work, so that there's paint to see.
fn first_morning(in_town: Town, on_plan: Plan) -> Morning {
  var first = Morning(in_town, on_plan)
  first.advance(55m, in_town, on_plan)
  first
}

pub fn pass_time(real_time: Duration) {
  @time_open += real_time
  if @is_paused { return }
  if @morning.has_stopped() {
    @time_since_stopped += real_time
    if @time_since_stopped >= evening { restart_morning() }
  } else {
    @time_since_stopped = 0s
    @morning.advance(real_time * @speed.time_scale, @town, @plan)
  }
}

pub fn change_layout(changed: Layout) {
  if changed == @layout { return }
  @history.record(current_step())
  (@layout, @has_made_changes) = (changed, true)
  plan_again()
}

pub fn go_to_next_town() {
  @history.record(current_step())
  next = Town(@town.number % town_count + 1)
  enter(next, Layout(next))
}

pub fn undo_change() {
  var step = current_step()
  if @history.undo(edit step) { return_to(step) }
}

pub fn redo_change() {
  var step = current_step()
  if @history.redo(edit step) { return_to(step) }
}

fn current_step() -> Step { Step { town: @town.number, layout: @layout } }

fn return_to(step: Step) {
  if step.town != @town.number { return enter(Town(step.town), step.layout) }
  @layout = step.layout
  plan_again()
}

fn plan_again() {
  before = replace(edit @plan, Plan(@town, @layout))
  earlier = replace(edit @report, Report(@town, @plan))
  @last_change = LastChange {
    change: Change.between(@town, before, @plan),
    cut_off_more: @report.cuts_off_more_than(earlier),
    made_at: @time_open,
  }

  @morning.change_plan(@town, before, @plan)
}

fn enter(new_town: Town, its_layout: Layout) {
  (@town, @layout) = (new_town, its_layout)
  @plan = Plan(@town, @layout)
  @report = Report(@town, @plan)
  @last_change = none
  restart_morning()
}

pub fn restart_morning() {
  (@morning, @time_since_stopped) = (Morning(@town, @plan), 0s)
}

pub fn toggle_pause() { @is_paused = not @is_paused }

pub fn set_speed(chosen: Speed) { (@speed, @is_paused) = (chosen, false) }
