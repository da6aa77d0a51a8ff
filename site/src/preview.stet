// Works out what an alley or a bridge would change, before it's opened.
import widgets/toasts
import ./game
import ./report {
  Report, Score, change_text, ending_text, is_success, replacement_text, success_text,
}
import ./routes/change { Change }
import ./routes/plan { Plan }
import ./tools
import ./town/layout { District }
import ./town/town { TownNumber }

pub data Preview { town: TownNumber, street: Size, change: Change, report: Report }

pub fn Preview.cuts_off_more(self) -> Bool { @report.bags_left > game.report.bags_left }

var latest: Preview? = none

// Its streets' numbers would mean nothing in another town.
pub live current = if @latest?.town == game.town.number { @latest } else { none }

// How a truck would do with the change that's on show, if its Done would read differently.
pub fn new_score(truck: District) -> Score? {
  score = (try @current).report.scores[Int(truck)]
  if score.done_text() == game.report.scores[Int(truck)].done_text() { none } else { score }
}

task follow_pointer {
  restart on tools.hovered_opening, game.layout

  @latest = none
  street = tools.hovered_opening else return

  // Planning takes a frame or two, so it waits for the pointer to settle.
  await sleep(60ms)
  @latest = preview_of(street)
}

fn preview_of(street: Size) -> Preview {
  plan = Plan(game.town, game.layout.toggled(game.town, street))
  change = Change.between(game.town, game.plan, plan)
  Preview { town: game.town.number, street, change, report: Report(game.town, plan) }
}

// Tries each alley between two odd junctions, one to a frame and in plain sight, and opens the one
// that saves the most. It stops if the user changes anything, or starts to paint.
pub action find_alley() {
  skip if running

  tools.choose(:alley)
  layout = copy game.layout
  var best: Preview? = none, least = 0
  for street in promising_alleys() {
    tried = preview_of(street)
    if tried.change.meters.sum() < least { (best, least) = (tried, tried.change.meters.sum()) }
    @latest = tried
    _ = await Window.next_frame()
    @latest = none
    if game.layout != layout or tools.is_painting() { return }
  }

  found = best else return toasts.show("No alley between two odd junctions would help.")
  var message = "One new alley{replacement_text(found.change)}: {change_text(least)}."
  message += " {ending_text(game.report, found.report)}."
  if is_success(found.report.ends_at, found.report.bags_left) { message += " {success_text}." }
  game.change_layout(layout.toggled(game.town, found.street))
  toasts.show(message, kind: :success)
}

fn promising_alleys() -> List<Size> {
  game.town.streets_of_kind(:alley).filter(
    street => not game.layout.is_open[street]
      and game.plan.would_even_out(game.town.leg_along(street))
  )
}
