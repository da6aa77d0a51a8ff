// Works out what a tool would change, before it's used.
import widgets/toasts
import ./game
import ./report {
  Report, Score, change_text, ending_text, is_success, replacement_text, success_text,
}
import ./routes/change { Change }
import ./routes/plan { Plan }
import ./tools { Proposal }
import ./town/layout { District, Layout }
import ./town/town { TownNumber }

// What a proposal would do to a town that's laid out as it was `before`.
pub data Preview {
  town: TownNumber,
  before: Layout,
  proposal: Proposal,
  change: Change,
  report: Report,
}

pub fn Preview.cuts_off_more(self) -> Bool { @report.bags_left > game.report.bags_left }

// One is of what the user is pointing at, and the other is of the alley that a search is trying.
var pointed: Preview? = none
var searched: Preview? = none

pub live current = up_to_date()

fn up_to_date() -> Preview? {
  is_searching = @searched is not none and tools.tool == :alley
  shown = try if is_searching { @searched } else { @pointed }
  is_wanted = is_searching or shown.proposal == tools.proposal
  if is_wanted and shown.town == game.town.number and shown.before == game.layout {
    shown
  } else {
    none
  }
}

// How a truck would do with the change that's on show, if its Done would read differently.
pub fn new_score(truck: District) -> Score? {
  score = (try @current).report.scores[Int(truck)]
  if score.done_text() == game.report.scores[Int(truck)].done_text() { none } else { score }
}

task follow_pointer {
  restart on tools.proposal, game.layout

  @pointed = none
  proposal = tools.proposal else return

  // Planning takes a frame or two, so it waits for the pointer to settle.
  await sleep(60ms)
  @pointed = preview_of(proposal)
}

fn preview_of(proposal: Proposal) -> Preview {
  plan = Plan(game.town, tools.layout_after(proposal))
  Preview {
    town: game.town.number,
    before: game.layout,
    proposal,
    change: Change.between(game.town, game.plan, plan),
    report: Report(game.town, plan),
  }
}

// Tries each alley between two odd junctions, one to a frame and in plain sight, and opens the one
// that saves the most. It stops if the user changes anything, or starts to paint.
pub action find_alley() {
  skip if running

  tools.choose(:alley)
  layout = copy game.layout
  var best: Preview? = none, least = 0
  for street in promising_alleys() {
    tried = preview_of(:opening(street))
    if tried.change.meters.sum() < least { (best, least) = (tried, tried.change.meters.sum()) }
    @searched = tried
    _ = await Window.next_frame()
    @searched = none
    if game.layout != layout or tools.is_painting() { return }
  }

  found = best else return toasts.show("No alley between two odd junctions would help.")
  var message = "One new alley{replacement_text(found.change)}: {change_text(least)}."
  message += " {ending_text(game.report, found.report)}."
  if is_success(found.report.ends_at, found.report.bags_left) { message += " {success_text}." }
  game.change_layout(tools.layout_after(found.proposal))
  toasts.show(message, kind: :success)
}

fn promising_alleys() -> List<Size> {
  game.town.streets_of_kind(:alley).filter(
    street => not game.layout.is_open[street]
      and game.plan.joins_odd_junctions(game.town.leg_along(street))
  )
}
