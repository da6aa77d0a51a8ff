// Works out what a tool would change, before it's used.
import ./game
import ./report { Report, Score }
import ./routes/change { Change }
import ./routes/plan { Plan }
import ./tools { Proposal }
import ./town/layout { District, Layout }
import ./town/town { TownNumber }

// What a proposal would do to a town that's laid out as it was `before`.
pub data Preview {
  town: TownNumber,
  before: Layout,
  proposal: Proposal,
  change: Change,
  report: Report,
}

pub fn Preview.cuts_off_more(self) -> Bool { @report.cuts_off_more_than(game.report) }

// One is of what the user is pointing at, and the other is of the alley that a search is trying.
var pointed: Preview? = none
var searched: Preview? = none

pub live current = up_to_date()

pub fn show_searched(take tried: Preview?) { @searched = tried }

fn up_to_date() -> Preview? {
  is_searching = @searched is not none and tools.tool == :alley
  shown = try if is_searching { @searched } else { @pointed }
  is_wanted = is_searching or shown.proposal == tools.proposal
  if is_wanted and shown.town == game.town.number and shown.before == game.layout {
    shown
  } else {
    none
  }
}

// How a truck would do with the change that's on show, if its Done would read differently.
pub fn new_score(truck: District) -> Score? {
  score = (try @current).report.scores[Int(truck)]
  if score.done_text() == game.report.scores[Int(truck)].done_text() { none } else { score }
}

task follow_pointer {
  restart on tools.proposal, game.layout

  @pointed = none
  proposal = tools.proposal else return

  // Planning takes a frame or two, so it waits for the pointer to settle.
  await sleep(60ms)
  @pointed = preview_of(proposal)
}

pub fn preview_of(proposal: Proposal) -> Preview {
  plan = Plan(game.town, tools.layout_after(proposal))
  Preview {
    town: game.town.number,
    before: game.layout,
    proposal,
    change: Change.between(game.town, game.plan, plan),
    report: Report(game.town, plan),
  }
}
