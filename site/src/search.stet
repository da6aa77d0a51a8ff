// Find an alley, which opens the alley that saves the most doubling back.
import widgets/toasts
import ./game
import ./preview { Preview, preview_of }
import ./report { found_alley_text, no_alley_text }
import ./tools

// Tries each alley between two odd junctions, one to a frame and in plain sight. It stops if the
// user changes anything, or starts to paint.
pub action find_alley() {
  skip if running

  tools.choose(:alley)
  layout = copy game.layout
  var best: Preview? = none, least = 0
  for street in promising_alleys() {
    tried = preview_of(:opening(street))
    if tried.change.meters.sum() < least { (best, least) = (tried, tried.change.meters.sum()) }
    preview.show_searched(tried)
    _ = await Window.next_frame()
    preview.show_searched(none)
    if game.layout != layout or tools.is_painting() { return }
  }

  found = best else return toasts.show(no_alley_text)
  message = found_alley_text(found.change, game.report, found.report)
  game.change_layout(tools.layout_after(found.proposal))
  toasts.show(message, kind: :success)
}

fn promising_alleys() -> List<Size> {
  game.town.streets_of_kind(:alley).filter(
    street => not game.layout.is_open[street]
      and game.plan.joins_odd_junctions(game.town.leg_along(street))
  )
}
