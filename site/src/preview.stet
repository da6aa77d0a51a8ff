// Works out what the alley or bridge under the pointer would change, before it's clicked.
import ./game
import ./routes/change { Change }
import ./routes/plan { Plan }
import ./tools

pub data Preview { street: Size, change: Change }

pub var current: Preview? = none

task follow_pointer {
  restart on tools.hovered_opening, game.layout

  @current = none
  street = tools.hovered_opening else return

  // Planning takes a frame or two, so it waits for the pointer to settle.
  await sleep(60ms)
  @current = preview_of(street)
}

fn preview_of(street: Size) -> Preview {
  plan = Plan(game.town, game.layout.toggled(game.town, street))
  Preview { street, change: Change.between(game.town, game.plan, plan) }
}
