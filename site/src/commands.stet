// What the keyboard can do.
import widgets/shortcuts { Command }
import ./game
import ./input
import ./search
import ./tools { Tool }
import ./town/layout { District }

pub type Order = choose(Tool) | drop_stroke | find_alley | pause | restart | undo | redo

pub fn all_commands() -> List<Command<Order>> {
  brushes = District.all.map(district => Command {
    id: Order.choose(:brush(district)),
    label: "Paint {district.label}",
    keys: "{Int(district) + 1}",
  })

  brushes + [
    Command { id: Order.choose(:alley), label: "Open alleys", keys: "a" },
    Command { id: Order.choose(:dump), label: "Move the dump", keys: "d" },
    Command { id: Order.drop_stroke, label: "Drop the stroke", keys: "escape" },
    Command { id: Order.find_alley, label: "Find an alley", keys: "f" },
    Command { id: Order.pause, label: "Pause or play", keys: "p" },
    Command { id: Order.restart, label: "Restart the morning", keys: "r" },
    Command { id: Order.undo, label: "Undo", keys: "mod+z" },
    Command { id: Order.redo, label: "Redo", keys: "mod+shift+z" },
  ]
}

pub fn carry_out(order: Order) {
  match order {
    :choose(tool) => tools.choose(tool)
    :drop_stroke => input.drop_stroke()
    :find_alley => search.find_alley()
    :pause => game.toggle_pause()
    :restart => game.restart_morning()
    :undo => tools.undo()
    :redo => tools.redo()
  }
}
