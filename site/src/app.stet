// The page, and the clock that drives it.
import router
import widgets/shortcuts
import widgets/toasts
import widgets/tooltips
import ./commands { all_commands, carry_out }
import ./game
import ./viewpoint
import ./views/map { TownMap }
import ./views/panel { Panel }

task keep_time {
  var last_frame = await Window.next_frame()
  loop {
    now = await Window.next_frame()

    // A hidden tab gets no frames, so the gap is limited.
    gap = Duration.from_ms((now.round() - last_frame.round()).to_int_clamped(0, 100))
    last_frame = now
    game.pass_time(gap)
    viewpoint.pass_time(gap)
  }
}

task warn_before_leaving {
  run while game.has_made_changes

  await router.ask_before_leaving("Leave, and lose your changes to the town?")
}

view Page() {
  var keys = shortcuts.Listener()

  <main
    class="dark"
    on.keydown={if @keys.press(event, all_commands()) is some(order) { carry_out(order) }}
  >
    <Panel/>
    <TownMap/>
    <toasts.ToastList/>
    <tooltips.Tooltips/>
  </main>
}
