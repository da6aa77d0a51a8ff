// The panel beside the map, which has the clock, the count of bags and the plan's figures.
import icons { Icon }
import ../game { Speed }
import ../report { clock_text, is_success, meters_text, verdict }
import ../search
import ../tools
import ./help { Legend }
import ./scores { Difference, Scores }

pub view Panel() {
  <aside>
    <hgroup>
      <h1>"Every Street by Noon"</h1>
      <p>"Six trucks, a hundred thousand bags, and too much doubling back."</p>
    </hgroup>
    <section aria-label="This morning"><Clock/><BagCounts/></section>
    <section aria-label="The plan"><Forecast/><Scores/><PlanButtons/></section>
    <section><Legend/></section>
  </aside>
}

view Clock() {
  live time = clock_text(game.morning.clock)

  <div class="row">
    <span class="clock" role="timer">{@time}</span>
    <button
      class="ghost icon end"
      aria-label="Restart the morning"
      data-tip="Restart the morning"
      on.click={game.restart_morning()}
    >
      <Icon name={icons.sunrise}/>
    </button>
    <button
      class="ghost icon"
      aria-label={if game.is_paused { "Play" } else { "Pause" }}
      on.click={game.toggle_pause()}
    >
      <Icon name={if game.is_paused { icons.play } else { icons.pause }}/>
    </button>
    <div class="segmented" role="group" aria-label="Speed">
      for speed in Speed.all {
        <button class="small" aria-pressed={speed == game.speed} on.click={game.set_speed(speed)}>
          {speed.label}
        </button>
      }
    </div>
  </div>
}

view BagCounts() {
  live counts = [
    ("On curbs", game.morning.progress.bags.on_curbs.sum()),
    ("In trucks", game.morning.progress.bags.in_trucks.sum()),
    ("At the dump", game.morning.progress.bags.at_dump.sum()),
  ]

  <div class="bag-bar">
    for k, (_, count) in @counts key k { <div style.width="{F64(count) / 1000.0}%"></div> }
  </div>
  <dl class="bag-counts">
    for k, (label, count) in @counts key k {
      <div><dt>{label}</dt><dd>{count.with_commas()}</dd></div>
    }
  </dl>
}

view Forecast() {
  (ends_at, bags_left) = (game.report.ends_at, game.report.bags_left)

  <div class="row">
    <h2>"A full morning on this plan"</h2>
    <span
      class="badge end verdict"
      class.success={is_success(ends_at, bags_left)}
      class.warning={not is_success(ends_at, bags_left)}
    >
      {verdict(ends_at, bags_left)}
    </span>
  </div>
  <dl class="forecast">
    <div>
      <dt>"Doubling back"</dt>
      <dd>
        {meters_text(game.report.doubling_back())}
        <Difference meters={game.last_change?.change.meters.sum() else 0}/>
      </dd>
    </div>
    <div><dt>"Last truck done"</dt><dd>{clock_text(ends_at)}</dd></div>
  </dl>
}

view PlanButtons() {
  <div class="row">
    <button class="primary" aria-busy={search.find_alley.running} on.click={search.find_alley()}>
      "Find an alley"
    </button>
    <button on.click={tools.go_to_next_town()}>"Next town"</button>
    <button
      class="ghost icon end"
      aria-label="Undo"
      data-tip="Undo"
      disabled={not game.history.can_undo()}
      on.click={tools.undo()}
    >
      <Icon name={icons.undo_2}/>
    </button>
    <button
      class="ghost icon"
      aria-label="Redo"
      data-tip="Redo"
      disabled={not game.history.can_redo()}
      on.click={tools.redo()}
    >
      <Icon name={icons.redo_2}/>
    </button>
  </div>
}
