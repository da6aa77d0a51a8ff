// The bars that show where each truck's morning goes.
import ../game
import ../preview
import ../rounds/morning { dawn, noon }
import ../rounds/timesheet { Part }
import ../town/layout { District }

// The scale that the bars share runs to a whole hour. It has room for noon and a preview's marks.
live latest = max(game.report.ends_at, preview.current?.report.ends_at else noon)
live scale_end = (max(@latest, noon) + 1m).round_up(1h)

fn percent_of(time: Duration) -> F64 { 100.0 * F64(time.ms()) / F64((@scale_end - dawn).ms()) }

pub view Scale() {
  <div class="scale">
    <span class="sr-only">"Its morning, from "</span>
    <span>"6:00"</span>
    <span aria-hidden="true" class="noon" style.left="{percent_of(noon - dawn)}%">"Noon"</span>
  </div>
}

// The minutes are written out under the bar, so that they can be read without pointing at it.
pub view TruckMorning(truck: District) {
  live minutes = game.report.scores[Int(truck)].timesheet.minutes()
  score = game.report.scores[Int(truck)]
  has_tour = score.done_at is not none

  <div class="track">
    if has_tour {
      <div class="bar">
        for part in Part.all {
          count = @minutes[Int(part)]
          <span
            class="part-{part.name}"
            style.width="{percent_of(1m * count)}%"
            data-tip="{part.label}: {count.with_noun("minute", "minutes")}"
          ></span>
        }
      </div>
    }
    <span class="noon" style.left="{percent_of(noon - dawn)}%"></span>
    if preview.new_score(truck)?.done_at is some(time) {
      <span class="new-mark" style.left="{percent_of(time.round_down(1m) - dawn)}%"></span>
    }
  </div>
  <div class="figures">
    if has_tour {
      <span class="haul">
        "{score.bags.with_commas()} bags, {score.timesheet.loads.with_noun("load", "loads")}"
      </span>
      <ul class="parts" aria-label="Minutes">
        for part in Part.all {
          <li class="part-{part.name}">
            <span class="sr-only">"{part.label}: "</span>
            <span class="minutes">"{@minutes[Int(part)]}"</span>
          </li>
        }
      </ul>
    } else {
      <span class="haul">"– bags, – loads"</span>
    }
  </div>
}

pub view PartsLegend() {
  <ul class="parts parts-legend" aria-label="Parts of a morning">
    <li>"In minutes:"</li>
    for part in Part.all { <li class="part-{part.name}">{part.label}</li> }
  </ul>
}
