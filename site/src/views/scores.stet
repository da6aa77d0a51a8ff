// The table of how each truck does.
import fields
import extra/data_table
import ../game
import ../preview
import ../report { Score, meters_text, minutes_late }
import ../tools
import ../town/layout { District }
import ../viewpoint
import ./bars { PartsLegend, Scale, TruckMorning }

data Row { truck: District, odd: Int, repeats: Int, done_ms: Int }
Row is fields.Fields

fn rows() -> List<Row> {
  District.all.map(truck => {
    score = game.report.scores[Int(truck)]
    Row {
      truck,
      odd: score.odd_junctions,
      repeats: score.doubling_back,
      done_ms: score.done_at?.ms() else 0,
    }
  })
}

pub view Scores() {
  live columns = [
    data_table.column("truck", "Truck", sortable: false),
    data_table.column("odd", "Odd", numeric: true),
    data_table.column("repeats", "Repeats", numeric: true),
    data_table.column("done_ms", "Done", numeric: true),
    data_table.column("big", "Big truck", has_data: false),
    data_table.column("morning", "Morning", has_data: false),
  ]
  live table = data_table.table(rows(), row => row.truck.name, @columns)

  <data_table.Table table={@table} label="Trucks" cards={false} class="scores">
    view header(index, column) {
      if column.field == "morning" {
        <th scope="col"><Scale/></th>
      } else if column.field == "big" {
        <th scope="col"><span class="sr-only">{column.label}</span></th>
      } else {
        <data_table.Header table={@table} index={index} column={column}/>
      }
    }
    view cell(row, field) {
      match field {
        "truck" => <FollowButton truck={row.truck}/>
        "big" => <BigButton truck={row.truck}/>
        "morning" => <TruckMorning truck={row.truck}/>
        "done_ms" => <Done truck={row.truck}/>
        _ if row.done_ms == 0 => "–"
        "odd" => "{row.odd}"
        else => <span class="repeats">
          <Difference
            meters={game.last_change.map(last => last.change.meters[Int(row.truck)]) else 0}
          />
          {meters_text(row.repeats)}
        </span>
      }
    }
  </data_table.Table>
  <PartsLegend/>
}

view Done(truck: District) {
  <Time score={game.report.scores[Int(truck)]} class="done"/>
  if preview.new_score(truck) is some(score) {
    <span class="arrow">"→"</span>
    <Time score={score} class="new-done"/>
  }
}

view Time(score: Score, ...span) {
  <span class.warning={score.done_at is some(time) and minutes_late(time) > 0} ...>
    {score.done_text()}
  </span>
}

view FollowButton(truck: District) {
  live is_followed = viewpoint.aim == :truck(truck)

  <button
    class="plain truck {truck.name}"
    aria-label="Follow {truck.label}"
    data-tip="Follow this truck"
    aria-pressed={@is_followed}
    on.click={viewpoint.aim_at(if @is_followed { :whole_town } else { :truck(truck) })}
  >
    {truck.label}
  </button>
}

view BigButton(truck: District) {
  <button
    class="small big {truck.name}"
    aria-label="Big truck for {truck.label}"
    aria-pressed={game.layout.big_truck == truck}
    on.click={tools.toggle_big_truck(truck)}
  >
    "Big"
  </button>
}

// How much the last change added to some doubling back, or took off it. Less is no gain if it came
// from cutting off bags.
pub view Difference(meters: Int) {
  if meters < 0 {
    <small class="difference" class.success={game.last_change?.cut_off_more != true}>
      "−{(-meters).with_commas()}"
    </small>
  }
  if meters > 0 {
    <small class="difference danger">"+{meters.with_commas()}"</small>
  }
}
