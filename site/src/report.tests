import shading { Vec2 }
import ./rounds/progress { Progress }
import ./testing/layouts { random_layout }
import ./testing/models { meters_from }
import ./town/layout { Layout }
import ./town/ring { Ring }
import ./town/town { town_count }

expect clock_text(6h + 5m + 59s) == "6:05"
expect clock_text(25h) == "25:00"
expect verdict(12h + 59s, 0) == "Every street by noon"
expect verdict(12h + 1m, 0) == "1 minute late"
expect verdict(11h, 1200) == "1,200 bags cut off"
expect change_text(-1200) == "1,200 m less doubling back"
expect change_text(5) == "5 m more doubling back"

fn ending(was: Duration, was_left: Int, ends_at: Duration, bags_left: Int) -> Text {
  ending_text(
    Report { scores: [], ends_at: was, bags_left: was_left },
    Report { scores: [], ends_at, bags_left },
  )
}

test ending {
  12h + 59s, 0, 12h, 0      => "Last truck done at 12:00, no sooner"
  12h, 0, 12h - 1ms, 0      => "Last truck done at 11:59, 1 minute sooner"
  12h + 59s, 0, 12h + 2m, 0 => "Last truck done at 12:02, 2 minutes later"
  13h, 0, 11h, 1200         => "Last truck done at 11:00, 1,200 bags cut off"
  11h, 1200, 10h, 1200      => "Last truck done at 10:00, 1,200 bags cut off"
  11h, 1200, 13h, 0         => "Last truck done at 13:00, no bags cut off"
}

test "one truck with the whole town isn't said to be done the same evening" {
  town = Town(1)
  var layout = Layout(town)
  layout.paint(town, :sky, Ring(Vec2.zero(), 5000))
  ends_at = Report(town, Plan(town, layout)).ends_at
  expect verdict(ends_at, 0) == "1,816 minutes late"
  expect clock_text(ends_at) == "42:16"
}

test "any time that's shown is as far from 12:00 as the verdict says" (ms: u32) {
  time = Duration.from_ms(ms)
  shown = clock_text(time).split(':').list().filter_map(part => part.to_int())
  expect shown is [_, 0..=59]
  expect (shown[0] - 12) * 60 + shown[1] == minutes_late(time)
}

test "in every town, each truck has its own streets' bags, and minutes that add up to its Done time" {
  set_time_limit(2m)
  town = Town(each(1..=town_count))
  layout = if each(false, true) { random_layout(town, town.number) } else { Layout(town) }
  report = Report(town, Plan(town, layout))
  (put_out, from_dump) =
    (Progress(town).bags.on_curbs, meters_from(layout.dump_gate(town), town, layout))
  reached =
    town.streets_of_kind(:road).filter(road => from_dump[town.streets[road].from] is not none)
  for k, score in report.scores {
    own = reached.filter(road => layout.district_of[road] == District.all[k])
    expect score.bags == own.sum(road => put_out[road])
    if score.done_at is some(time) {
      expect clock_text(6h + 1m * score.timesheet.minutes().sum()) == clock_text(time)
    }
  }

  expect report.scores.sum(score => score.bags) + report.bags_left == 100_000
}
