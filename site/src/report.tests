import shading { Vec2 }
import ./town/layout { Layout }

expect clock_text(6h + 5m + 59s) == "6:05"
expect clock_text(25h) == "25:00"
expect verdict(12h + 59s, 0) == "Every street by noon"
expect verdict(12h + 1m, 0) == "1 minute late"
expect verdict(11h, 1200) == "1,200 bags cut off"
expect change_text(-1200) == "1,200 m less doubling back"
expect change_text(5) == "5 m more doubling back"

test "one truck with the whole town isn't said to be done the same evening" {
  town = Town(1)
  var layout = Layout(town)
  layout.paint(town, :sky, Vec2.zero(), 5000)
  ends_at = Report(town, Plan(town, layout)).ends_at
  expect verdict(ends_at, 0) == "1,816 minutes late"
  expect clock_text(ends_at) == "42:16"
}

test "any time that's shown is as far from 12:00 as the verdict says" (ms: u32) {
  time = Duration.from_ms(ms)
  shown = clock_text(time).split(':').list().filter_map(part => part.to_int())
  expect shown is [_, 0..=59]
  expect (shown[0] - 12) * 60 + shown[1] == minutes_late(time)
}
