// The figures by which a plan is judged, and how they're put in words.
import ./rounds/morning { Morning, noon }
import ./rounds/timesheet { Timesheet }
import ./routes/change { Change }
import ./routes/plan { Plan }
import ./town/layout { District }
import ./town/town { Town }

// `doubling_back` is in meters. A truck with no tour has no `done_at`.
pub data Score {
  odd_junctions: Int,
  doubling_back: Int,
  bags: Int,
  timesheet: Timesheet,
  done_at: Duration?,
}

// How a whole morning would go. `scores` has one for each district.
pub data Report { scores: List<Score>, ends_at: Duration, bags_left: Int }

pub fn Report.new(town: Town, plan: Plan) -> Report {
  forecast = Morning.forecast(town, plan)
  scores = District.all.map(district => {
    tour = plan.tour(district)
    Score {
      odd_junctions: tour.odd.size,
      doubling_back: plan.doubling_back(town, district),
      bags: forecast.progress.bags.at_dump[Int(district)],
      timesheet: forecast.timesheets[Int(district)],
      done_at: if tour.passes.is_empty() { none } else { forecast.worked_until[Int(district)] },
    }
  })

  Report { scores, ends_at: forecast.ended_at(), bags_left: forecast.bags_left() }
}

pub fn Report.doubling_back(self) -> Int { @scores.sum(score => score.doubling_back) }

// Times are shown to the minute, so all of 12:00 counts as noon.
pub fn minutes_late(time: Duration) -> Int { time.ms() / 60_000 - noon.ms() / 60_000 }

pub fn is_success(ends_at: Duration, bags_left: Int) -> Bool {
  bags_left == 0 and minutes_late(ends_at) <= 0
}

pub fn verdict(ends_at: Duration, bags_left: Int) -> Text {
  if is_success(ends_at, bags_left) {
    "Every street by noon"
  } else if bags_left > 0 {
    "{bags_left.with_commas()} bags cut off"
  } else {
    "{minutes_late(ends_at).with_noun("minute", "minutes")} late"
  }
}

// Hours count on past midnight, as in a timetable, so that a later time never reads as earlier.
pub fn clock_text(time: Duration) -> Text {
  minutes = time.ms() / 60_000
  "{minutes / 60}:{(minutes % 60).zero_pad(2)}"
}

pub fn meters_text(meters: Int) -> Text { "{meters.with_commas()} m" }

pub fn change_text(meters: Int) -> Text {
  if meters == 0 { return "No change in doubling back" }
  "{meters_text(meters.abs())} {if meters < 0 { "less" } else { "more" }} doubling back"
}

// A block only has room for one alley, so opening one may close the other.
pub fn replacement_text(change: Change) -> Str {
  if change.closed.is_empty() { "" } else { ", in place of the one across it" }
}
