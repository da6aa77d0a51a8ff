// The figures by which a plan is judged, and how they're put in words.
import ./rounds/morning { Morning, adds_up, noon }
import ./rounds/timesheet { Timesheet }
import ./routes/change { Change }
import ./routes/plan { Plan }
import ./town/layout { District }
import ./town/town { Town }

// `doubling_back` is in meters. A truck with no tour has no `done_at`.
pub data Score {
  odd_junctions: Int,
  doubling_back: Int,
  bags: Int,
  timesheet: Timesheet,
  done_at: Duration?,
}

// How a whole morning would go. `scores` has one for each district.
pub data Report { scores: List<Score>, ends_at: Duration, bags_left: Int }

pub fn Report.new(town: Town, plan: Plan) -> Report {
  claim result.scores.sum(score => score.bags) + result.bags_left == 100_000
  claim every score in result.scores {
    if score.done_at is some(time) { adds_up(score.timesheet, time) }
  }

  forecast = Morning.forecast(town, plan)
  scores = District.all.map(district => {
    tour = plan.tour(district)
    Score {
      odd_junctions: tour.odd.size,
      doubling_back: plan.doubling_back(town, district),
      bags: forecast.progress.bags.at_dump[Int(district)],
      timesheet: forecast.timesheets[Int(district)],
      done_at: if tour.passes.is_empty() { none } else { forecast.worked_until[Int(district)] },
    }
  })

  Report { scores, ends_at: forecast.ended_at(), bags_left: forecast.bags_left() }
}

pub fn Score.done_text(self) -> Text { @done_at.map(clock_text) else "–" }

pub fn Report.doubling_back(self) -> Int { @scores.sum(score => score.doubling_back) }

pub fn Report.cuts_off_more_than(self, before: Report) -> Bool { @bags_left > before.bags_left }

// Times are shown to the minute, so all of 12:00 counts as noon.
pub fn minutes_late(time: Duration) -> Int { time.ms() / 60_000 - noon.ms() / 60_000 }

pub fn is_success(ends_at: Duration, bags_left: Int) -> Bool {
  bags_left == 0 and minutes_late(ends_at) <= 0
}

pub const success_text = "Every street by noon"

pub fn verdict(ends_at: Duration, bags_left: Int) -> Text {
  if is_success(ends_at, bags_left) {
    success_text
  } else if bags_left > 0 {
    "{bags_left.with_commas()} bags cut off"
  } else {
    "{minutes_late(ends_at).with_noun("minute", "minutes")} late"
  }
}

// How a change moves the end of the morning, in minutes. Times can't be compared if either morning
// leaves bags behind, so then it's how many the change would leave.
pub type Shift = sooner(Int) | no_sooner | later(Int) | cut_off(Int)

pub fn Shift.between(before: Report, after: Report) -> Shift {
  spec was = before.ends_at.ms() / 60_000
  spec will_be = after.ends_at.ms() / 60_000
  claim (result == :cut_off(after.bags_left)) == (before.bags_left > 0 or after.bags_left > 0)
  claim match result {
    :sooner(minutes) => minutes > 0 and will_be == was - minutes
    :no_sooner => will_be == was
    :later(minutes) => minutes > 0 and will_be == was + minutes
    :cut_off(bags) => bags == after.bags_left
  }

  // Leaving bags behind is never passed off as saving time.
  claim if result is :sooner(_) { after.bags_left <= 0 and after.ends_at < before.ends_at }

  if before.bags_left > 0 or after.bags_left > 0 { return :cut_off(after.bags_left) }
  delay = minutes_late(after.ends_at) - minutes_late(before.ends_at)
  if delay < 0 { :sooner(-delay) } else if delay > 0 { :later(delay) } else { :no_sooner }
}

pub fn ending_text(before: Report, after: Report) -> Text {
  shift = match Shift.between(before, after) {
    :sooner(minutes) => "{minutes.with_noun("minute", "minutes")} sooner"
    :no_sooner => "no sooner"
    :later(minutes) => "{minutes.with_noun("minute", "minutes")} later"
    :cut_off(0) => "no bags cut off"
    :cut_off(bags) => "{bags.with_commas()} bags cut off"
  }

  "Last truck done at {clock_text(after.ends_at)}, {shift}"
}

// Hours count on past midnight, as in a timetable, so that a later time never reads as earlier.
pub fn clock_text(time: Duration) -> Text {
  minutes = time.ms() / 60_000
  "{minutes / 60}:{(minutes % 60).zero_pad(2)}"
}

pub fn meters_text(meters: Int) -> Text { "{meters.with_commas()} m" }

pub fn change_text(meters: Int) -> Text {
  if meters == 0 { return "No change in doubling back" }
  "{meters_text(meters.abs())} {if meters < 0 { "less" } else { "more" }} doubling back"
}

// A block only has room for one alley, so opening one may close the other.
pub fn replacement_text(change: Change) -> Str {
  if change.closed.is_empty() { "" } else { ", in place of the one across it" }
}

pub const no_alley_text = "No alley between two odd junctions would help."

pub fn found_alley_text(change: Change, before: Report, after: Report) -> Text {
  var text = "One new alley{replacement_text(change)}: {change_text(change.meters.sum())}."
  text += " {ending_text(before, after)}."
  if is_success(after.ends_at, after.bags_left) { text += " {success_text}." }
  text
}
