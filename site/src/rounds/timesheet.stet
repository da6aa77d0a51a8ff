// Where a truck's morning goes.

const minute = 60_000

pub table Part  | label: Str {
  loading       | "Loading bags"
  own_streets   | "Own streets"
  doubling_back | "Doubling back"
  dump_trips    | "Dump trips"
  at_dump       | "At the dump"
}

// `ms` has the time spent on each Part, and `loads` is how often the truck has tipped.
pub data Timesheet { ms: [Int; 5] = [0; 5], loads: Int = 0 }

pub fn Timesheet.book(edit self, part: Part, ms: Int) { @ms[Int(part)] += ms }

// Each part in whole minutes. They're rounded down, and then the spare minutes go to the largest
// remainders, earlier parts first on a tie.
pub fn Timesheet.minutes(self) -> List<Int> {
  claim result.sum() == @ms.sum().floor_div(60_000)
  claim every k in 0..5 { 0 <= result[k] - @ms[k].floor_div(60_000) <= 1 }

  // A part is never rounded down in favor of one with a smaller remainder, or a later equal one.
  claim every up in 0..5 {
    every down in 0..5 {
      if result[up] * 60_000 > @ms[up] and result[down] * 60_000 <= @ms[down] {
        (@ms[up].floor_mod(60_000), down) > (@ms[down].floor_mod(60_000), up)
      }
    }
  }

  remainders = @ms.map(ms => ms.floor_mod(minute))
  spare = remainders.sum() / minute

  // A part's rank is how many others get a spare minute before it does.
  ranks = List.filled_by(
    5,
    k => [0, 1, 2, 3, 4].count(other => (remainders[other], Int(k)) > (remainders[k], other)),
  )
  prove @ms.sum().floor_div(minute) == @ms.sum(ms => ms.floor_div(minute)) + spare
  prove every k in 0..5 {
    0 <= ranks[k] < 5 and every other in 0..k { ranks[other] != ranks[k] }
  }

  prove 0 <= spare < 5
  List.filled_by(5, k => @ms[k].floor_div(minute) + Int(ranks[k] < spare))
}
