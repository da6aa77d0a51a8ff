// Where a truck's morning goes.

pub table Part  | label: Str {
  loading       | "Loading bags"
  own_streets   | "Own streets"
  doubling_back | "Doubling back"
  dump_trips    | "Dump trips"
  at_dump       | "At the dump"
}

// `ms` has the time spent on each Part, and `loads` is how often the truck has tipped.
pub data Timesheet { ms: [Int; 5] = [0; 5], loads: Int = 0 }

pub fn Timesheet.book(edit self, part: Part, ms: Int) { @ms[Int(part)] += ms }
