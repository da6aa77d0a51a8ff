fn minutes_of(seconds: [Int; 5]) -> List<Int> {
  var sheet = Timesheet {}
  for part in Part.all { sheet.book(part, seconds[Int(part)] * 1000) }
  sheet.minutes()
}

test minutes_of {
  [0, 0, 0, 0, 0]       => [0, 0, 0, 0, 0]
  [60, 120, 0, 59, 0]   => [1, 2, 0, 0, 0]
  [70, 20, 50, 45, 65]  => [1, 0, 1, 1, 1]
  [10, 30, 30, 30, 30]  => [0, 1, 1, 0, 0]
  [59, 59, 59, 59, 59]  => [1, 1, 1, 1, 0]
  [12, 12, 12, 12, 612] => [1, 0, 0, 0, 10]
}
