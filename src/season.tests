import ./builders { date, lasting, proposal, request_for, weekly }

// The starts are the Mondays of March 2027.
fn days_for(days: Int, not_before: Str? = none, end_by: Str? = none) -> List<Int> {
  proposed = lasting(days, proposal("a", "subject", 2), not_before, end_by)
  suitable_days(weekly(5, request_for(0, [])), proposed).map(day => Int(day.day))
}

test "a test may start on its not_before, and end on its end_by" {
  expect days_for(7) == [1, 8, 15, 22, 29]
  expect days_for(7, not_before: "2027-03-08", end_by: "2027-03-28") == [8, 15, 22]
  expect days_for(7, not_before: "2027-03-09", end_by: "2027-03-27") == [15]
  expect days_for(1, not_before: "2027-03-15", end_by: "2027-03-15") == [15]
}

test "no test runs past the year 9999" {
  longest = time.days_between(date("2027-03-08"), date("9999-12-31")) + 1
  expect days_for(longest) == [1, 8]
  expect days_for(longest + 1) == [1]
}

test "without later starts, there's just the one day" {
  expect suitable_days(request_for(0, []), proposal("a", "subject", 2)) == [date("2027-03-15")]
}
