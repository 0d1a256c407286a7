import ./samples { daily, day, moment }

test "a time that the clocks skip or repeat is taken early" {
  expect daily("02:30", "America/New_York").on(day("2027-03-14")) == moment("2027-03-14T06:30:00Z")
  expect daily("01:30", "America/New_York").on(day("2027-11-07")) == moment("2027-11-07T05:30:00Z")
}
