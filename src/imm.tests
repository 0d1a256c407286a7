import ./samples { day }

test "the third Wednesday may be any day from the 15th to the 21st" {
  expect [1, 2, 3, 4, 5].map(
    count => "{nth_after(day("2027-01-01"), count) else panic("it's near")}"
  ) == ["2027-03-17", "2027-06-16", "2027-09-15", "2027-12-15", "2028-03-15"]
  expect nth_after(day("2028-03-15"), 1) == day("2028-06-21")
}

test "an IMM date isn't after itself" {
  expect nth_after(day("2027-12-14"), 1) == day("2027-12-15")
  expect nth_after(day(each("2027-12-15", "2027-12-31")), 1) == day("2028-03-15")
}

test "IMM dates run from the year 0 to the year 9999" {
  expect nth_after(day("0000-01-01"), 1) == day("0000-03-15")
  expect nth_after(day("0000-01-01"), 40_000) == day("9999-12-15")
  expect nth_after(day("0000-01-01"), each(40_001, 3_652_424)) is none
  expect nth_after(day("9999-12-15"), 1) is none
}
