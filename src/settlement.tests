import ./samples { calendar_of, day, holidays_in }

// May ends with a Saturday, a Sunday and a holiday.
fn usd() -> List<Calendar> { [calendar_of("USD", ["2027-02-15", "2027-05-31"])] }

test "following may leave the month" {
  found = following(usd(), day("2027-05-29"))
  expect found.date == day("2027-06-01")
  expect found.odd_days() == 3
}

test "modified following moves forward inside the month" {
  found = modified_following(usd(), day("2027-02-13"))
  expect found.date == day("2027-02-16")
  expect found.month_rule is none
  expect holidays_in(found.moved_by) == ["2027-02-15 USD"]
}

test "modified following turns back at the month's end, and names the holiday that blocked it" {
  found = modified_following(usd(), day("2027-05-30"))
  expect found.date == day("2027-05-28")
  expect found.odd_days() == -2
  expect found.month_rule == :kept_in_month
  expect holidays_in(found.moved_by) == ["2027-05-31 USD"]
}

test "modified following doesn't need the next month's holidays" {
  expect modified_following(usd(), day("2028-12-30")).date == day("2028-12-29")
}

test "a month ends on its last open day" {
  expect month_end(usd(), day("2027-05-26")).date == day("2027-05-28")
  expect ends_month(usd(), day(each("2027-05-28", "2027-03-31")))
  expect not ends_month(usd(), day(each("2027-05-27", "2027-03-30")))
}

test "a month with no open day gives no date, and not one in another month" {
  february = day("2027-02-01").through(day("2027-02-28")).map(date => "{date}")
  closed = [calendar_of("USD", february.map(text => text[..]))]
  expect modified_following(closed, day("2027-02-10")) fails :month_closed(_)
  expect month_end(closed, day("2027-02-10")) fails :month_closed(_)
}

test "a holiday on another calendar's weekend isn't shown" {
  usd_and_sar = [calendar_of("USD", ["2027-12-24"]), calendar_of("SAR", [], [:fri, :sat])]
  found = following(usd_and_sar, day("2027-12-24"))
  expect found.date == day("2027-12-27")
  expect holidays_in(found.moved_by).is_empty()
}
