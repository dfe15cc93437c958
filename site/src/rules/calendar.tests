import ./helpers { day }

test "a term ends the day before its anniversary" {
  expect last_day(day("2027-03-15"), 12) == day("2028-03-14")
  expect last_day(day("2027-03-01"), 12) == day("2028-02-29")
  expect last_day(day("2027-01-01"), 12) == day("2027-12-31")
  expect last_day(day("2027-12-02"), 1) == day("2028-01-01")
}

test "a term whose anniversary doesn't exist ends with the month" {
  expect last_day(day("2027-01-31"), 1) == day("2027-02-28")
  expect last_day(day("2028-02-29"), 12) == day("2029-02-28")
}

test "a term stops at the end of the calendar" {
  expect last_day(day("9999-06-01"), 12) == end_of_time
}

test "a term's last day agrees with the library's calendar" (first: Date, months: Months) {
  anniversary = first.plus_months(months) else return
  expected = if anniversary.day == first.day { anniversary.plus_days(-1) } else { anniversary }
  expect last_day(first, months) == expected
}

test "the day after agrees with the library's calendar" (date: Date) {
  expect day_after(date) == date.plus_days(1)
}
