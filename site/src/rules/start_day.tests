import ./helpers { day }

fn starts(from: Str, today: Str) -> List<Text> {
  StartDay.all.map(kind => "{kind.start_for(Date.parse(from), day(today))}")
}

test "an offer starts on the day that's asked for if that's of the kind, or else on the next" {
  expect starts("2027-11-01", "2027-03-01") == ["2027-11-01", "2027-11-01", "2027-11-01"]
  expect starts("2027-11-02", "2027-03-01") == ["2027-11-02", "2027-11-08", "2027-12-01"]
  expect starts("2027-12-31", "2027-03-01") == ["2027-12-31", "2028-01-03", "2028-01-01"]
  expect starts("2028-02-29", "2027-03-01") == ["2028-02-29", "2028-03-06", "2028-03-01"]
}

test "a start that's blank or past counts from today" {
  from = each("", "2027-02-01", "2027-03-01")
  expect starts(from, "2027-03-02") == ["2027-03-02", "2027-03-08", "2027-04-01"]
}

test "at the end of the calendar, an offer starts on the last day of its kind" {
  expect starts("9999-12-28", "2027-03-01") == ["9999-12-28", "9999-12-27", "9999-12-01"]
}

test "the next day of a kind is the one that trying each in turn finds" (
  kind: StartDay,
  date: Date,
) {
  days = date.through(date.plus_days(31) else end_of_time)
  expect kind.on_or_after(date) == days.first_where(it => kind.allows(it))
}
