import ./rules/helpers { day, exclusive }

test "a bar covers both of its ends, and is cut off at the ruler's" {
  ten_days = Ruler { first: day("2027-03-01"), last: day("2027-03-10") }
  expect ten_days.bar(exclusive("2027-03-03", "2027-03-05")) == Bar { left: 20.0, width: 30.0 }
  expect ten_days.bar(exclusive("2020-01-01", "")) == Bar { left: 0.0, width: 100.0 }
  expect ten_days.bar(exclusive("2027-03-11", "")) is none
}

test "a ruler reaches past every term, and labels a few years however long it is" (
  today: Date,
  terms: Terms,
) {
  ruler = ruler_for(today, [terms])
  expect ruler.last >= if terms.is_open_ended() { terms.first } else { terms.last }
  expect ruler.new_years().size <= 6
  expect ruler.new_years().all(date => ruler.first <= date <= ruler.last)
}
