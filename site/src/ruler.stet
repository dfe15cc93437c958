// Where dates fall along a timeline.
import time { Date }
import ./rules/calendar { end_of_time }
import ./rules/terms { Terms }

pub data Ruler { first: Date, last: Date } where first <= last

// A stretch of the ruler, in percent.
pub data Bar { left: F64, width: F64 }

// A ruler from this month that's long enough for all these terms, with some room after them.
pub fn ruler_for(today: Date, terms: [Terms]) -> Ruler {
  first = today.with_day(1)
  var last = months_later(first, 18)
  for each_term in terms {
    reach = if each_term.is_open_ended() {
      months_later(each_term.first, 6)
    } else {
      each_term.last
    }

    last = max(last, months_later(reach, 3))
  }

  Ruler { first, last }
}

fn months_later(date: Date, months: Int) -> Date { date.plus_months(months) else end_of_time }

fn Ruler.percent(self, days: Int) -> F64 {
  100.0 * F64(days) / F64(time.days_between(@first, @last) + 1)
}

pub fn Ruler.position(self, date: Date) -> F64 { @percent(time.days_between(@first, date)) }

// The part of a term that's on the ruler, if any is.
pub fn Ruler.bar(self, terms: Terms) -> Bar? {
  (first, last) = (max(terms.first, @first), min(terms.last, @last))
  if first > last { return none }
  Bar { left: @position(first), width: @percent(time.days_between(first, last) + 1) }
}

// The New Year's Days to label, thinned out so that there are at most six.
pub fn Ruler.new_years(self) -> List<Date> {
  years = @last.year - @first.year
  step = max(1, years.ceil_div(6))
  List.filled_by(years.ceil_div(step), n => Date {
    year: @first.year + 1 + n * step,
    month: 1,
    day: 1,
  })
}
