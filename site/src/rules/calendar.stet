// The date arithmetic that contracts need. Every term includes both its first day and its last.
import time { Date }

// A deal with no end runs to the last day that a Date can hold, so no rule needs a case for it.
pub const end_of_time = Date { year: 9999, month: 12, day: 31 }

pub type Months = Int where 1 <= it <= 1200

// A year such as 27 or 20027 is a slip of the fingers, and would hide a clash if it were kept.
pub fn is_plausible(first: Date, last: Date) -> Bool {
  1900 <= first.year <= 2199 and (1900 <= last.year <= 2199 or last == end_of_time)
}

// The year that two digits stand for, whether they're typed or shown.
pub fn full_year(digits: Int) -> Int {
  require 0 <= digits <= 99
  claim 1950 <= result <= 2049 and result % 100 == digits

  if digits < 50 { 2000 + digits } else { 1900 + digits }
}

pub fn day_after(date: Date) -> Date? {
  claim (result is none) == (date == end_of_time)
  claim if result is some(next) {
    every other: Date { (other > date) == (other >= next) }
  }

  if date.day < time.days_in_month(date.year, date.month) {
    return Date { ..date, day: date.day + 1 }
  }

  if date.month < 12 {
    return Date { year: date.year, month: date.month + 1, day: 1 }
  }

  if date.year < 9999 { return Date { year: date.year + 1, month: 1, day: 1 } }
  none
}

// A term of so many months has every day before its anniversary, by the library's calendar, and no
// other. If the final month is too short to have that day, the term ends with the month.
pub spec fn is_last_day(last: Date, first: Date, months: Months) -> Bool {
  anniversary = first.plus_months(months) else return last == end_of_time
  if anniversary.day < first.day { return last == anniversary }
  every day: Date { (day <= last) == (day < anniversary) }
}

pub fn last_day(first: Date, months: Months) -> Date {
  claim result >= first
  claim is_last_day(result, first, months)

  ends_with_month = first.day == 1
  months_since_year_0 = first.year * 12 + first.month - 1 + months - Int(ends_with_month)
  year = months_since_year_0 / 12
  month = months_since_year_0 % 12 + 1
  if year > 9999 { return end_of_time }
  length = time.days_in_month(year, month)
  Date { year, month, day: if ends_with_month { length } else { min(first.day - 1, length) } }
}

// The search for an opening relies on this to skip over a deal without trying each of its days.
pub proof fn later_start_never_ends_sooner(earlier: Date, later: Date, months: Months) {
  require earlier <= later
  claim last_day(earlier, months) <= last_day(later, months)
}

// No length of term comes up short: a term and its renewal last as long as one term of both.
pub proof fn renewing_loses_no_day(first: Date, months: Months, more: Months) {
  require months + more <= 1200
  claim if day_after(last_day(first, months)) is some(renewal) {
    last_day(renewal, more) >= last_day(first, months + more)
  }
}
