// The days on which an offer may start. A daily strip starts on a Monday, and a column on the 1st.
import time { Date }
import ./calendar { Months, end_of_time }

pub table StartDay | label: Str {
  any_day          | "Any day"
  monday           | "Monday"
  first_of_month   | "1st of a month"
}

pub fn StartDay.allows(self, date: Date) -> Bool {
  match self {
    :any_day => true
    :monday => date.weekday() == 1
    :first_of_month => date.day == 1
  }
}

// The rules and their claims both ask `allows`, so this says what each kind is in other words.
pub proof fn each_kind_has_just_its_own_days(date: Date) {
  spec a_monday = Date { year: 2027, month: 3, day: 1 }

  claim StartDay.any_day.allows(date)
  claim StartDay.monday.allows(date) == (time.days_between(a_monday, date) % 7 == 0)
  claim StartDay.first_of_month.allows(date) == (date == date.with_day(1))
}

// It's none if the calendar ends first.
pub fn StartDay.on_or_after(self, date: Date) -> Date? {
  claim if result is some(next) { next >= date and @allows(next) }
  claim every day: Date {
    if day >= date and @allows(day) { result is some(next) and next <= day }
  }

  match self {
    :any_day => date
    :monday => date.plus_days((8 - date.weekday()) % 7)
    :first_of_month => if date.day == 1 { date } else { date.with_day(1).plus_months(1) }
  }
}

pub spec fn StartDay.on_or_before(self, date: Date) -> Date {
  match self {
    :any_day => date
    :monday => date.monday()
    :first_of_month => date.with_day(1)
  }
}

// Even the shortest term lasts until the next day of its kind, so no deal can lie between two
// starts.
pub proof fn no_date_falls_between_terms(kind: StartDay, start: Date, date: Date, months: Months) {
  spec latest = kind.on_or_before(date)

  require kind.allows(start) and start <= date

  claim kind.allows(latest) and start <= latest <= date
  claim date <= calendar.last_day(latest, months)
}

fn StartDay.last_in_calendar(self) -> Date {
  claim @allows(result)
  claim every day: Date {
    if @allows(day) { day <= result }
  }

  match self {
    :any_day => end_of_time
    :monday => Date { ..end_of_time, day: 27 }
    :first_of_month => Date { ..end_of_time, day: 1 }
  }
}

// The start of an offer that's asked for from this date. Nothing can be sold for the past, so it's
// today at the earliest.
pub fn StartDay.start_for(self, from: Date?, today: Date) -> Date {
  claim @allows(result)

  // It's the first day that will do, if the calendar has one.
  claim every day: Date {
    if @allows(day) and day >= today and (if from is some(asked) { day >= asked }) {
      today <= result <= day and if from is some(asked) { result >= asked }
    }
  }

  @on_or_after(max(from else today, today)) else @last_in_calendar()
}
