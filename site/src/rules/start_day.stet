// The days on which an offer may start. A daily strip starts on a Monday, and a column on the 1st.
import time { Date }
import ./calendar { end_of_time }

pub table StartDay | label: Str {
  any_day          | "Any day"
  monday           | "Monday"
  first_of_month   | "1st of a month"
}

pub fn StartDay.allows(self, date: Date) -> Bool {
  match self {
    :any_day => true
    :monday => date.weekday() == 1
    :first_of_month => date.day == 1
  }
}

// It's none if the calendar ends first.
pub fn StartDay.on_or_after(self, date: Date) -> Date? {
  match self {
    :any_day => date
    :monday => date.plus_days((8 - date.weekday()) % 7)
    :first_of_month => if date.day == 1 { date } else { date.with_day(1).plus_months(1) }
  }
}

fn StartDay.last_in_calendar(self) -> Date {
  match self {
    :any_day => end_of_time
    :monday => Date { ..end_of_time, day: 27 }
    :first_of_month => Date { ..end_of_time, day: 1 }
  }
}

// The start of an offer that's asked for from this date. Nothing can be sold for the past, so it's
// today at the earliest.
pub fn StartDay.start_for(self, from: Date?, today: Date) -> Date {
  @on_or_after(max(from else today, today)) else @last_in_calendar()
}
