// Today's date, where the person is.
import locale
import time { Date }

pub var today = local_today()

fn local_today() -> Date { locale.local_date(Clock.now()) else time.date(Clock.now()) }

// The page may be left open overnight.
task follow_the_date {
  loop {
    await sleep(1m)
    @today = local_today()
  }
}
