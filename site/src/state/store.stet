// The book, which is saved in the browser.
import locale
import storage
import time { Date }
import ../sample { sample_book }
import ../rules/clash { all_clashes }

var opened_on = local_today()
pub var today = local_today()

live slot = storage.slot("book", sample_book(@opened_on))

pub live book = @slot.value
pub live promises = @book.promises()
pub live clashes = all_clashes(@promises)

fn local_today() -> Date { locale.local_date(Clock.now()) else time.date(Clock.now()) }

// The page may be left open overnight.
task follow_the_date {
  loop {
    await sleep(1m)
    @today = local_today()
  }
}
