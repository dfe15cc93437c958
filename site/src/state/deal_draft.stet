// A deal as it stands in its form, where it may be only half filled in.
import time { Date }
import ../rules/book { Book }
import ../rules/calendar { end_of_time, is_plausible }
import ../rules/ids { CountyId, DealId }
import ../rules/reconcile { reconciled, reconciled_own_counties }
import ../rules/terms { Media, Terms }
import ../wording { counties_text, year_advice }
import ./other_tabs { counties_now }
import ./store

// What has been typed or filled in for a deal, or else why that can't be saved.
pub type Entry<T> = complete(T) | refused(Text)

// The last day is kept while "No end date" is ticked, in case that was a slip.
pub data Ending { last: Date?, is_open: Bool }
pub data TermsDraft { first: Date?, ending: Ending, media: Media, is_exclusive: Bool }

pub fn TermsDraft.new(terms: Terms) -> TermsDraft {
  is_open = terms.is_open_ended()
  TermsDraft {
    first: terms.first,
    ending: Ending { last: if is_open { none } else { terms.last }, is_open },
    media: terms.media,
    is_exclusive: terms.is_exclusive,
  }
}

pub fn TermsDraft.entry(self) -> Entry<Terms> {
  first = @first else return :refused("Give the first day.")
  ending = if @ending.is_open { end_of_time } else { @ending.last }
  last = ending else return :refused("Give the last day, or tick “No end date”.")
  if not is_plausible(first, last) { return :refused(year_advice) }

  if last < first { return :refused("The last day is before the first.") }
  :complete(Terms { first, last, media: @media, is_exclusive: @is_exclusive })
}

fn TermsDraft.reconcile(edit self, was: TermsDraft, now: TermsDraft) {
  self = TermsDraft {
    first: reconciled(@first, was.first, now.first),
    ending: reconciled(@ending, was.ending, now.ending),
    media: reconciled(@media, was.media, now.media),
    is_exclusive: reconciled(@is_exclusive, was.is_exclusive, now.is_exclusive),
  }
}

// `ticked` is none while the deal follows its paper. `lost` has the counties that were ticked when
// they left the map, in words.
pub data DealDraft { terms: TermsDraft, ticked: List<CountyId>?, lost: Text? = none }

// `amending` is the saved deal that this is a draft of, if it isn't a new one.
pub fn DealDraft.reconcile(edit self, amending: DealId?, before: Book) {
  gone = (@ticked else []).filter(county => not store.book.counties.has(county))
  if not gone.is_empty() { @lost = counties_text(before, gone) }
  @ticked = @ticked.map(own => counties_now(own, before))

  id = amending else return
  was = before.deals.get(id) else return
  now = store.book.deals.get(id) else return
  @terms.reconcile(TermsDraft(was.terms), TermsDraft(now.terms))
  @ticked = reconciled_own_counties(
    @ticked,
    was.counties.map(own => counties_now(own, before)),
    now.counties,
    counties_now(before.papers[was.paper].counties, before),
  )
}
