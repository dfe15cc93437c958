// A paper that's being edited, and the book as it would be if that were saved. The grid is drawn
// from that book, so it previews the edit.
import time { Date }
import widgets/toasts
import ../rules/book { Book }
import ../rules/county_names { CountyKey, county_key, read_counties }
import ../rules/ids { PaperId }
import ../rules/impact { Impact, impact_of }
import ../rules/reconcile { reconciled, reconciled_items }
import ../rules/moving { Moving }
import ../rules/names { is_same_name, tidy }
import ./clock
import ./other_tabs { county_names_now, watch_book }
import ./store

// A new paper has no id. Its counties go by name, since some may not be in the book yet.
pub data Draft { paper: PaperId?, name: Text, counties: List<Text> }

// This is none until something differs from what's saved.
var edited: Draft? = none

// The list that's been typed or pasted since the paper last changed in any other way, and the
// counties that it added. It's read afresh as it grows, since "Lake," may yet become "Lake, IL".
// Undo or another tab can change the paper too, so it only counts while `territory` is still shown.
data Typing { list: Text = "", added: Set<Text> = Set(), territory: List<Text> = [] }

var typing = Typing {}

// Why the latest entry was refused, if it was.
pub var refusal: Text? = none

pub var moving = Moving.every_deal

pub fn choose_moving(choice: Moving) { @moving = choice }

// Another tab may have deleted the paper.
pub live draft: Draft? = match @edited {
  some(it) if it.paper is some(id) and not store.book.papers.has(id) => none
  else => @edited
}

// This leaves out the new name, or each letter of it would reshade the whole grid.
live redrawing = @draft.map(it => Draft { ..it, name: saved_draft(it.paper).name })

pub live book = with_draft(store.book, @redrawing, @moving, clock.today)
pub live renamed_book = with_draft(store.book, @draft, @moving, clock.today)

pub live promises = @book.promises()
pub live effect: Impact? = if @draft is none { none } else { impact_of(store.promises, @promises) }

fn with_draft(take saved: Book, unsaved: Draft?, choice: Moving, today: Date) -> Book {
  it = unsaved else return saved
  it.save_in(edit saved, choice, today) catch _ { panic("a draft's paper is in the book") }
  saved
}

fn Draft.save_in(self, edit saved: Book, choice: Moving, today: Date) {
  if @paper is some(id) {
    saved.redraw_paper(id, tidy(@name), @counties, choice, today)
  } else {
    saved.save_paper(none, tidy(@name), @counties)
  }
}

pub fn saved_draft(paper: PaperId?) -> Draft { as_saved_in(store.book, paper) }

fn as_saved_in(source: Book, paper: PaperId?) -> Draft {
  if paper is some(id) and source.papers.get(id) is some(saved) {
    names = Set.of(saved.counties.map(it => source.counties[it].name))
    return Draft { paper, name: saved.name, counties: names.keys() }
  }

  Draft { paper, name: "", counties: [] }
}

pub fn revise(next: Draft) {
  keep(next)
  (@typing, @refusal) = (Typing {}, none)
}

fn keep(next: Draft) {
  counties = spelled_as_saved(next.counties)
  saved = saved_draft(next.paper)
  is_unchanged = next.name == saved.name and counties.sorted() == saved.counties.sorted()
  @edited = if is_unchanged { none } else { Draft { ..next, counties } }
}

live watcher = watch_book(on.change: reconcile(value))

fn reconcile(before: Book) {
  if @draft is some(it) {
    (was, now) = (as_saved_in(before, it.paper), saved_draft(it.paper))
    counties = reconciled_items(
      county_names_now(it.counties, before),
      county_names_now(was.counties, before),
      now.counties,
    )
    keep(Draft { ..it, name: reconciled(it.name, was.name, now.name), counties })
  } else if @edited.take() is not none {
    toasts.show("Another tab has removed the paper that you were editing.", kind: :error)
  }
}

// Adds the counties that were typed or pasted, or else changes nothing and says why.
pub fn enter(current: Draft, typed: Str, replacing: Text?) {
  goes_on = replacing is none and @typing.territory == current.counties.sorted()
  so_far = if goes_on { copy @typing } else { Typing {} }
  list = "{so_far.list}\n{typed}"
  named = read_counties(list) catch stray {
    @refusal = "{stray}"
    return
  }

  kept = current.counties.filter(name => name != replacing and not so_far.added.has(name))
  counties = spelled_as_saved(kept + named)
  revise(Draft { ..current, counties })
  was_served = Set.of(kept)
  added = Set.of(counties.filter(name => not was_served.has(name)))
  @typing = Typing { list, added, territory: counties.sorted() }
}

// Each county once, under the name that the book has for it.
fn spelled_as_saved(typed: [Text]) -> List<Text> {
  var counties = Set<Text>(), added = Set<CountyKey>()
  for name in typed {
    if store.county_index.named(name) is some(id) {
      // An old book may have two counties whose names now count as the same.
      _ = counties.add(store.book.counties[id].name)
    } else if added.add(county_key(name)) {
      _ = counties.add(name)
    }
  }

  counties.keys()
}

// Why a draft can't be saved.
pub fn Draft.problem(self) -> Text? {
  if tidy(@name).is_empty() { return "Give the paper a name." }
  if store.book.papers.any((id, other) => id != @paper and is_same_name(other.name, @name)) {
    return "Another paper has that name."
  }

  if @counties.is_empty() { return "Choose at least one county." }
  none
}

pub fn discard() {
  (@edited, @typing, @refusal, @moving) = (none, Typing {}, none, :every_deal)
}

pub fn save() -> Bool {
  it = copy (@draft else return false)
  if it.problem() is not none { return false }
  (choice, today) = (@moving, clock.today)
  is_saved = store.change("{tidy(it.name)} saved.", saved => it.save_in(edit saved, choice, today))
  if is_saved { discard() }
  is_saved
}
