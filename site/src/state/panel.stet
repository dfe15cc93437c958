// What's open in the panel beside the grid.
import widgets/dialog
import widgets/toasts
import ../rules/cell { Place, pitch_at, place_of, rivals_of }
import ../rules/ids { CountyId, PaperId }
import ./desk
import ./saving
import ./store
import ./territory
import ./trial

// A paper with no id is a new one.
pub type Subject = overview | cell(Place) | paper(PaperId?) | county(CountyId) | bundle

var chosen = Subject.overview

// Whatever was open may have been deleted or undone since.
pub live subject = match @chosen {
  :cell(place) if desk.cell_at(place) is none => Subject.overview
  :paper(some(id)) if not store.book.papers.has(id) => Subject.overview
  :bundle if trial.tried is none => Subject.overview
  :county(id) if not store.book.counties.has(id) => Subject.overview
  else => @chosen
}

// The cells whose deals bear on what's open, which the grid points out.
pub live related: List<Place> = match @subject {
  :overview | :county(_) => []
  :bundle => trial.broken.map(place_of)
  :cell(place) => related_to(place)
  :paper(_) =>
    (territory.effect?.all() else []).flat_map(pair => [place_of(pair.older), place_of(pair.newer)])
}

fn related_to(place: Place) -> List<Place> {
  cell = desk.cell_at(place) else return []
  promises = match cell.shade {
    :clash => cell.deals.flat_map(deal => rivals_of(deal, store.promises))
    :sold => []
    else => pitch_at(store.book, place, desk.offer).obstacles(cell.verdict, store.promises)
  }

  promises.map(place_of)
}

// An unsaved paper is never dropped without asking.
pub fn may_close() -> Bool {
  if territory.draft is none { return true }
  await dialog.confirm(
    "Discard your changes to this paper?",
    accept: "Discard",
    decline: "Keep editing",
    is_destructive: true,
  )
}

pub action open(next: Subject) {
  skip if running

  if next == @subject or not await may_close() { return }
  territory.discard()
  @chosen = next
  Window.scroll("panel", 0, 0)
}

// A bundle begins with the cell that's open, if one is.
pub fn open_bundle() {
  if @subject is :cell(place) { trial.start_with(place) }
  open(:bundle)
}

// While a bundle is being tried, a click on a cell puts it in or takes it out.
pub fn pick(place: Place) {
  if @subject == :bundle { trial.toggle(place) } else { open(:cell(place)) }
}

task watch_the_bundle {
  run while trial.has_lost_paper

  end_lost_bundle()
}

// The notice stays until it's dismissed, since this tab may be behind the one that made the change.
fn end_lost_bundle() {
  trial.clear()
  if @chosen != :bundle { return }
  why = "The bundle’s paper has gone from the book, so its ticks were cleared."
  toasts.show(why, kind: :warning, duration: 0s)
}

// The other tab may have given something else the id of anything that wasn't saved here.
pub fn go_on_from_saved() {
  territory.discard()
  trial.keep_within(saving.last_saved())
  if @chosen != :bundle { @chosen = :overview }
  saving.go_on_from_saved()
}

// Nothing that's open carries over to another book.
pub fn reset() {
  if trial.has_lost_paper { end_lost_bundle() }
  territory.discard()
  trial.clear()
  @chosen = :overview
}
