// What's open in the panel beside the grid.
import ../rules/cell { Place, pitch_at, place_of, rivals_of }
import ./desk
import ./store

pub type Subject = overview | cell(Place)

var chosen = Subject.overview

// Whatever was open may have been deleted or undone since.
pub live subject = match @chosen {
  :cell(place) if desk.cell_at(place) is none => Subject.overview
  else => @chosen
}

// The cells whose deals bear on the open one, which the grid points out.
pub live related: List<Place> = if @subject is :cell(place) { related_to(place) } else { [] }

fn related_to(place: Place) -> List<Place> {
  cell = desk.cell_at(place) else return []
  promises = match cell.shade {
    :clash => cell.deals.flat_map(deal => rivals_of(deal, store.promises))
    :sold => []
    else => pitch_at(store.book, place, desk.offer).obstacles(cell.verdict, store.promises)
  }

  promises.map(place_of)
}

pub fn open(next: Subject) { @chosen = next }
