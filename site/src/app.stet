// A grid of comics and columns against newspapers, which checks their exclusive rights.
import icons { Icon }
import router
import widgets/dialog
import widgets/shortcuts { Command }
import widgets/tabs
import widgets/toasts
import widgets/tooltips
import ./state/panel
import ./state/saving
import ./state/store
import ./state/territory
import ./views/book_dialog { BookDialog }
import ./views/bundle_panel { BundlePanel }
import ./views/cell_panel { CellPanel }
import ./views/contracts { Contracts }
import ./views/counties { Counties }
import ./views/county_panel { CountyPanel }
import ./views/grid { Grid }
import ./views/offer_bar { OfferBar }
import ./views/overview { Overview }
import ./views/paper_panel { PaperPanel }
import ./views/unsaved_warning { UnsavedWarning }
import ./views/warnings { Warnings }

table Section | label: Str {
  grid        | "Grid"
  contracts   | "Contracts"
  counties    | "Counties"
}

var section = Section.grid

type Shortcut = undo | redo | close_panel

fn commands() -> List<Command<Shortcut>> {
  [
    Command { id: :undo, label: "Undo", keys: "mod+z" },
    Command { id: :redo, label: "Redo", keys: "mod+shift+z" },
    Command { id: :close_panel, label: "Close the panel", keys: "escape" },
  ]
}

// While a paper is unsaved, Undo would seem to be about that, but would change the book under it.
live is_drafting = territory.draft is not none

task guard_unsaved_work {
  run while @is_drafting or saving.is_unsaved

  await router.ask_before_leaving("Leave without saving?")
}

view Page() {
  var listener = shortcuts.Listener()

  fn press(key: KeyEvent) {
    shortcut = @listener.press(key, commands()) else return
    match shortcut {
      :undo => if not @is_drafting { store.undo_change() }
      :redo => if not @is_drafting { store.redo_change() }
      :close_panel => if not key.in_text_field { panel.open(:overview) }
    }
  }

  <div class="app" on.keydown={press(event)}>
    <Masthead/>
    <UnsavedWarning/>
    <main>
      <tabs.Panel id="sections" class="workspace">
        <Warnings/>
        match @section {
          :grid => {
            <OfferBar/>
            <Grid/>
          }
          :contracts => <Contracts/>
          :counties => <Counties/>
        }
      </tabs.Panel>
    </main>
    <aside
      id="panel"
      class="panel"
      class.open={panel.subject != :overview}
      aria-label="Details"
      tabindex="-1"
    >
      match panel.subject {
        :overview => <Overview/>
        :county(id) => <CountyPanel key={id} id={id}/>
        :bundle => <BundlePanel/>
        :cell(place) => <CellPanel key={place} place={place}/>
        :paper(paper) => <PaperPanel key={paper} paper={paper}/>
      }
    </aside>
    <dialog.ConfirmDialog/>
    <toasts.ToastList/>
    <tooltips.Tooltips/>
  </div>
}

view Masthead() {
  var shows_book = false

  <header class="masthead">
    <h1>"The Territory Grid"</h1>
    <tabs.Tabs
      id="sections"
      aria-label="Sections"
      items={Section.all}
      selected={@section}
      on.select={@section = value}
    >
      view label(item) { {item.label} }
    </tabs.Tabs>
    <div class="tools">
      <button
        class="ghost icon"
        aria-label="Undo"
        data-tip="Undo"
        disabled={@is_drafting or not store.can_undo}
        on.click={store.undo_change()}
      >
        <Icon name={icons.undo_2}/>
      </button>
      <button
        class="ghost icon"
        aria-label="Redo"
        data-tip="Redo"
        disabled={@is_drafting or not store.can_redo}
        on.click={store.redo_change()}
      >
        <Icon name={icons.redo_2}/>
      </button>
      <button class="ghost" aria-label="Your book" on.click={@shows_book = true}>
        <Icon name={icons.book_open}/><span class="wide-only">"Your book"</span>
      </button>
    </div>
  </header>
  if @shows_book { <BookDialog on.close={@shows_book = false}/> }
}
