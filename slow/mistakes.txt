# Each mistake is three lines: the file and what has to catch it, the code, and what's put in its
# place. The catcher is `prove`, or a file of tests. Paths start at site/src, and \n is a line break.
# Two more lines make a second edit, as when the mistake needs an import.

app.stet tests/papers/editing.tests
- :undo => if not @is_drafting { store.undo_change() }
+ :undo => store.undo_change()

app.stet tests/papers/editing.tests
- :redo => if not @is_drafting { store.redo_change() }
+ :redo => store.redo_change()

app.stet tests/papers/editing.tests
- disabled={@is_drafting or not store.can_redo}
+ disabled={not store.can_redo}

app.stet tests/papers/editing.tests
- if not key.in_text_field { panel.open(:overview) }
+ panel.open(:overview)

rules/start_day.stet app.tests
- max(from else today, today)
+ from else today

state/desk.stet tests/papers/editing.tests
- @offer, territory.promises)
+ @offer, store.promises)
- import ./territory
+ import ./store\nimport ./territory

state/desk.stet tests/papers/editing.tests
- row_of(territory.book, feature
+ row_of(if territory.draft?.paper is some(_) { store.book } else { territory.book }, feature
- import ./territory
+ import ./store\nimport ./territory

state/panel.stet tests/papers/editing.tests
-   territory.discard()\n  @chosen = next
+   @chosen = next

state/panel.stet tests/saving/backups.tests
-   territory.discard()\n  trial.clear()
+   trial.clear()

state/panel.stet tests/saving/backups.tests
-   trial.clear()\n  @chosen = :overview
+   @chosen = :overview

state/panel.stet tests/papers/editing.tests
- [place_of(pair.older), place_of(pair.newer)]
+ [place_of(pair.older)]

state/panel.stet tests/grid/panels.tests
- :sold => []
+ :sold => cell.deals

state/saving.stet tests/deals/form.tests
- on.outside_change: history.clear()
+ on.outside_change: {}

state/store.stet tests/deals/form.tests
- pub fn undo_change() {\n  saving.catch_up()
+ pub fn undo_change() {

state/store.stet tests/deals/form.tests
- pub fn redo_change() {\n  saving.catch_up()
+ pub fn redo_change() {

state/store.stet tests/deals/form.tests
- if shown != @book { history.record(shown) }
+ history.record(shown)

state/clock.stet app.tests
- locale.local_date(Clock.now()) else time.date(Clock.now())
+ time.date(Clock.now())

state/territory.stet tests/papers/editing.tests
- impact_of(store.promises, @promises)
+ impact_of(@promises, store.promises)

state/territory.stet tests/papers/editing.tests
- counties.sorted() == saved.counties.sorted()
+ counties.size == saved.counties.size

state/territory.stet tests/papers/editing.tests
- if tidy(@name).is_empty() {
+ if @name.is_empty() {

state/trial.stet tests/bundles/trying_and_signing.tests
- it.sign(edit book, start)
+ it.sign(edit book, min(start, it.offer.start))

state/trial.stet tests/grid/against_a_model.tests
- offer: desk.offer,
+ offer: {\n    var sole = desk.offer\n    sole.is_exclusive = true\n    sole\n  },

state/trial.stet tests/bundles/trying_and_signing.tests
- store.book.features.keys().filter(id => @has_paper and @ticked.has(id))
+ @ticked

state/trial.stet tests/grid/against_a_model.tests
- it.paper == place.paper and it.features
+ it.features

state/backups.stet tests/saving/backups.tests
- json.encode(store.book)
+ json.encode(sample_book(clock.today))
- import ../wording
+ import ../sample { sample_book }\nimport ../wording

state/store.stet tests/saving/backups.tests
- is_sure and change_as_shown(shown, news, make_change)
+ change_as_shown(shown, news, make_change) and is_sure

views/bundle_panel.stet tests/grid/against_a_model.tests
- trial.sign(tried.offer.start)
+ trial.sign(@verdict.start(tried.offer) else tried.offer.start)

views/bundle_panel.stet tests/grid/against_a_model.tests
- terms_text(tried.offer.terms_from(day))
+ terms_text(tried.offer.terms())

views/bundle_panel.stet tests/bundles/trying_and_signing.tests
- {verdict_text(cell.verdict)}
+ {if cell.shade == :sold { "Available" } else { verdict_text(cell.verdict) }}

views/cell_editor.stet tests/deals/typed_terms.tests
- others={store.promises}
+ others={store.promises.filter(it => it.paper != place.paper)}

views/cell_editor.stet tests/deals/typed_terms.tests
- read_deal(@typed, desk.offer,
+ read_deal(@typed, {\n    var paper = desk.offer\n    paper.media = :print\n    paper\n  },

views/cell_panel.stet tests/deals/form.tests
- desk.first_clear_terms(place)
+ desk.offer.terms()

views/cell_panel.stet tests/grid/against_a_model.tests
-   verdict = cell.verdict\n
+   verdict = if cell.deals.is_empty() { cell.verdict } else { :available }\n

views/cell_panel.stet tests/grid/against_a_model.tests
- for deal in cell.deals {
+ for deal in cell.deals[..1] {

views/cell_pictures.stet tests/grid/panels.tests
- or @pitch.competes_with(promise.right)
+ or not @pitch.competes_with(promise.right)

views/cell_pictures.stet tests/grid/panels.tests
- paper, tone: :clash)
+ paper)

views/contracts.stet tests/deals/contracts.tests
- terms.last < clock.today
+ terms.last <= clock.today

views/contracts.stet tests/deals/contracts.tests
- terms.first > clock.today
+ terms.first >= clock.today

views/counties.stet tests/counties/whole_map.tests
- else => :crowded
+ else => :double

views/county_field.stet tests/papers/editing.tests
- choose(@chips + [name])
+ choose(draft.counties + [name])

views/county_field.stet tests/papers/editing.tests
- on.blur={enter(copy @text, is_leaving: true)}
+ on.blur={clear()}

views/county_field.stet tests/papers/editing.tests
- @text.bytes[to..]
+ @text.bytes[from..]

views/county_map.stet tests/sizes/large_book.tests
- patches.retain(patch => focus.is_near(patch.tile))
+ patches.retain(patch => not focus.is_near(patch.tile))

views/deal_dialog.stet tests/deals/form.tests
- promise.deal != amending
+ amending is none or promise.paper != place.paper

state/deal_draft.stet tests/deals/form.tests
- media: terms.media,
+ media: Media.print,

state/deal_draft.stet tests/deals/form.tests
- is_exclusive: terms.is_exclusive,
+ is_exclusive: true,

state/deal_draft.stet tests/deals/form.tests
- if last < first {
+ if last <= first {

state/deal_draft.stet tests/deals/form.tests
- if @ending.is_open { end_of_time } else { @ending.last }
+ if @ending.is_open { some(@ending.last else end_of_time) } else { @ending.last }

views/deal_item.stet tests/grid/against_a_model.tests
- for rival in @rivals {
+ for rival in @rivals[..min(1, @rivals.size)] {

views/deal_item.stet tests/grid/against_a_model.tests
- terms.last < clock.today
+ terms.last <= clock.today

views/feature_dialog.stet tests/grid/features.tests
- var kind = initial.kind
+ var kind = Kind.comic

views/feature_dialog.stet tests/grid/features.tests
- other != id and is_same_name
+ other == other and is_same_name

views/grid_cell.stet app.tests
- if includes(terms.media, :online)
+ if includes(terms.media, :print)

views/grid_cell.stet tests/grid/against_a_model.tests
- class="plain cell shade-{cell.shade.name}"
+ class="plain cell shade-{if cell.shade == :clash { "sold" } else { cell.shade.name }}"

state/desk.stet tests/grid/against_a_model.tests
- deal.right.terms.last >= @offer.start }
+ deal.right.terms.last > @offer.start }

state/desk.stet tests/grid/against_a_model.tests
- is_current(deal) or not rivals_of(deal, promises).is_empty()
+ is_current(deal) and not rivals_of(deal, promises).is_empty()

views/grid_cell.stet tests/grid/against_a_model.tests
-   cell.verdict == :available\n
+   cell.verdict != :blocked\n

views/grid_tools.stet tests/papers/editing.tests
- cell.shade == shade and store.book.papers.has(paper)
+ cell.shade == shade and paper == paper

views/headings.stet tests/papers/editing.tests
- counties = territory.book.papers[id].counties
+ counties = paper.counties

views/offer_bar.stet tests/grid/against_a_model.tests
- Asked { ..desk.asked, start: value }
+ Asked { ..desk.asked, start: value?.with_day(1) }

views/overview.stet tests/grid/panels.tests
- 0 <= time.days_between
+ 0 < time.days_between

views/overview.stet tests/grid/panels.tests
- {@ending.size - most_listed}
+ {@ending.size}

views/territory_impact.stet tests/papers/editing.tests
- not (@gained.is_empty() and @lost.is_empty())
+ @gained.size != @lost.size

views/territory_impact.stet tests/papers/editing.tests
- if effect.started.is_empty() {
+ if effect.ended.is_empty() {

wording.stet tests/grid/against_a_model.tests
- cell.shade is not (:sold | :clash)
+ cell.shade is not :sold

views/paper_panel.stet tests/papers/editing.tests
- territory.effect?.started else []
+ territory.effect?.all() else []

views/paper_panel.stet tests/papers/saved_as_shown.tests
-     on.mouseleave={end_press()}\n
+ 

views/paper_panel.stet tests/papers/saved_as_shown.tests
-     on.mouseup={@held = none}\n
+ 

views/paper_panel.stet tests/papers/saved_as_shown.tests
- it.tile == clicked.tile)
+ it == clicked)

views/paper_panel.stet tests/papers/saved_as_shown.tests
-         on.mousedown={@warned_of = @started}\n
+ 

state/other_tabs.stet tests/papers/saved_as_shown.tests
- before.county_spelled(name)
+ store.book.county_spelled(name)

state/other_tabs.stet tests/papers/saved_as_shown.tests
-     @before = store.book\n
+ 

state/territory.stet tests/papers/saved_as_shown.tests
- replacing is none and @typing.territory == current.counties.sorted()
+ replacing is none

state/territory.stet tests/papers/saved_as_shown.tests
- name != replacing and not
+ not

views/contracts.stet tests/deals/contracts.tests
- spreadsheet_of(@table.matching_rows())
+ spreadsheet_of(@contracts)

views/deal_check.stet tests/deals/form.tests
- rights_text(promise.right.terms)
+ rights_text(right.terms)

views/deal_dialog.stet tests/deals/form.tests
- book.amend(id, deal.terms,
+ book.amend(id, Terms { ..deal.terms, media: :print },

state/deal_draft.stet tests/deals/form.tests
- is_exclusive: @is_exclusive })
+ is_exclusive: @is_exclusive and @media != :online })

views/deal_item.stet tests/deals/form.tests
- id = deal.deal
+ id = store.promises.first_where(it => place_of(it) == place_of(deal))?.deal else deal.deal

views/grid.stet tests/deals/typed_terms.tests
- if panel.subject == :cell(place) { @entry = (place, text) }
+ @entry = (place, text)

views/cell_pictures.stet tests/grid/panels.tests
- .filter(promise => promise.paper != place.paper)
+ .filter(promise => promise.paper == promise.paper)

state/trial.stet tests/bundles/trying_and_signing.tests
- if @ticked.is_empty() { toggle(place) }
+ toggle(place)

rules/calendar.stet prove
- first.month - 1 + months -
+ first.month - 1 + max(months - 1, 1) -

rules/terms.stet prove
- calendar.last_day(first, months)
+ calendar.last_day(first, min(months, 60))

rules/terms.stet prove
-   :online | :online => true
+   :online | _       => true

rules/bundle.stet prove
- if not @features[..at].has(feature) {
+ if at < 50 and not @features[..at].has(feature) {

rules/bundle.stet prove
- paper: @paper, terms, counties
+ paper: @paper, terms: Offer { ..@offer, is_exclusive: false }.terms_from(start), counties

rules/book/papers.stet prove
- deal.paper != id
+ Int(deal.paper) < Int(id)

rules/book/deals.stet prove
-   deal.terms = terms\n
+   deal.terms = Terms { ..terms, media: deal.terms.media }\n

rules/book/papers.stet prove
- if not served.has(county) {
+ if not served.has(county) and served.size < 200 {

rules/book/counties.stet prove
-   if index.named(kept) is some(known) { return known }\n
+ 

rules/book/counties.stet prove
- == key) { fail NameTaken {} }
+ == key) and name.size < 60 { fail NameTaken {} }

rules/impact.stet prove
- (reaches_beyond(was, now) or reaches_beyond(now, was))
+ reaches_beyond(now, was)

rules/opening.stet prove
- last >= @offer.start and
+ last > @offer.start and

state/store.stet tests/two_tabs/missed_changes.tests
- is_sure and change_as_shown(shown,
+ is_sure and shown == shown and change_as_shown(copy @book,

state/store.stet tests/two_tabs/ids.tests
- { restore(history.step_back(@book)) }
+ {\n    earlier = history.step_back(@book)\n    saving.save(newest => newest = copy earlier)\n  }

state/deal_draft.stet tests/two_tabs/open_forms.tests
- ending: reconciled(@ending, was.ending, now.ending),
+ ending: @ending,

app.stet tests/papers/leaving_unsaved.tests
- run while @is_drafting or saving.is_unsaved
+ run while @is_drafting

rules/clash.stet prove
-   overlap(@older.right, @newer.right)
+   overlap(@older.right, @older.right)

rules/county_names.stet rules/county_names.tests
- CountyKey { letters: letters_of(base), state }
+ CountyKey { letters: letters_of("{base}{state}"), state: none }

rules/county_names.stet rules/county_names.tests
-       and not is_same_name(before, "county")\n
+       and not is_same_name(before, "parish")\n

state/territory.stet tests/counties/spellings.tests
- added.add(county_key(name))
+ added.add(county_key("{name} {counties.size}"))

views/warnings.stet tests/counties/merging.tests
- pair.later, pair.first)
+ pair.first, pair.later)

views/merge_dialog.stet tests/two_tabs/missed_changes.tests
- store.change_as_shown(before, "Counties merged.",
+ store.change_as_shown(if before == after { before } else { copy store.book }, "Counties merged.",

rules/merger.stet prove
- impact_of(before.promises(), after.promises()).started
+ impact_of(before.promises(), after.promises()).all()

state/unreadable.stet tests/saving/unreadable_books.tests
- key.starts_with("book.unread")
+ key == "book.unread"

state/saving.stet tests/saving/hand_edited_backups.tests
-   from_text: read_book,\n
+ 

views/deal_item.stet tests/deals/ticking_counties.tests
- counties={deal.own_counties()}\n
+ counties={none}\n

views/deal_dialog.stet tests/deals/ticking_counties.tests
- counties: @choices, terms }, @others)
+ counties: @ticked else @choices, terms }, @others)

state/deal_draft.stet tests/two_tabs/ticked_counties.tests
- was.counties.map(own => counties_now(own, before)),
+ was.counties,

views/cell_panel.stet tests/deals/selling_where_clear.tests
- (desk.offer.terms(), as_own(cell.clear))
+ (desk.offer.terms_from(cell.verdict.start(desk.offer) else desk.offer.start), as_own(cell.clear))

state/trial.stet tests/bundles/trying_and_signing.tests
- sign_bundle(@where_clear else return,
+ sign_bundle(@tried else return,

state/territory.stet tests/papers/which_deals_move.tests
- (choice, today) = (@moving, clock.today)
+ (choice, today) = (Moving.every_deal, clock.today)

typed_counties.stet typed_counties.tests
- named.has(served[id]) == (limit == :only_in)
+ named.has(served[id])

rules/cell.stet tests/deals/own_counties.tests
- overlap(deal.right, rival.right).counties
+ if overlap(deal.right, rival.right).counties.is_empty() { [] } else { copy rival.right.counties }

rules/renumbering.stet prove
- { renumbered_list(own, ids) } else { none }
+ { renumbered_list(own[..1], ids) } else { none }

rules/book/papers.stet prove
-   if are_same_counties(before, @papers[id].counties) { return }\n
+   if before.size == @papers[id].counties.size { return }\n

rules/start_day.stet prove
- (8 - date.weekday()) % 7
+ 8 - date.weekday()

rules/start_day.stet prove
- if date.day == 1 { date } else { date.with_day(1).plus_months(1) }
+ date.with_day(1).plus_months(1)

rules/opening.stet prove
- try offer.starts_on.on_or_after(try calendar.day_after(obstacle.last))
+ try calendar.day_after(obstacle.last)

state/desk.stet tests/grid/start_days.tests
-   starts_on: @asked.starts_on,\n
+   starts_on: :any_day,\n

views/offer_bar.stet tests/grid/start_days.tests
- { from < clock.today }
+ { from != desk.offer.start }

views/cell_panel.stet tests/grid/start_days.tests
- no_start_text(desk.offer.starts_on)
+ no_start_text(:any_day)

views/county_map.css tests/counties/map_layout.tests
- max-width: 11em
+ max-width: 4em

views/county_map.css tests/counties/map_layout.tests
- scroll-initial-target: nearest
+ scroll-initial-target: none

state/saving.stet tests/saving/failed_saves.tests
- storage.watch("book", on.outside_change: catch_up())
+ storage.watch("book", on.outside_change: {})

state/saving.stet tests/saving/failed_saves.tests
-   history.clear()\n  note_outcome
+   note_outcome

state/store.stet tests/saving/failed_saves.tests
- history.has_earlier and not saving.is_out_of_date
+ history.has_earlier

state/store.stet tests/saving/failed_saves.tests
- history.has_later and not saving.is_out_of_date
+ history.has_later

state/saving.stet tests/saving/failed_saves.tests
- if @slot.has_failed and stored_book() is none { @slot.set(copy @book) }
+ if @is_untouched_sample and stored_book() is none { @slot.set(copy @book) }

state/store.stet tests/two_tabs/missed_changes.tests
-   saving.catch_up()\n  if saving.is_out_of_date {
+   if saving.is_out_of_date {

views/county_field.stet tests/papers/suggestions.tests
- no_options=""
+ no_options="" mode={:auto_highlight}

rules/book/papers.stet rules/tiles.tests
- plot.stay_near(@counties[county].tile)
+ plot.stay_near(@tiles()[0])

rules/county_index.stet prove
- @by_key.get_or_insert(county_key(name), [])
+ @by_key.get_or_insert(county_key(name.first_bytes(40)), [])

state/trial.stet tests/bundles/losing_the_paper.tests
-   @chosen_paper = @shown_paper\n
+ 

state/panel.stet tests/bundles/losing_the_paper.tests
-   trial.keep_within(saving.last_saved())
+   trial.keep_within(store.book)
