# Syndication Territory Grid

A grid of comics and columns against newspapers, for a syndicate's sales manager. It finds the deals that break an exclusive where circulation areas overlap, and shows what can still be sold and from when. It opens on a made-up syndicate. There's no server: the book is kept in the browser, and **Your book** downloads or opens a backup.

It's written in Stet, whose pages are experimental. It has been tried only in Chromium.

    stet run --watch        # serves it at http://127.0.0.1:8080, and needs Node 22.15 or later
    stet test               # runs the tests, and needs Chromium for those of the page
    stet test --scripts     # also times a national paper in the built page
    stet prove              # proves the claims
    slow/plant_mistakes.py  # checks that those catch the mistakes in slow/mistakes.txt
    stet release            # writes the site to site/dist

## Limits

- **The page guesses no further at a spelling** than the rules below say. `Ft. Bend` and `Fort Bend` are two counties, as are `Orleans` and `Orleans Parish`, `Baltimore` and `Baltimore City`, and any misspelling. The only guard is the "New to the map" warning. To join two, rename one to the other's name. That goes too for a `Boone CO` that an earlier version made of `Boone Co.`, which gets no warning.
- **A territory has no dates.** It applies to the whole term of each deal that moves with it, so dropping a county also settles their clashes that really happened there, and a merge can start one in the past.
- **The book is kept in the browser's local storage.** Two tabs that save within a few milliseconds may lose one change, and a browser that's killed may lose a minute's. An unreadable book shares that room, and if there's none to set it aside, no change is saved over it.

## Using it

- **Set an offer** above the grid: a start, whether that has to be a Monday or the 1st of a month, a length, print or online, and whether it's exclusive. Each empty cell is shaded as available, opening on a later date, or blocked. One that waits or is blocked also says how many of its counties are clear.
- **Click a cell** to see its deals, what's in its way, a timeline and a map. If just some counties are clear, it names them and offers a deal there. The arrow keys move among the cells.
- **Type into a cell** to add a deal, as in `6/1/27 for 2 years, print, exclusive` or `Mar 2027 onward both except Pike`. Enter begins with the first clear term, and **Add a deal** has a form, where a deal can be given its own counties. Any clash is shown before you save.
- **Click a paper's name** to redraw its territory. The grid previews it, and the panel lists the clashes that it would start, change or settle, and which deals move with it or stay put.
- **Try a bundle** of features in one paper, to see which promises it would break, and when and where all of it is clear together. On a laptop, the number of those promises and the first of them stay in sight under the checklist as you tick. On a phone you have to scroll to them.
- **Contracts** lists every deal, with any counties of its own, and downloads them as CSV. **Counties** maps the overlaps, and is where a county is renamed or merged. Ctrl+Z undoes up to 100 saved changes, until the page is left or another tab changes the book.

## The rules

1. Two deals clash exactly when they share a feature, county, medium and date, and at least one is exclusive.
2. A clash appears in both cells.
3. An opening date is offered only if the whole proposed term is clear.
4. A merge puts the remaining county in place of the other in a deal's own counties, once, and changes nothing else in any deal. It ends no clash, and the clashes that it starts are exactly those that it listed.
5. Two counties whose names count as the same are never in a book without a warning.
6. Any backup that the page has written, in this version or an earlier one, opens with the same deals, county names and territories.
7. A deal with its own counties covers exactly those, and never none, until that deal is edited or one of them is merged.
8. The counties offered as clear are exactly those where the whole term is clear, so signing there adds no clash.
9. Every start that the page proposes is a day of the kind chosen under **Starts on**.
10. That choice changes no saved deal and no clash, and Any day rules out no start.
11. No change is made to a book that lacks what another tab has saved.
12. No change is unsaved without a warning on show.
13. A paper gets only counties that were typed or picked.
14. A bundle is signed only for the paper that it was ticked for.

In more detail:

- A term includes its first day and its last. Twelve months from March 15 end on March 14. A deal may have no end date.
- A cell is *blocked* only if no later start of the chosen kind would ever be clear. There's no horizon, so an opening may be years away.
- An offer starts on the first day of the chosen kind that's before neither From nor today, and From keeps what was typed. The calendar ends with the year 9999, so a From after its last such day gives that day. Like the rest of the offer, the choice isn't saved.
- An opening is the first day of the chosen kind from which the whole term is clear, counted from that day. So a gap that fits a term from a Tuesday may be passed over for a Monday, and the cell may even be blocked. A date that's typed or put in a deal's form stays as it was given.
- Rule 1 has no exceptions. Two deals with the same paper can clash, and a clash in the past is still shown.
- A deal that clashes can be saved, after a warning, since the book has to match what was really signed.
- A deal either follows its paper, and covers the counties that the paper serves now, or has its own counties. Rules 1 to 3 go by the counties that each deal covers. Deals in older books and backups follow their papers.
- A deal's form offers the counties that its paper serves or the deal already has, and marks each where the deal would clash, ticked or not.
- Typed terms may end with `except` or `only in`, and then a list of counties, read as in a territory. Either gives the deal its own counties, and `except` takes the paper's others as they are today. A name that the paper doesn't serve is refused, and so is an empty list or one that leaves nothing. If the paper serves two counties that count as the same, the name means both. No deal adds a county to the map.
- A county is *clear* if the offer's whole term, from the offer's start, would clash with nothing there. For a bundle, it has to be clear for every feature. Signing in just the clear counties gives each deal those as its own, and signing a whole territory makes deals that follow the paper.
- If a bundle's paper leaves the book, in any way and from either tab, its ticks are cleared, and stay so even if the paper comes back. If the bundle is on show, a notice says why until it's dismissed. Only **Sell to** or a click in another column moves ticks to another paper.
- Redrawing a territory never changes a deal's own counties. Of the deals that follow the paper, all move with it, or those that haven't ended, or none, as chosen. A deal has ended if its last day is before today. The rest keep the old territory as their own counties. If the counties haven't changed, no deal does. If the paper had no county, there's nothing to keep, so they all move.
- A county stays on the map while a paper serves it or a deal names it.
- A map keeps any word of up to ten letters whole on its tile, and a longer one if it's no wider than ten letters can be. All its tiles grow to fit the widest, so it may scroll. In Chromium it then opens on the paper's own counties.
- A cell may hold several deals. It counts as empty again if they all end before the offer starts, and none clashes. An offer starts today at the earliest.
- Typed terms take a missing start, length or medium from the offer, but are exclusive only if they say so. `3/1/27` is in March. A deal can be signed or changed only with dates from 1900 to 2199, in a bundle too.
- A typed two-digit year from 50 to 99 is 1950 to 1999, and one from 00 to 49 is 2000 to 2049. Any other year needs four digits, and is always shown with them. After a month's name, two digits need an apostrophe, as in `Sep '95`. A saved date is never reread, so a deal that shows 2098 in place of 1998 has to be edited.
- `St. Clair`, `st clair` and `St Clair County` are one county. In a county's name, spaces, hyphens, dashes, accents and characters that can't be seen don't count. `Saint` is `St.` and `Sainte` is `Ste.`, even if they're run into the next word. The state is never run into the name, so `Martin` isn't `Mart, IN`. The book keeps the spelling that it had first. In a paper's or a feature's name, spaces between words, hyphens and accents do count.
- Enter, Tab and a comma each take a county as it was typed, even if that's part of another's name. A suggestion is taken only by a click, or by the arrow keys and then Enter.
- The two-letter postal code of a US state or DC, in either case, belongs to the county typed or pasted just before it. `Lake County, IL`, `Lake, IL`, `Lake County IL` and `lake il` are all `Lake IL`, which a clash calls "Lake County, IL". Renaming a county reads a name in the same way, and takes just one.
- `Lake`, `Lake IL` and `Lake IN` are three counties, and never clash with each other. So the warning about a new county also names any that the book has in another state or none.
- A code is refused unless the last change to the paper was to type or paste a county with no state. One that was picked from the map or the suggestions doesn't count. A stray code refuses the whole of a paste.
- Only those 51 codes are known. `Illinois`, `Ill.` and `PR` are read as counties, as `Washington` and `Ohio` have to be. `Co.` with its full stop, straight after a county's name, means County. After a comma or the word County, or with no full stop, it's Colorado. A comma, a semicolon, a tab or a line break has to come between one county and the next, and double quotes are ignored.
- Saved counties are never joined unasked, and one called `IL` stays a county. While a book has two that would be one if typed today, such as `Lake IL` and `Lake County IL`, the page warns of it and names both. With several pairs it says how many, and takes one at a time. Each later spelling makes a pair with the first, so three spellings are two pairs. It offers to merge a pair under the name that the book had first.
- Renaming a county to another's name offers to merge it into that one. That's how to join `Lake` and `Lake IL`.
- A merge asks first, and lists the clashes that it would start. Then every paper that served either county serves the remaining one, once, as does every deal that named either, and the other leaves the map. One Undo takes it all back.
- A backup is refused only if it can't be read or refers to something missing. A deal with an empty list of counties can't be read. A backup with a repeated county, or a paper with no county, opens with a warning that stays until that's mended.
- A backup opens whatever its ids are. A book in the browser whose ids have all but run out gets new ones as it's read. In either, a county that's on an earlier one's tile moves to the nearest that's free.
- If the browser's saved book can't be read, the page opens on the sample, and its warning offers the text as a file, exactly as it was saved. **Your book** goes on offering it, along with any earlier ones, for as long as the browser keeps its storage.
- If another tab changes the paper, deal or feature that's being edited, the form takes that up, except in a field or a county that has been edited here. Once a deal's form has its own counties, a territory that's redrawn elsewhere changes none of its ticks.
- An unsaved territory follows a county that another tab renames or merges. The book keeps no record of a merge, so that's worked out from the names, or from the county that papers and deals have gained. If neither tells, a county that the edit had added shows as new to the map. A deal's form follows a merge in the same way, and says so if a county that was ticked has left the map. A saved paper's edit ends if another tab deletes that paper or opens another book, and a new paper's goes on. A backup counts as another book, so its ids change as it's opened.
- A change is made only to the book that was shown. If this tab had missed another's change, or one came while a question such as "Delete this deal?" was open, the page shows it and has to be asked again.
- A change that the browser has no room for stays in its tab, unsaved. A warning that can't be dismissed then stays above every section and says to download a backup, as **Your book** does. If no other tab has saved since, the next change that fits saves them all, even if the saved book has been erased or damaged meanwhile.
- Once another tab has saved, a tab with unsaved changes says that its book is out of date, and refuses every change, Undo and Redo included. It offers a backup of its own version. **Go on from the saved book** asks first, drops the unsaved changes for good, and closes whatever is in the panel, unless that's a bundle.
- The browser asks before the page is left with a paper unsaved, or after a save that it had no room for. A half-filled form for a deal, a feature or a county's name goes without a question.
- A paper's Save also asks for a second click if a county left in the field starts a clash that hadn't been shown.

## What's proved

These hold for every book and every offer, and their claims are in site/src/rules. Three gaps apply to them all:

- **The proofs cover how answers and changes are worked out.** That the page passes on what you typed or chose, shows the answer and saves the result is only tested.
- **Which spellings count as one county is only tested.** The proofs take that as given.
- **They say nothing about a calculation that crashes or never ends,** though the search for an opening is proved to end.

Clashes:

- **Rule 1.** Two deals are found to clash exactly when the rule says so. The list of clashes, and each deal's own list, has every such pair and no other. A clash gives just the counties, media and dates that both deals cover.
- **Rule 2.** Both deals' cells get the clash shade, and no cell gets it without a clash.
- **Rule 7.** A deal with its own counties covers exactly those, and has at least one. Any other deal covers just its paper's. Once a deal has its own, no change below alters them, except editing that deal or a merge.
- **The promises affected.** Those listed for a new deal or a bundle are exactly those that it would break. For a redrawn territory, the lists have exactly the clashes that would start, end or change their counties.

What can be sold:

- **Rule 3.** "Available" means that the whole term is clear from the offer's start. An opening is the first later day of the chosen kind from which the whole term is clear, and "Blocked" means that there's no such day. The same goes for a whole bundle.
- **The whole term** runs to the day before its anniversary, or to the end of a month that's too short to have one. No term runs past the year 9999, and one with no end date runs to the end of it.
- **The deals "in the way"** are exactly those that rule out a day of the chosen kind, from the offer's start up to the opening. An offer that has to wait or is blocked always has one.
- **Rule 8.** A paper's county is called clear exactly when the whole term is clear there, from the offer's start. Selling in all of those at once breaks no promise. A deal's form marks exactly the counties where the deal would clash.
- **Rule 9.** An offer starts on the first day of the chosen kind that's before neither From nor today, if there's one by the end of 9999. Every opening is of that kind too.
- **Rule 10.** Any day allows every date. No offer changes which deals belong to a cell, or whether it has the clash shade. A later start can still turn a Sold cell into an empty one, if its deals will have ended by then.
- **A bundle** signs one deal for each of its features, all for one paper and on the offer's terms, or else it signs none. It's refused just if its years aren't from 1900 to 2199, or if it names something that's no longer in the book. Signing it on a clear date, or in the clear counties, adds no clash. Which paper and features it names is up to the page, which drops a deleted feature, and clears the ticks if the paper has gone. That's only tested.

Changes to the book:

- **A change does what was asked, and no more.** Signing, editing or deleting a deal leaves every other deal and every territory alone. Deleting a paper or a feature takes just its own deals. Renaming a feature, or renaming, moving or removing a county, changes no deal and no territory.
- **Nothing refers to something that has gone,** whether that's a paper, a feature or a county.
- **Years.** No deal is signed or edited with a date before 1900 or after 2199, though it may have no end date. A saved book or a backup may still have such a date. Two digits stand for the year from 1950 to 2049 that ends in them.
- **A saved territory** has each county that was asked for and no other. Saving it changes no other paper, and renames or removes no county. If its counties have changed, the deals that were chosen to stay put get exactly the old ones as their own, unless there were none. Nothing else in any deal changes.
- **No county is added twice,** or renamed to become a copy of another. If an old book already has one twice, a paper that's saved keeps whichever it had.
- **Rule 5.** If a book has two counties whose names count as the same, the check behind the warning finds at least one of them. It pairs each later spelling with the first, and pairs nothing else. It also finds exactly the papers that have no county.
- **Rule 4.** A merge ends no clash, and lists exactly those that it starts. Every paper or deal that had either county then has the remaining one, once. Nothing else in any deal changes, and nor does any other county.
- **Two tabs.** If another tab changes a list of counties that's being edited here, each county ends up as that tab saved it, unless it was added or dropped here.
- **Rule 6, in part.** Once a backup has been read, the book gets all of its counties, features, papers and deals, and nothing else. Giving them new ids, or moving a county off another's tile, changes no deal, name or territory. Writing and reading the file are only tested, and so is that no id is ever used twice.

## What's checked at run time

- Whenever a saved book or a backup is read: that nothing in it refers to something missing, that no new id could repeat an old one, and that no deal ends before it starts or has an empty list of counties. If that fails, it isn't opened.
- Whenever an offer is made: that its start is a day of its kind.
- On every change: that a tab with unsaved changes isn't out of date. On every one but Undo and Redo: that the book is the one that was shown.
- Only the paper's form refuses a territory with no county, since the grid has to be able to preview one.

## What's only tested

No proof reaches the views or the vars.

- That the grid, a cell's panel and a bundle pass the right values to the rules, and show what comes back. They're compared with a slow model of the brief, on generated books.
- That the territory which is saved is the one shown. That's compared with a model, over generated typing, corrections, clicks on the map, Undo, Revert, opening another paper and changes in another tab. Following a merge is tested only by examples.
- That none of the seventeen ways to change the book acts on one that wasn't shown, that a form keeps another tab's edits, and that an unsaved paper isn't dropped without a word.
- Rules 11 and 12. Two tabs are compared with a model over random changes, Undo, Redo and reloads, with and without room. Each of the seventeen ways is also tried with no room, and in a tab that's out of date.
- Rules 13 and 14, with every part of a name typed and ended in each way, and thirteen things that can happen to the book under a bundle.
- That a date given in a form or in typed terms stays as it was given, whatever the offer starts on.
- That an older book is read with every deal following its paper, and so with the clashes and openings that it had.
- Reading typed terms and their counties, matching the names of counties and their states, and turning the form's list of them into a territory.
- That no clash is listed twice, and that the page's own changes never give a book a repeated county or a paper with none.
- That any book in the browser opens from its own backup, whatever its flaws or ids, that each county then has a tile to itself, and that every unreadable book is offered byte for byte. These are tried on generated books and histories.
- All else that the page draws and does: its figures, the timeline and maps, that a name is whole on its tile, saving, Undo, backups old and new, two tabs at once, a phone's width, a paper of 60 counties, and that a bundle's answer is in sight.
- A book of 60 features, 80 papers and 1,600 deals. It works, but a click then takes a quarter of a second or more, and loading about two seconds.
- A paper of 3,143 counties: a new or a saved one in the sample, and a saved one in a book of 3,000 counties and 1,600 deals. Pasting them takes one to three seconds, Save up to one, and a letter up to half of one. test/national.mjs fails at six seconds for a paste or Save, and two for a letter. Where new counties go on the map is compared with a model.

slow/mistakes.txt lists mistakes that these tests and proofs have to catch. Many got past them at first, so a new kind may still. Planting them all takes most of an hour, so the gate leaves that out.

## The code

In site/src, rules/ has the proved rules, state/ has the vars, and views/ has the markup, each with its styles beside it. shorthand.stet reads typed terms, and typed_counties.stet the counties at their end.

It uses Stet's look, data_table (for the grid and the contracts), undo, uploads, icons, dialog, toasts, tabs, tooltips, shortcuts, floating and combobox. These parts were left:

- **data_table's `grid`** edits the fields of a row, and here a column is a paper and a cell holds a list of deals. The cursor does use its `cells` rules.
- **combobox's MultiSelect** cuts a list at its commas and drops any repeats before the page sees it, so `Lake, IL; Lake, IN` would lose a county. The territory's field is a Combobox with chips of its own.
- **combobox's picker that ticks several** keeps the focus in a text field, so a phone's keyboard would cover the deal form's warning. A deal's counties are plain checkboxes.
- **panes** keeps its panes side by side or stacked, and on a phone this panel has to become a sheet over the grid.
- **zoomable** fits a whole picture in its frame. The counties are buttons that have to stay large enough to read, so a large map is cropped or scrolls.
- **sortable** orders a list, and suits neither a table's columns nor a map with gaps.
- **menus** had no job, since backups need a few words of explanation and so have a dialog.
