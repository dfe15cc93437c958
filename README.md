# Syndication Territory Grid

A syndicate sells comics and columns to newspapers, and often promises a buyer that nobody else in its area will get the same one. Those areas overlap, so such a promise is easy to break by accident. This page is for the syndicate's sales manager. It finds the contracts that conflict, and shows what can still be sold and from when.

It uses these words:

- A **feature** is a comic or a column. Each is a row of the grid.
- A **paper** is a newspaper that buys features. Each is a column of the grid, and the counties that it serves are its **territory**.
- A **deal** is a contract for one feature in one paper. It has a **term**, which is its span of dates, and is for print, online or both. It may be **exclusive**, and a deal that breaks an exclusive makes a **clash**.
- The **offer** is the deal that you hope to sell. You set it above the grid, and each empty cell shows whether it could be sold there.
- A **bundle** is several features that are offered to one paper together.
- The **book** is all your features, papers, counties and deals. There's no server, so it's kept in your browser.

## Starting it

The page is written in Stet, whose pages are experimental, and it has been tried only in Chromium. You need Stet, and Node 22.15 or later. Run this in the project's folder, and open http://127.0.0.1:8080.

    stet run --watch

## A first sale

The page opens on a made-up syndicate with two clashes to settle. Its dates count from this month, so yours will differ from day to day, but these steps won't. If you've used the page before, choose **Your book**, download a backup if you want one, choose **Load the sample**, and reload.

1. **See what can be sold.** The offer starts as an exclusive year in print, from the 1st of next month. Each empty cell says "Available", gives the day that it opens, or says "Blocked". Where Moth & Lantern meets Cedar Post, it says "Blocked" and "2 of 4 clear".
2. **Click that cell.** The panel says that Alder Beacon and Elk Eagle are in the way, and that the offer is clear in Cedar and Holt counties.
3. **Type a deal.** Type `1y print exclusive`, and a box opens on the cell.
4. **Read its clashes.** It clashes with Alder Beacon in Boone County, since the Beacon has an exclusive there. It also clashes with Elk Eagle in Dunn County, where the Eagle already runs the comic. The button says "Save with a clash". Press Escape instead.
5. **Sell where it's clear.** Click **Sell it just there…** in the panel. The form has Cedar and Holt ticked, and says "Breaks no promise." Click **Save deal**.
6. **Close the panel.** The cell now shows an exclusive in 2 counties, and there are still just two clashes. Ctrl+Z takes the sale back.

## What else it does

- The arrow keys move among the cells. A cell's panel also has its deals, a timeline, a map, and a form under **Add a deal**.
- Clicking a paper's name lets you redraw its territory. The grid previews that, and the panel lists the clashes that it would start, change or settle, and which deals move with it.
- **Try a bundle** shows which promises a bundle would break, and when and where all of it is clear. On a laptop, their number and the first of them stay in sight as you tick. On a phone you have to scroll to them.
- **Contracts** lists every deal, with any counties of its own, and downloads the list as CSV.
- **Counties** maps the overlaps, and is where you rename, merge or rearrange counties.
- **Your book** downloads or opens a backup, or starts an empty book.

## The rules

### Clashes

- Two deals clash exactly when they share a feature, county, medium and date, and at least one is exclusive. That goes even for two deals with one paper, and for a clash in the past.
- A clash appears in both cells.
- A clash is shown before you save a deal, but you can save it anyway, since the book has to match what was really signed.
- A term includes its first day and its last, so twelve months from March 15 end on March 14. A deal may have no end date.

### The offer and the cells

- The offer starts on the first day of the kind chosen under **Starts on** that's before neither **From** nor today. The kinds are any day, a Monday and the 1st of a month. From keeps what you typed. The calendar ends with the year 9999, so a From after its last such day gives that day.
- Every start that the page proposes is a day of that kind. The choice changes no saved deal and no clash, and Any day rules out no start. No part of the offer is saved.
- An opening date is offered only if the whole term is clear. It's the first day of the chosen kind for which that's so, and may be years away. A gap that fits a term from a Tuesday may be passed over for a Monday.
- A cell is blocked only if no later start of that kind would ever be clear.
- A cell may hold several deals. It counts as empty again if they all end before the offer starts, and none clashes.
- A county is *clear* if the offer's whole term, from the offer's start, would clash with nothing there. The page offers exactly those counties, so signing there adds no clash. A cell that waits or is blocked says how many it has.

### Typing a deal

- You can type terms such as `6/1/27 for 2 years, print, exclusive` or `Mar 2027 onward both except Pike`. Enter, F2 or a double click begins with the first clear term, or with the offer's if the cell is blocked.
- A missing start, length or medium is taken from the offer, but a deal is exclusive only if you say so.
- A date that you type or put in a form stays as you gave it, whatever the offer starts on. `3/1/27` is in March.
- A deal can be signed or changed only with dates from 1900 to 2199, in a bundle too.
- Two digits stand for a year from 1950 to 2049. After a month's name they need an apostrophe, as in `Sep '95`. Any other year needs four digits, and is always shown with them. A saved date is never reread, so a deal that shows 2098 in place of 1998 has to be edited.
- The terms may end with `except` or `only in` and a list of counties, which is read as a territory is. A name that the paper doesn't serve is refused, and so is a list that's empty or leaves nothing. If the paper serves two counties that count as the same, the name means both.

### A deal's counties

- A deal either *follows* its paper, and covers the counties that the paper serves now, or has its *own* counties. Clashes and openings go by the counties that each deal covers. Deals in older books and backups follow their papers.
- A deal with its own counties covers exactly those, and never none, until that deal is edited or one of them is merged.
- A deal gets its own counties from its form, from `except` or `only in`, or by being signed in just the clear counties. `except` takes the paper's other counties as they are today. Signing a whole territory makes a deal that follows the paper.
- The form offers the counties that the paper serves or the deal already has, and marks each one where the deal would clash, ticked or not. No deal adds a county to the map.

### Bundles

- A county is clear for a bundle only if it's clear for every feature in it.
- A bundle is signed only for the paper that it was ticked for. Only **Sell to** or a click in another column moves its ticks to another paper.
- If that paper leaves the book, in any way and from any tab, the ticks are cleared, and stay so even if it comes back. If the bundle is on show, a notice says why until it's dismissed.

### Territories

- A paper gets only counties that were typed or picked. Enter, Tab and a comma each take a county as it was typed, even if that's part of another's name. A suggestion is taken only by a click, or by the arrow keys and then Enter.
- A comma, a semicolon, a tab or a line break has to come between one county and the next. Double quotes are ignored.
- When you redraw a territory, you choose which of the deals that follow the paper move with it: all, none, or those whose last day isn't before today. The rest keep the old territory as their own counties. If the counties haven't changed, no deal does. If the paper had no county, they all move.
- Save asks for a second click if a county that was left in the field starts a clash that hadn't been shown.

### Counties' names

- `St. Clair`, `st clair` and `St Clair County` are one county, and the book keeps the spelling that it had first. Spaces, hyphens, dashes, accents and characters that can't be seen don't count. `Saint` is `St.` and `Sainte` is `Ste.`, even if they're run into the next word.
- In a paper's or a feature's name, spaces between words, hyphens and accents do count.
- The two-letter postal code of a US state or DC, in either case, belongs to the county typed or pasted just before it. `Lake County, IL`, `Lake, IL`, `Lake County IL` and `lake il` are all `Lake IL`, which a clash calls "Lake County, IL". The state is never run into the name, so `Martin` isn't `Mart, IN`.
- `Lake`, `Lake IL` and `Lake IN` are three counties, and never clash with each other. So the warning that a county is "New to the map" also names any that the book has in another state or none.
- A code is refused unless the last change to the paper was to type or paste a county with no state. One that was picked from the map or the suggestions doesn't count. A stray code refuses the whole of a paste.
- Only those 51 codes are known. `Illinois`, `Ill.` and `PR` are read as counties, as `Washington` and `Ohio` have to be.
- `Co.` with its full stop, straight after a county's name, means County. After a comma or the word County, or with no full stop, it's Colorado.

### Renaming, merging and the map

- Renaming a county reads a name in the same way, and takes just one. If that's another county's name, the page offers to merge it into that one, which is how to join `Lake` and `Lake IL`.
- Saved counties are never joined unasked, and one called `IL` stays a county.
- While a book has two counties that would be one if typed today, the page warns of it, names both, and offers to merge them under the name that it had first. With several pairs, it says how many and takes one at a time. Each later spelling makes a pair with the first, so three spellings are two pairs.
- A merge asks first, and lists exactly the clashes that it would start. It ends none. Every paper or deal that had either county then has the remaining one, once, and the other leaves the map. Nothing else in any deal changes, and one Undo takes it all back.
- A county stays on the map while a paper serves it or a deal names it.
- A map keeps any word of up to ten letters whole on its tile, and a longer one if it's no wider than ten letters can be. All its tiles grow to fit the widest, so it may scroll. In Chromium it then opens on the paper's counties.

### Saving and Undo

- Ctrl+Z undoes up to 100 changes, until the page is left or another tab changes the book.
- No change is unsaved without a warning on show. One that the browser has no room for stays in its tab. A warning that can't be dismissed then stays above every section and says to download a backup, as **Your book** does.
- If no other tab has saved since, the next change that fits saves them all, even if the saved book has been erased or damaged meanwhile.
- The browser asks before the page is left with such changes, or with a paper unsaved. A half-filled form for a deal, a feature or a county's name goes without a question.
- If the saved book can't be read, the page opens on the sample, and its warning offers the text as a file, exactly as it was saved. **Your book** goes on offering it, and any earlier ones, for as long as the browser keeps its storage.

### Backups

- Any backup that the page has written, in this version or an earlier one, opens with the same deals, county names and territories.
- A backup is refused only if it can't be read or refers to something missing. A deal with an empty list of counties can't be read. A repeated county, or a paper with no county, only gets a warning that stays until it's mended.
- A backup opens whatever its ids are. It counts as another book, so it's given new ones, as is a saved book whose ids have all but run out. In either, a county that's on an earlier one's tile is put on the nearest that's free.

### Two tabs

- A change is made only to the book that was shown. If this tab had missed another's change, or one came while a question such as "Delete this deal?" was open, the page shows it and has to be asked again.
- No change is made to a book that lacks what another tab has saved. So once another tab saves, a tab with unsaved changes says that it's *out of date*, refuses every change, Undo and Redo included, and offers a backup of its own version.
- **Go on from the saved book** ends that. It asks first, drops the unsaved changes for good, and closes whatever is in the panel, unless that's a bundle.
- If another tab changes the paper, deal or feature that you're editing, the form takes that up, except in a field or a county that you've edited. Once a deal's form has its own counties, a territory that's redrawn elsewhere changes none of its ticks.
- An unsaved paper or deal follows a county that another tab renames or merges. The book keeps no record of a merge, so that's worked out from the names, or from the county that papers and deals have gained. If neither tells, a county that a paper's edit had added shows as new to the map. A deal's form says so if a ticked county has left the map.
- A saved paper's edit ends if another tab deletes that paper or opens another book. A new paper's edit goes on.

## Limits

The first three can hide a clash. Their only guard is the "New to the map" warning, so read it.

- **The page guesses no further at a spelling than the rules say.** `Ft. Bend` and `Fort Bend` are two counties, as are `Orleans` and `Orleans Parish`, `Baltimore` and `Baltimore City`, and any misspelling. To join two, rename one to the other's name. That goes too for a `Boone CO` that an earlier version made of `Boone Co.`, which gets no warning.
- **A list that's written as a sentence is misread.** `Elk, Amity, and Pike counties` gives Elk, Amity and a new county called `and Pike counties`, though that's how the page itself words a list. Likewise `Boone and Dunn` is one county.
- **A spreadsheet with its states first is misread.** Each state goes to the county on the row above. Under a heading, the rows `IL Cook`, `IN Lake` and `WI Kenosha` give `Cook IN`, `Lake WI` and `Kenosha`. With no heading, the paste is refused. Put the counties' column first.
- **The search in Contracts finds only what's in a deal's row.** That's its feature, paper, rights, use, dates, status and own counties. So searching for a county doesn't find the deals that cover it by following their papers.
- **A tab that's out of date still shades its cells from its own book.** It may say "Available" or "Breaks no promise" where the other tab's deals would clash.
- **A territory has no dates.** It applies to the whole term of each deal that moves with it. So dropping a county also settles clashes that really happened there, and a merge can start one in the past.
- **The browser's local storage can lose work.** Two tabs that save within a few milliseconds may lose one change, and a browser that's killed may lose a minute's. An unreadable book shares that room, and if there's none to set it aside, no change is saved over it.
- **A tab that's left open on a much older version can lose work too.** One from before deals had their own counties drops them all when it saves.

## What's proved

Stet proves the following for every book and every offer. The claims are in site/src/rules, and three gaps apply to them all:

- The proofs cover how answers and changes are worked out. That the page passes on what you typed or chose, shows the answer and saves the result is only tested.
- Which spellings count as one county is only tested, and the proofs take it as given.
- They say nothing about a calculation that crashes or never ends, though the search for an opening is proved to end.

**Clashes.** Two deals are found to clash exactly when the rule says so. The list of clashes, and each deal's list, has every such pair and no other, with just the counties, media and dates that both cover. Both cells get the clash shade, and no other cell does. A new deal or a bundle lists exactly the promises that it would break, and a redrawn territory exactly the clashes that it would start, end or change.

**What can be sold.** The offer's start, "Available", each opening, "Blocked" and the clear counties are just as the rules say, for a cell or a whole bundle. The exception is the start for a From after the calendar's last such day. A term runs to the day before its anniversary, or to the end of a month that's too short to have one, and never past the year 9999. The deals "in the way" are exactly those that rule out a start before the opening, and an offer that waits or is blocked always has one. A deal's form marks exactly the counties where it would clash. Any day allows every date, and no offer changes a cell's deals or its clash shade.

**A deal's counties.** A deal covers just its own counties, of which it has at least one, or else just its paper's. Only editing it or a merge alters its own.

**Bundles.** A bundle signs one deal for each of its features, all for one paper and on the offer's terms, or else it signs none. It's refused just for its years, or for naming something that has gone. Signing it on a clear date, or in the clear counties, adds no clash. Which paper and features it names is only tested.

**Changes to the book.**

- Signing, editing or deleting a deal leaves every other deal and every territory alone. Deleting a paper or a feature takes just its deals. Renaming a feature, or renaming, rearranging or removing a county, changes no deal and no territory.
- Nothing ever refers to a paper, a feature or a county that has gone.
- No deal is signed or edited outside the allowed years, though a saved book may still have such a date. Two digits stand for the right year.
- A saved territory has each county that was asked for and no other. Saving it changes no other paper, and renames or removes no county. The deals that were to stay put get exactly the old counties, and nothing else in any deal changes.
- No county is added twice, or renamed to become a copy of another. If an old book has one twice, a paper that's saved keeps whichever it had.
- The checks behind the warnings pair each later spelling of a county with the first and nothing else, and find exactly the papers that have no county.
- A merge changes the book, and lists its clashes, just as its rule says.
- If another tab changes a list of counties that's being edited here, each county ends up as that tab saved it, unless it was added or dropped here.
- Once a backup has been read, the book gets all of its contents and nothing else. New ids and new tiles change no deal, name or territory.

## What's checked as it runs

- Whenever a saved book or a backup is read, the page checks that nothing in it refers to something missing, that no new id could repeat an old one, and that no deal ends before it starts or has an empty list of counties. If that fails, it isn't opened.
- Every offer's start is checked to be a day of its kind.
- Every change checks that the tab isn't out of date. All but Undo and Redo also check that the book is the one that was shown.
- Only the paper's form refuses a territory with no county, since the grid has to be able to preview one.

## What's only tested

No proof reaches the views or the page's state, so everything else is only tested.

- The grid, a cell's panel and a bundle are compared with a slow model of the brief, on generated books.
- The territory that's shown and saved is compared with a model, over generated typing, clicks, Undo and changes in another tab. Following a merge is tested only by examples.
- Two tabs are compared with a model over random changes, Undo, Redo and reloads, with and without room. Each of the seventeen ways to change the book is tried on a book that wasn't shown, with no room, and in a tab that's out of date.
- Every part of a county's name is typed and ended in each way, and a bundle is put through thirteen things that can happen to the book.
- Generated books and histories test that any book opens from its own backup, that no id is used twice, that each county has a tile to itself, and that every unreadable book is offered byte for byte. They also test that no change gives a book a repeated county or a paper with none.
- Reading typed terms and counties' names, writing and reading files old and new, and that no clash is listed twice are tested too. So is all else that the page draws and does, at a laptop's width and a phone's. The first sale above is run on five different dates.
- A book of 60 features, 80 papers and 1,600 deals works, but a click then takes a quarter of a second or more, and loading about two seconds.
- test/national.mjs gives 3,143 counties to a new and a saved paper in the sample, and to a saved one in a book of 3,000 counties and 1,600 deals. Pasting them takes one to three seconds, Save up to one, and a letter up to half of one. It fails at six seconds for a paste or Save, and two for a letter. Where new counties go on the map is compared with a model.

## Working on it

    stet test               # runs the tests, which takes a quarter of an hour and needs Chromium
    stet test FILE          # runs one file of them
    stet test --scripts     # also times a national paper in the built page
    stet prove              # proves the claims
    slow/plant_mistakes.py  # checks that those catch the mistakes in slow/mistakes.txt
    stet release            # writes the site to site/dist

Planting all the mistakes takes most of an hour, so the gate leaves it out. Many got past the tests at first, so a new kind may still.

The code is in site/src:

- rules/ has the proved rules, each with its tests beside it. The ways to change a book are in rules/book/.
- state/ has what the page knows. Changes go through store.stet, saving.stet knows whether they're saved, and other_tabs.stet keeps an unsaved paper or deal in step with other tabs.
- views/ has the markup, each file with its styles beside it.
- tests/ has the page's tests, by subject, and the steps that they share are in tests/driving.tests.
- shorthand.stet reads typed terms, typed_counties.stet reads the counties at their end, and wording.stet puts answers into words.

In the code, only counties are *merged*, and a form is *reconciled* with another tab. Deals *move* with a territory, ids are *renumbered*, and a county is *put on a tile*. *Own* always means a deal's own counties.

The page uses Stet's look, data_table (for the grid and the contracts), undo, uploads, icons, dialog, toasts, tabs, tooltips, shortcuts, floating and combobox. These parts were left:

- **data_table's `grid`** edits the fields of a row, and here a column is a paper and a cell holds a list of deals. The cursor does use its `cells` rules.
- **combobox's MultiSelect** cuts a list at its commas and drops any repeats before the page sees it, so `Lake, IL; Lake, IN` would lose a county. The territory's field is a Combobox with chips of its own.
- **combobox's picker that ticks several** keeps the focus in a text field, so a phone's keyboard would cover the deal form's warning. A deal's counties are plain checkboxes.
- **panes** keeps its panes side by side or stacked, and on a phone this panel has to become a sheet over the grid.
- **zoomable** fits a whole picture in its frame. The counties are buttons that have to stay large enough to read, so a large map is cropped or scrolls.
- **sortable** orders a list, and suits neither a table's columns nor a map with gaps.
- **menus** had no job, since backups need a few words of explanation and so have a dialog.
