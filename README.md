# Syndication Territory Grid

A grid of comics and columns against newspapers, for a syndicate's sales manager. It finds the deals that break an exclusive where circulation areas overlap, and shows what can still be sold and from when. It opens on a made-up syndicate. There's no server: the book is kept in the browser, and **Your book** downloads or opens a backup.

It's written in Stet, whose pages are experimental. It has been tried only in Chromium.

    stet run --watch    # serves it at http://127.0.0.1:8080, and needs Node 22.15 or later
    stet test           # runs the tests, and needs Chromium for those of the page
    stet prove          # proves the claims
    stet release        # writes the site to site/dist

## Using it

- **Set an offer** above the grid: a start, a length, print or online, and whether it's exclusive. Each empty cell is shaded as available, opening on a later date, or blocked.
- **Click a cell** to see its deals, what's in its way, a timeline and a map. The arrow keys move among the cells.
- **Type into a cell** to add a deal, as in `6/1/27 for 2 years, print, exclusive` or `Mar 2027 onward both`. Enter begins with the first clear term, and **Add a deal** has a form. Any clash is shown before you save.
- **Click a paper's name** to redraw its territory. The grid previews it, and the panel lists the clashes that it would start, change or settle, and the paper's own deals.
- **Try a bundle** of features in one paper, to see which promises it would break, and when all of it is clear together. On a laptop, their number and the first of them stay in sight under the checklist as you tick. On a phone you have to scroll to them.
- **Contracts** lists every deal and downloads them as CSV. **Counties** maps the overlaps. Ctrl+Z undoes a saved change.

## The rules

1. Two deals clash exactly when they share a feature, county, medium and date, and at least one is exclusive.
2. A clash appears in both cells.
3. An opening date is offered only if the whole proposed term is clear.

Where the brief is silent, the page decides as follows.

- A term includes its first day and its last. Twelve months from March 15 end on March 14. A deal may have no end date.
- A cell is *blocked* only if no later start would ever be clear. There's no horizon, so an opening may be years away.
- Rule 1 has no exceptions. Two deals with the same paper can clash, and a clash in the past is still shown.
- A deal that clashes can be saved, after a warning, since the book has to match what was really signed.
- A deal covers the counties that its paper serves now, so a new territory applies to all that paper's deals, past ones too.
- A cell may hold several deals. It counts as empty again if they all end before the offer starts, and none clashes. An offer starts today at the earliest.
- Typed terms take a missing start, length or medium from the offer, but are exclusive only if they say so. `3/1/27` is in March. A deal's typed dates have to be from 1900 to 2199.
- A typed two-digit year from 50 to 99 is 1950 to 1999, and one from 00 to 49 is 2000 to 2049. Any other year needs four digits, and is always shown with them. After a month's name, two digits need an apostrophe, as in `Sep '95`. A saved date is never reread, so a deal that shows 2098 in place of 1998 has to be edited.
- `St. Clair`, `st clair` and `St Clair County` are one county.
- The two-letter postal code of a US state or DC, in either case, belongs to the county typed or pasted just before it. `Lake County, IL`, `Lake, IL`, `Lake County IL` and `lake il` are all `Lake IL`, which a clash calls "Lake County, IL". Renaming a county reads a name in the same way, and takes just one.
- `Lake`, `Lake IL` and `Lake IN` are three counties, and never clash with each other. So the warning about a new county also names any that the book has in another state or none.
- A code is refused unless the last change to the paper was to type or paste a county with no state. One that was picked from the map or the suggestions doesn't count. A stray code refuses the whole of a paste.
- Only those 51 codes are known. `Illinois`, `Ill.` and `PR` are read as counties, as `Washington` and `Ohio` have to be. `Cook Co.` is in Colorado, so write out "County" or leave it off. A comma, a semicolon, a tab or a line break has to come between one county and the next, and double quotes are ignored.
- Saved territories are never reread. If a book has a county called `IL`, or both `Lake IL` and `Lake County IL`, they stay separate counties until they're dropped or renamed by hand.

## What's proved

These hold for every book and every offer. The claims are in site/src/rules, and say nothing about a call that panics or never ends.

- **Rule 1.** The test for a clash agrees with the rule as it's worded above. The list of clashes has every such pair and no other, and the counties, media and dates given for a clash are just those that both deals cover.
- **Rule 2.** Both deals' cells get the clash shade, and no cell gets it without a clash.
- **Rule 3.** "Available" means that the whole term is clear. An opening date is clear for the whole term, and is the first such date. "Blocked" means that no date is. The same goes for a whole bundle.
- The promises found for a new deal or a bundle are exactly those that it would break, and signing a bundle on a clear date adds no clash.
- The clashes found to start or end between the saved book and an edited one are exactly those that do.
- Two digits stand for the year from 1950 to 2049 that ends in them. Finding them in typed terms, and showing them, are only tested.
- No deal refers to a paper or a feature that has gone, and no paper to a county that has. Signing a deal never overwrites another.

## What's only tested

- Which day a term of so many months ends on. That's compared with the library's calendar.
- Reading typed terms, matching the names of counties and their states, and turning the form's list of them into a territory.
- Which clashes merely change their counties, which deals are listed as "in the way", and that a bundle signs one deal for each feature.
- All that the page draws and does: that it passes the right values to the rules, its figures, the timeline and maps, saving, Undo, backups, two tabs at once, a phone's width, and that a bundle's answer is in sight.
- A book of 60 features, 80 papers and 1,600 deals. It works, but a click then takes a quarter of a second or more, and loading about two seconds.

If two tabs save within a few milliseconds of each other, the browser may lose one of the changes.

## The code

In site/src, rules/ has the proved rules, state/ has the vars, and views/ has the markup, each with its styles beside it. shorthand.stet reads typed terms.

It uses Stet's look, data_table (for the grid and the contracts), undo, uploads, icons, dialog, toasts, tabs, tooltips, shortcuts, floating and combobox. These parts were left:

- **data_table's `grid`** edits the fields of a row, and here a column is a paper and a cell holds a list of deals. The cursor does use its `cells` rules.
- **combobox's MultiSelect** cuts a list at its commas and drops any repeats before the page sees it, so `Lake, IL; Lake, IN` would lose a county. The territory's field is a Combobox with chips of its own.
- **panes** keeps its panes side by side or stacked, and on a phone this panel has to become a sheet over the grid.
- **zoomable** fits a whole picture in its frame. The counties are buttons that have to stay large enough to read, so a large map is cropped or scrolls.
- **sortable** orders a list, and suits neither a table's columns nor a map with gaps.
- **menus** had no job, since backups need a few words of explanation and so have a dialog.
