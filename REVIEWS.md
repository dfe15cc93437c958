# Reviews

## January 9, 2027, at 9fdd7b5

Two bugs were found, and both need a browser that has refused a save. None was found in the clashes, the openings or **Starts on**.

### What was tried

The built page was driven in Chromium, with real keys and clicks.

- 6,000 cells and 60 bundles in random books, against a model written apart from the code. They had every kind of start, months' ends, leap years, the year 2100, gaps and deals with their own counties. All agreed, as did the terms of the 54 bundles that were signed.
- Typed terms, typed fast too. Half-typed and impossible dates in From and in a deal's form. Double clicks, and Ctrl+Z in a form.
- Redrawing with each choice of which deals move, a merge and its Undo, and real counties' names on the maps, at a laptop's width and a phone's.
- A backup opened over an empty book and undone, a saved book cut short, odd titles in the CSV, two tabs, full storage, and a book of 300 papers and 5,000 deals, which loads in two seconds.

### Bugs

To fill the storage, run this in the page's console. `localStorage.removeItem("f0")` makes room again.

    for (let n = 1 << 22, i = 0; n >= 1; ) try { localStorage.setItem("f" + i++, "x".repeat(n)) } catch { n >>= 1 }

**1. After one failed save, a tab can miss another tab's deals, call a clash clear, and save nothing more.**

- Input: open the sample in tab A, fill the storage, and save `1y print` for Overdue at Elk Eagle. That fails, with a notice. Make room again. In tab B, save `1/1/30 1y print exclusive` for The Lesser Gulls at Cedar Post. Back in A, type the same for The Lesser Gulls at Alder Beacon, and press Enter.
- Right answer: A shows B's deal, and warns of a clash in Boone County, as B does for those terms. Or else it refuses the change. README.md says that if a tab "had missed another's change", "the page shows it and has to be asked again".
- What it did: A never showed B's deal. It said "Breaks no promise", and took the deal with no clash. It didn't save that either, though there was now room. A backup from A lacked B's deal, and the browser's book lacked both of A's, so no copy had all three. A misses B's changes too if B makes the room itself, by deleting a feature.

**2. Once the notice of a failed save is dismissed, later failures aren't shown, and the page says that the deals are kept.**

- Input: open the sample, fill the storage, and save `1y print` for Overdue at Elk Eagle. Dismiss "Your changes couldn't be saved on this device". Save `1y print exclusive` for The Frugal Fork at Alder Beacon, and open **Your book**.
- Right answer: the page says that this deal wasn't saved either, and doesn't say that it's kept. Otherwise the manager has no reason to download a backup.
- What it did: the deal appeared in the grid with no notice, and **Your book** said "Your 9 features, 8 papers and 24 deals are kept in this browser". Neither deal was. The only warning was the browser's own question on leaving, and after a reload both had gone.

### For the owner to decide

Each of these was seen, and may be deliberate. README.md names the first four.

- **Another spelling hides a clash.** An exclusive in a paper that serves `Fort Bend` leaves one in `Ft. Bend` Available. The warning about a new county doesn't mention Fort Bend. Likewise `Cook County, Illinois` makes two counties, and `Boone Co` with no full stop is in Colorado.
- **A redrawn territory rewrites the past, unless that's turned off.** With All, which is chosen at first, dropping Pike from Quarry Times settled a clash that had really happened there in 2020.
- **Two tabs that save at the same instant lose a deal,** and both say "Deal added". That happened every time, but it took a script to time it. README.md also says that a killed browser may lose a minute's changes, which wasn't tried.
- **A half-filled deal's form** is lost in a reload, without a question.
- **Enter can swap a new county for one that contains its name.** With Crawford in the book, typing `Ford` and Enter gives the paper Crawford, and `Lee` gives Greenlee. The chip shows it, but there's no warning, and clashes then go by the wrong county. Tab or a comma keeps what was typed.
- **A bundle moves to another paper if its own is deleted.** With a bundle ticked for Elk Eagle, another tab deleted that paper. **Sell to** changed to Alder Beacon without a word, and Sign, which doesn't name the paper, signed there.
- **A paper with many new counties is slow to edit until it's saved.** After pasting 254, as Texas has, each letter of the paper's name took 1.7 seconds in a book of 400 counties, and 3.7 in one of 1,000.

## January 9, 2027, at e3c17cf

This second review looked where the first didn't. It found one bug that costs minutes, and a small one where the page and README.md disagree. Neither loses data or gives a wrong clash or opening. The code hasn't changed, so the two bugs above are still open.

### What was tried

The release build was driven in Chromium, with real keys, clicks and taps.

- Six earlier versions were built from the history, and each saved a book with odd spellings and wrote a backup. Every book opened in place with the same counts of cells, and every backup with the same deals, names and territories. Their repeated counties were warned of, and merged.
- About 20,000 random clicks and keys in two tabs at once, through some 1,000 books. Nothing panicked, and the number of clashes, whenever it was checked, agreed with a count made from the saved book.
- A killed browser, storage that's blocked, Back after another tab's change, midnight during a redraw, five languages and time zones, and Undo and Redo past 100 steps.
- About 50 more typed terms, spreadsheet rows among them, and pasted lists of counties. Typing ahead of a slowed browser, across the grid's pages.
- The search, sorting, filters and CSV of **Contracts**. A phone both ways up, dark mode, and a book of 3,000 counties.

### Bugs

**1. Adding a national paper freezes the page for five minutes.** The first review saw a few seconds of this with 254 counties, and left it to the owner.

- Input: open the sample, and add a paper. Paste 3,143 counties, about as many as the United States has. Then type `USA` as its name, and save. This line in the page's console copies such a list:

      copy(Array.from({length: 3143}, (_, i) => `Place${i} County, TX`).join("\n"))

- Right answer: a few seconds in all. A national paper or a website covers every county, and neither SPEC.md nor README.md limits a territory. Once that paper is saved, a letter of its name takes half a second.
- What it did: the paste took 42 seconds, the three letters 234, and Save 39. The paper was saved. With 1,000 counties, the paste and Save took about 5 seconds each. Pasting just 254 new ones into a book of 3,000 counties and 5,000 deals took 21.

**2. A new paper's edit goes on after another tab has replaced the book.** No harm was seen to come of it, so README.md may be the one to change.

- Input: in tab A, add a paper, and give it a name, Grant and Holt, without saving. In tab B, choose **Your book** and **Start empty**.
- Right answer: README.md says "The edit ends if another tab deletes its paper or opens another book."
- What it did: the form stayed open with no notice, and listed Grant and Holt as new to the map.

### For the owner to decide

Each of these was seen, and may be deliberate. README.md names the first.

- **A killed browser loses deals that it had said were added.** Two deals saved 30 seconds before the kill had gone, and nothing said so afterward. After 70 seconds they were kept.
- **A list written as a sentence hides a clash.** `Elk, Amity, and Pike counties`, which is how the page itself words a list, gives a county called `and Pike counties`. An exclusive for Captain Turnip there then "Breaks no promise", though Capital Courier has Pike. Likewise `Boone and Dunn` is one county, and so is `• Boone` a new one. The only guard is "New to the map", which doesn't mention Pike.
- **A spreadsheet with its states first gives counties the wrong state,** if its heading is pasted too. The rows `State County`, `IL Cook`, `IN Lake` and `WI Kenosha`, with tabs, give `Cook IN`, `Lake WI` and `Kenosha`, with only that same warning.
- **A tab left open on an old version wipes every deal's own counties.** A tab of dcc1148, from before deals had them, saved an unrelated deal. In today's tab, a deal signed `except Holt` then followed its paper and clashed in Holt, with no notice and nothing to undo.
- **Searching Contracts for a county finds only the deals that have it as their own.** `Pike` found one of the eight that cover Pike.
