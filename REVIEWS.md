# Reviews

## 2027-01-08, at 49dfc6f

One bug was found, and it needs damaged storage. None was found in a layout, a tally or a quote.

### The bug

**A damaged shortlist can vanish without a message.**

- Input: shortlist the first deal, block Premium, and shortlist it again. In the browser's local
  storage, change `"entries"` to `"entrie"` in the text under `shortlist`, and reload.
- Right answer: both options, or "The saved shortlist couldn't be read, so it has started afresh."
  README.md says that the page reports a list or an option that it can't read. It does so when the
  missing character is the list's last brace.
- What happened: the Shortlist tab is empty, as on a first visit, and there's no message.

### For the owner to decide

Each of these was seen, and README.md or TICKET.md allows it or is silent. The worst is first.

1. **198 fitted seats can be quoted** (README.md's open question). Start from the Low-cost shuttle
   and empty both aft bays: 198 seats, and no quote. Block Economy: 132 seats, for $1,115,130. The
   work list fits 66 triples and doesn't mention blocking. Nothing on the proposal says that taking
   the tables off puts the aircraft 12 over its limit.
2. **A survey that's cut short at the end of a line loads as a whole cabin.** The first 32 lines of
   the first deal's download load as 70 seats, and the quote goes from $431,950 to $1,136,340. The
   file has no count of its units, so only the map and the returned figures give it away.
3. **One inch in a survey changes what "The cabin as returned" starts from.** In the first deal's
   download, change `275,right` to `276,right`, load it, and start from the cabin as returned. Those
   two units count as two rows an inch apart, so Economy gets 24 rows at 29 in, in place of 23 at
   31 in. That's 157 seats and $131,250, with no warning. The unedited cabin has 151, and is free.
4. **Damage to a saved mark lowers the quote without a message.** On the first deal, mark the right
   nose galley worn out: $643,650. In the text under `deal`, change its `"station":0` to
   `"station":1`, or `"worn"` to `"wrn"`, and reload. The galley is kept, for $431,950, and "No
   units are worn out." Damage to the name `"blocked"` drops the ticks in the same way.
5. **A saving can clear a tick without saying so.** On the first deal, give Business the Plover and
   block it. "Use the Heron recliner in Business, at 38 in" is offered with "same seats". The card
   doesn't say that the class stops being blocked, as a double does.
6. **A cabin with no lavatory is quoted.** Make the first deal's three lavatories wardrobes: 158
   seats, for $613,350. The warning does show, on paper too.

The owner has already settled that a shortlist which is no longer JSON is lost whole. It is, with
its message.

### What was tried

All of it was on the built page, in Chromium.

- The ticket's six cases, which give the ticket's figures.
- 501 random surveyed deals, each packed and lined up, with worn-out units, staggered sides and
  blocked classes. The 952 quotes matched a separate calculation from the survey and the downloaded
  work list. No unit was in a passage or on another, each old unit had one job, and the classes'
  seats added up. Lining up never cost a seat, a kept unit, a dollar or a day. Each of 932 savings
  that were taken changed the cost and the cabin's seats by what its card said.
- Surveys that were empty, doubled, cut short, in other encodings, or had units touching each end of
  the floor, huge stations, or names with quotes, accents, markup and formulas.
- Loading a survey twice, replacing it and getting it back by Undo and from the shortlist, Put back,
  two tabs, Undo by key, full storage, and a dozen kinds of damage to what's saved. With the
  shortlist's `last_number` edited to the largest Int, Add panics. That isn't counted, since no user
  would reach it.
- PDFs of the printout, in dark mode, from another tab and with the map zoomed, and a phone's width.
- The largest inputs: a survey of 246 seats, a bad one of 100,000 lines, and 300 lined-up options.
  Nothing took more than about 3 seconds.

## 2027-01-08, at 89f50a1

This review looked where the one above didn't. The code is the same, so that one's findings stand.
Two small bugs were found, and none in a layout, a tally, a quote or a saving.

### The bugs

1. **On a touch screen, undoing a change of pitch can also undo the airline's name.**
   - Input: on the first deal, by touch, replace the next airline with "Kestrel Air". Touch nothing
     else before dragging Economy's pitch to 34 in, and then tap Undo once.
   - Right answer: 30 in, and still Kestrel Air. The name and the pitch are two changes, and with a
     mouse they're two steps of Undo.
   - What happened: both went back, with no message, so the printout's heading became "Cabin refit
     proposal for Northlight Air". Redo brings both back. It was seen with Chromium's emulated
     touch, at a phone's size and a tablet's, and not on a real device.
2. **A name that's written right to left scrambles the map's caption.**
   - Input: on the first deal, name the next airline `طيران الشمال`.
   - Right answer: from the left, "Proposed", the name, and "· 158 seats", as for any other name.
   - What happened: "Proposed 158 ·", the name, and "seats". The printout does the same.

### For the owner to decide

Each of these was seen, and README.md allows it or is silent. The worst is first.

1. **Looking at another aircraft drops the marks and the survey, without a message.** On the first
   deal, mark the right nose galley worn out: $643,650. In **Returned aircraft**, press Down and then
   Up. It's MSN 1412 again, all sound, for $431,950. A loaded survey leaves the list at the first
   such key. Undo brings them back, but its history doesn't outlast a reload.
2. **Undo doesn't bring back a removed option, and changes the deal instead.** Shortlist the first
   deal, add a Business row, remove option 1, and press Ctrl+Z. The row goes, and the list stays
   empty. Only **Put back** restores the option, and that's gone after ten seconds.
3. **Scrolling by touch can change a pitch.** At a phone's size, swipe up from a point on Economy's
   slider. The page scrolls, and the pitch also jumps to that point: 34 in, and 140 seats in place of
   158. Undo mends it, if it's noticed.
4. **Adding a class behind the one that fills the cabin takes that one's rows away.** On the first
   deal, remove Economy and let Premium fill the cabin: 22 rows, and 140 seats. Add Economy, and
   Premium drops to its earlier 4 rows. Remove Economy again, and the cabin has 32 seats. Unticking
   **Fill the cabin** keeps a class's rows.
5. **Options that differ in seat model or fixtures read alike.** Shortlist the first deal, and again
   with the Swift in Economy. Both say "8 Business at 38 in, 24 Premium at 35 in, 126 Economy at 30
   in", and nothing says why one costs $431,950 and the other $843,270.
6. **The proposal can call a cabin with new classes "the cabin as it was returned".** Start from MSN
   1412 as returned, add 4 rows of Premium with the Linnet at 31 in, and give Economy 19. The $0 is
   right, but that sentence stands under "Premium +24" and "Economy −24". Blocking gets a caveat
   there, and this doesn't.

### What was tried

All of it was on the built page, in Chromium, except where it says otherwise.

- 1,500 random deals on the three built-in aircraft, against a separate model that lays out, lines
  up and prices a cabin from the wishes. The seats and costs all matched. So did the amounts of all
  3,865 savings, with none missing and none less than the best that's allowed. Each of the 254 deals
  without a quote got one from its remedies, taken in a random order.
- In that model alone, 135,000 more deals, many with half rows. Lining up never raised a cost.
- About 3,700 random clicks, keys, loads and undos. At 310 points, the controls, the figures, the map
  and the proposal were the same as in a newly opened tab.
- Real saves from three earlier builds (c2e5ca5, 2955002 and 8fa2c32), each a deal and 15 options.
  All opened with their figures. A tab left open on either of the last two couldn't overwrite newer
  work. With storage forbidden, the page works, and says that it can't save.
- Sorting, filtering and searching the tables, with marks, Open and the download on top. Double
  clicks on Take, Remove and a mark, seven removals in a row, and a deal reached by two routes.
- Typing, pasting and the browser's own undo in the name, German and Arabic browsers, and touch.
- The class labels of 500 proposed cabins, of which none overlapped. A 30-day proposal with four classes fits
  one page of A4 or Letter.
