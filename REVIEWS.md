# Reviews

## 2027-01-08, at 49dfc6f

One bug was found, and it needs damaged storage. None was found in a layout, a tally or a quote.

### The bug

**A damaged shortlist can vanish without a message.**

- Input: shortlist the first deal, block Premium, and shortlist it again. In the browser's local
  storage, change `"entries"` to `"entrie"` in the text under `shortlist`, and reload.
- Right answer: both options, or "The saved shortlist couldn't be read, so it has started afresh."
  README.md says that the page reports a list or an option that it can't read. It does so when the
  missing character is the list's last brace.
- What happened: the Shortlist tab is empty, as on a first visit, and there's no message.

### For the owner to decide

Each of these was seen, and README.md or TICKET.md allows it or is silent. The worst is first.

1. **198 fitted seats can be quoted** (README.md's open question). Start from the Low-cost shuttle
   and empty both aft bays: 198 seats, and no quote. Block Economy: 132 seats, for $1,115,130. The
   work list fits 66 triples and doesn't mention blocking. Nothing on the proposal says that taking
   the tables off puts the aircraft 12 over its limit.
2. **A survey that's cut short at the end of a line loads as a whole cabin.** The first 32 lines of
   the first deal's download load as 70 seats, and the quote goes from $431,950 to $1,136,340. The
   file has no count of its units, so only the map and the returned figures give it away.
3. **One inch in a survey changes what "The cabin as returned" starts from.** In the first deal's
   download, change `275,right` to `276,right`, load it, and start from the cabin as returned. Those
   two units count as two rows an inch apart, so Economy gets 24 rows at 29 in, in place of 23 at
   31 in. That's 157 seats and $131,250, with no warning. The unedited cabin has 151, and is free.
4. **Damage to a saved mark lowers the quote without a message.** On the first deal, mark the right
   nose galley worn out: $643,650. In the text under `deal`, change its `"station":0` to
   `"station":1`, or `"worn"` to `"wrn"`, and reload. The galley is kept, for $431,950, and "No
   units are worn out." Damage to the name `"blocked"` drops the ticks in the same way.
5. **A saving can clear a tick without saying so.** On the first deal, give Business the Plover and
   block it. "Use the Heron recliner in Business, at 38 in" is offered with "same seats". The card
   doesn't say that the class stops being blocked, as a double does.
6. **A cabin with no lavatory is quoted.** Make the first deal's three lavatories wardrobes: 158
   seats, for $613,350. The warning does show, on paper too.

The owner has already settled that a shortlist which is no longer JSON is lost whole. It is, with
its message.

### What was tried

All of it was on the built page, in Chromium.

- The ticket's six cases, which give the ticket's figures.
- 501 random surveyed deals, each packed and lined up, with worn-out units, staggered sides and
  blocked classes. The 952 quotes matched a separate calculation from the survey and the downloaded
  work list. No unit was in a passage or on another, each old unit had one job, and the classes'
  seats added up. Lining up never cost a seat, a kept unit, a dollar or a day. Each of 932 savings
  that were taken changed the cost and the cabin's seats by what its card said.
- Surveys that were empty, doubled, cut short, in other encodings, or had units touching each end of
  the floor, huge stations, or names with quotes, accents, markup and formulas.
- Loading a survey twice, replacing it and getting it back by Undo and from the shortlist, Put back,
  two tabs, Undo by key, full storage, and a dozen kinds of damage to what's saved. With the
  shortlist's `last_number` edited to the largest Int, Add panics. That isn't counted, since no user
  would reach it.
- PDFs of the printout, in dark mode, from another tab and with the map zoomed, and a phone's width.
- The largest inputs: a survey of 246 seats, a bad one of 100,000 lines, and 300 lined-up options.
  Nothing took more than about 3 seconds.
