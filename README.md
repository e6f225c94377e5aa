# Aircraft Cabin Refit

An airliner is coming off lease, and its next airline wants a different cabin. This page lays out
the new cabin around the fixed exits, compares it with the returned one, and quotes the refit. The
aircraft (a Halcyon 200, for up to 186 passengers), the airlines and the prices are all invented.

It runs in the browser, with no server. It's written in Stet, whose pages are experimental.

    stet run --watch    # serves the page, and needs Node 22.15 or later
    stet prove          # proves the claims
    stet test           # runs the tests, a few of them in Chromium

## Using it

1. Pick a returned aircraft, or **Load survey**. Tick its worn-out units under **Condition**.
   **Download survey** saves that cabin for a spreadsheet.
2. Choose classes, seat models, pitch, rows, galleys and lavatories, or **Start from** a typical
   brief. A class of triples can **Block middle seats**.
3. The map shows what's kept, moved, removed and bought, and crosses out what's worn out. Point at a
   unit to follow it from one cabin to the other.
4. **Line rows up with the old ones** spends spare inches on leaving old seats where they are.
   **Ways to save** prices other small concessions.
5. Compare layouts on the **Shortlist**, download the **Work list**, and **Print proposal**.
   The browser's own Print gives the same sheet, whichever tab is showing.

The deal and the shortlist are saved in the browser. One Undo takes back one change to the deal, by
mouse, keys or touch. A run of typing is one change, and so is a drag.

## The rules that it keeps

A *seat unit* is the one to three seats on one side of a row. A *fixture* is a galley, a lavatory or
a wardrobe, and a *unit* is either. A *station* is a position on the floor track, in inches.

The rules below are **proved,** for every layout. Two gaps apply to them all:

- The proofs stop short of the page. That it shows these answers, and that its controls, downloads
  and saving use these rules, is only tested.
- They take the aircraft and the catalog as given. The track's length, the places of the exits and
  bays, the three old layouts, the prices and how many people a fixture serves are only tested.

**The layout** (`cabin.stet`, `draft.stet`)

- In both cabins, every unit stands at a whole station, wholly on the track and clear of the exit
  passages. No two units overlap.
- Each proposed row is between the two doors, and has its class's seat model and at least its pitch,
  which may include an exit passage. The fixtures are just those that were asked for, in their bays.
  How many rows are laid out, in what order and how far forward, is only tested.
- The classes' seats add up to the cabin's. A triple counts as three, a double or a blocked triple
  as two, and a suite as one.

**Surveys** (`survey.stet`)

- A surveyed cabin has some seats, and just the units that were listed, each where it was listed.
- A unit is refused just when it overlaps an accepted one, or can't stand there. A fixture has to be
  at a bay's station. A seat unit has to be between the doors, clear of the exits and offered in its
  class.
- Only tested: reading and writing the file, accepting a survey whose lines are all good, numbering
  its rows, the wishes that start from it, and saying when they don't match it.

**Choosing an aircraft** (`inspection.stet`, `change.stet`)

- Something counts as dropped just when the deal no longer has the survey, or one of the marks.
- **Put back** restores the aircraft and its marks, and changes nothing else in the deal.
- Only tested: that every choice is compared with the deal before it, what the message says, and
  when it goes.

**What stays, moves or is bought** (`refit.stet`, `part.stet`, `proposal.stet`)

- A proposal compares the chosen aircraft's cabin with the one laid out from the wishes.
- Every old unit is kept, moved or removed exactly once, and every proposed unit is kept, moved or
  bought exactly once. So the tallies add up.
- A kept unit is the same part in the same place, and a moved one is the same part somewhere else.
  The *same part* is the same seat model on the same side, or the same kind of fixture.
- Just the marked units are worn out, and none of them is kept or moved.
- A sound unit that could stay does stay. No part is bought while a sound one like it is removed.

**The quote** (`proposal.stet`, `quote.stet`, `work_order.stet`)

- There's a quote just when 1 to 186 seats are fitted, blocked or not, and no class is short of
  rows. Otherwise a reason is given.
- There's a file of the work list just when there's a quote.
- An unchanged cabin without new covers is free and takes no days. Moving, removing or buying a unit
  costs both money and days.
- Layout certification is charged just when the two cabins differ in their parts or places. When
  they don't, there's no fixture engineering either.
- No line of a quote is a credit, and its stages follow one another with no gap or overlap.
- Only tested: the amounts and the numbers of days, what the quote and the work list itemize, and
  which classes are short of rows, and by how many.

**Blocked seats** (`proposal.stet`, `schedule.stet`, `change.stet`)

- Just the proposed triples of the ticked classes are blocked.
- Blocking moves no unit and changes no job. It never gives or takes a quote, or changes its costs
  or days.
- New covers are counted for every seat of a reused unit, blocked or not. That the quote charges for
  that count is only tested.
- A class stays blocked until it's unticked, removed or given a double or a suite, or **Start from**
  is used. Ticking or unticking changes nothing else in the deal.

**Warnings, remedies and removing a class** (`advice.stet`, `change.stet`)

- There's a warning just when the galleys, or the lavatories, serve fewer people than there are
  seats.
- The remedy that's offered for too many seats or rows adds no class, sets none to fill the cabin,
  and changes no seat model, pitch or fixture. Which rows it cuts is only tested.
- Removing a class leaves each other class asking for the same rows, and filling the cabin just if
  it did before.

**Ways to save** (`savings.stet`)

- A suggested saving can be quoted, and changes the cost, the days and each class's seats by just
  what it says. It never fits more than 186 seats. The largest comes first.
- It takes at most six seats from the cabin, and at most six from any class.
- It never swaps beds for other seats, gives up the last accessible lavatory, or leaves more
  passengers without a galley or without a lavatory.
- That any savings are found, and that each is the best that's allowed, is only tested.

**The shortlist** (`shortlist.stet`)

- No two options have the same number. Adding, removing or putting back one loses no other.
- Of the options that are found in a saved list, each that can be read is kept, and the rest are
  counted. A kept one has its old number, unless an earlier one has that too. New numbers start
  above every one that can be read, even a damaged option's.
- No deal or option is read with a mark where no unit stands (`deal.stet`).
- Only tested: finding the options in the saved text, that one with an unknown field can't be read,
  and that a sound one can.

**Printing** (`printer.stet`)

- The code behind **Print proposal** asks the browser to print exactly once.

**Only tested,** besides what's named above:

- On generated deals, against plain second versions: where each packed row goes (`planner.tests`),
  each line and stage of a quote (`quote_model.tests`), and that lining up finds the best slides,
  where up to five rows can slide (`alignment.tests`).
- On generated deals: downloading a survey and loading it again changes no figure, job or saving
  (`survey_file.tests`).
- On generated deals: lining rows up never costs a seat or a kept unit, taking the offered remedies
  makes any layout quotable, blocking changes no remedy, and no saving is a tick or an untick of
  **Block middle seats**.
- Against answers worked out by hand: every figure in the catalog, the changes to a deal, and what
  the page draws and does, including saving, undo, two tabs at once, a tab that has missed
  another's changes, the messages about damage, and the printout.
- That nothing panics. The proofs are about calls that return.

**Checked at run time:** a saved deal or option, as it's read. It's damaged if it has a field that
the page doesn't know, a mark where no unit stands, a pitch or a number of rows that's out of range,
a survey that would be refused, or a blocked class without triples. Damage that leaves a possible
deal isn't noticed. So if the marks or the blocking are cut out whole, it reads as an older save.

**Not checked by any test:** that the browser shows its print dialog when it's asked to, and the
exact places of the map's captions.

## Surveys and worn-out units

A *survey* is a returned cabin as a CSV file. After the serial, the last airline and the headings,
each line is one unit, named as on the page.

    Aircraft,MSN 2044,Kestrel Air
    Station,Side,Part,Class,Condition
    0,left,Lavatory,,sound
    83,left,Swift slimline,Economy,worn out

- A download runs from nose to tail, left first, and loading it again changes no figure. Loading
  leaves the wishes alone. It takes units in any order, and ignores capitals, spaces around cells,
  empty trailing cells and blank lines. An empty condition means sound.
- Units stand exactly where the survey says. Seat units at one station form a row, numbered from the
  nose. A returned cabin's pitch, class order and passenger limit aren't checked.
- A survey with no seats, or any bad line, is refused whole, and nothing changes. The page gives the
  first ten bad lines, by number and reason, and counts the rest. These are bad:
  - a missing, extra or unknown value, or a station that isn't whole;
  - a seat unit that's in an exit passage, isn't between the doors, or isn't offered in its class;
  - a fixture that has a class, or isn't at a bay's station;
  - a unit that overlaps one on an earlier good line.
- Starting from a survey's cabin takes its fixtures, and nothing fills. Going from the nose, a left
  and a right unit of one class that are at least partly side by side count as one row, at the front
  one's station. Each class gets that many rows, its front unit's model (left first), and as pitch
  the commonest distance between its neighboring rows (the least on a tie), within 40 rows and the
  model's pitches. A single row gets its model's least pitch.
- That rule can't match every survey. Wishes give a class one seat model and one pitch, with its
  sides level, and put the classes in order, as far forward as they go. So uneven sides or spacing,
  a gap, mixed models or classes out of order can come out differently. If any part or place does,
  the page says that the cabin couldn't be matched exactly. Worn-out units don't affect this.
- Any returned unit can be marked worn out, on a built-in aircraft too. It's then always removed,
  and a sound spare of the same part is used before one is bought.
- Replacing a unit is priced and scheduled like any other work. But if both cabins have the same
  parts in the same places, there's no layout certification or fixture engineering to pay.
- Lining up keeps the most sound units. Among equally good choices, it puts the most replacements
  where the same worn-out parts stood.
- **Ways to save** counts a seat model as on board only if a sound unit of it is, and treats a
  worn-out fixture's bay as returned empty.
- The survey and its marks are saved with the deal, and with each shortlisted option. Each load or
  mark is one step of Undo. A saved survey that would be refused makes its deal or option damaged.
- Choosing a built-in aircraft starts it all sound. If that drops marks or a survey, a message says
  what went. Its **Put back** restores that aircraft and its marks, as one step of Undo, and changes
  nothing else. The message stays until it's dismissed, they're back, or the page is closed or
  reloaded, and is never printed.

## Blocked middle seats

A class whose seat model is a triple can have a table clipped over each middle seat, so that each of
its units seats two. This starts off.

- Blocking moves no unit, and adds nothing to the cost or the days. The unit is the same part in the
  same place, at the same price, and new covers go on its blocked seat too.
- The passenger limit counts every fitted seat, since a table comes off in minutes. The reason says
  how many are fitted, the bar under **Seats** turns red, and the remedy is as without blocking.
- A blocked seat isn't counted in any other figure, label, warning or saving. Wherever they're
  shown, the classes' seats add up to the cabin's. Nothing in the returned cabin is blocked.
- The proposed cabin's map draws a blocked seat as an empty frame with a table, on paper too. The
  proposal and the shortlist say "middle seats blocked" of that class.
- Another triple keeps the setting. A double or a suite clears it, and so do removing the class and
  **Start from**. **Ways to save** never offers blocking or unblocking.
- Each tick or untick is one step of Undo. The setting is saved with the deal and with each
  shortlisted option, and those that were saved without it open with nothing blocked.

## What the owner has settled

- An exit passage may be a row's legroom. No seat stands in one, but a passenger's legs may.
- Half a row counts as a row, so emptying the first deal's right forward bay takes Business from 8
  seats to 4, in the same two rows.
- Without a quote, the work list can be read but not downloaded. The reason is beside its button.
- A suggested saving never gives a class that has beds (the Albatross or the Condor) a seat that
  isn't a bed, gives up the last accessible lavatory, or takes more than six seats from any one
  class. Where that rules out a setting's best choice, the best that's allowed is offered. Its card
  gives the change in each class's seats, from nose to tail. Any change can still be made by hand.
- When the class that fills the cabin is removed, the others keep their rows and nothing fills.
  Removing any other class leaves the filling class filling.
- A damaged option never hides or loses another, and its number isn't used again if that can be
  read. The page says how many options couldn't be read. If the whole shortlist or the saved deal
  can't be read, it starts afresh, and the page says which. These messages show when the page opens,
  stay until they're dismissed, and are never printed.
- A shortlist whose text is no longer JSON is lost whole, even if the stray or missing character is
  inside one option.
- The browser's ordinary storage is safe enough. A browser that's killed can lose the last minute's
  changes, and if two tabs save within a few milliseconds, one change can be lost. Text that
  couldn't be read is kept in the browser under another key, but the page has no way to restore it.

## What was decided where the brief is silent

- Classes run from First at the nose to Economy at the tail, between the two doors. A fixture on one
  side leaves half rows on the other.
- Lining up slides a row at most 8 inches from where it would have gone next. That can push a later
  row past an exit or a bay, and leave a longer gap ahead of it.
- Fixtures go in five fixed bays, and can cross the aisle. A seat unit is built for one side, but
  can be sold as any class.
- There's also no quote if a row that was asked for doesn't fit, or if there are no seats. Too few
  galleys or lavatories is only a warning. **Fill the cabin** doesn't stop at the passenger limit.
- Removed parts earn no credit, and lost rent isn't in the cost. An unchanged cabin is free.
- The stages of work follow one another, and each starts on a new day. Prices are in `catalog.stet`
  and `quote.stet`, and hours in `schedule.stet`.
- A suggested saving changes a pitch by at most two inches, unless it changes the seat model, and
  then only to one that's on board.
- An option that's put back on the shortlist gets a new number if its own has been taken, which can
  happen after the browser's storage is cleared. So does the later of two that were saved with one
  number.
- An option whose number can't be read counts as damaged.
- A survey is UTF-8, with commas between its cells, and a download starts with a byte-order mark
  only if a name needs one. Its first two lines that aren't blank have to be the aircraft, with both
  names, and the headings. No cell can hold a line break.
- A bad line is numbered as in the file, counting blank ones, and is given one reason. A station
  such as 112.0 is whole. The reasons stay until they're dismissed or another file is chosen.
- The message that a cabin couldn't be matched is under **Start from**, and isn't printed. It shows
  whenever the wishes are those of the cabin as returned and the layouts differ. So it goes once a
  class or a fixture is changed, or lining up makes the match.
- A survey that names a built-in aircraft is still a survey, and is listed as one. Loading the
  survey and marks that the deal already has isn't a step of Undo.
- Replacing a fixture in place still takes the four days of sign-off. If anything else in the layout
  changes, its removal and its replacement are each engineered.
- A saved shortlist can't be read if it has no `entries`. Any other unknown field outside its
  options is ignored, as a damaged counter is, since no option is lost by that.
- Each choice of aircraft that drops something has its own message, and so does a **Put back** that
  drops newer marks or a survey. They're *back* once the deal has that aircraft and all those marks,
  by any means. Loading a survey, opening an option, Undo and Redo bring no such message.
- Choosing another aircraft or loading a survey leaves classes blocked, as it leaves the wishes.
- A suggested saving may give a blocked class a double. That clears the setting, as it would by
  hand, and the card's seats allow for it.
- A message about damage comes back each time the page opens, until that deal or shortlist is next
  changed. That save leaves the damaged part out.

## The code

The rules are plain files in `site/src`. `planner.stet` or `alignment.stet` makes a cabin from the
wishes, `refit.stet` compares two cabins, `quote.stet` prices the difference, and `proposal.stet`
ties them together. `survey.stet` checks a surveyed cabin, and `survey_file.stet` reads and writes
its file. `inspection.stet` finds what a choice of aircraft dropped. `desk.stet` holds the deal
that's open, and the views are in `site/src/ui`.

The page uses Stet's look, data tables, zoomable, undo, tabs, menus, toasts, tooltips, shortcuts,
icons and the file button of uploads (whose queue is for sending to a server). It leaves out
sortable (the classes have a fixed order), panes (the wishes need just one width), combobox (no list
has more than six choices), diff_view (it compares text) and dialog (changes are undone instead of
confirmed).
