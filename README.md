# Aircraft Cabin Refit

An airliner is coming off lease, and its next airline wants a different cabin. This page helps the
deal team quote that refit. It lays out the new cabin around the fixed exits, compares it with the
returned one, and gives the seats, the cost and the days out of service. The aircraft (a Halcyon
200, for up to 186 passengers), the airlines and the prices are all invented.

## Starting the page

The page runs in the browser, with no server. It's written in Stet, whose pages are experimental,
and you need Node 22.15 or later to serve it.

    stet run --watch    # serves the page, and prints its address
    stet test           # runs the tests, a few of them in Chromium
    stet prove          # proves the claims

## Quoting a refit

Choose a **Returned aircraft**, or use **Load survey** to read one from a file. Then choose the
classes, seats, galleys and lavatories, or **Start from** a typical brief. The map shows what's
kept, moved, removed and bought. Point at a unit to follow it from one cabin to the other.

Here's an example to follow on your first visit.

1. The page opens on MSN 1412, from Meridian Airways, with three classes for Northlight Air. It has
   158 seats, and the refit costs $431,950 and takes 16 days. Press **Add to shortlist**.
2. Suppose that the galley in the nose is worn out. Open **Condition**, and tick the line for "Nose
   bay right, station 0". A new galley has to be bought, so the refit now costs $643,650 and takes
   17 days.
3. Open **Ways to save**, and press **Take** on "Line rows up with the old ones", which saves
   $32,060. There are still 158 seats, for $611,590 and 14 days.
4. Press **Add to shortlist** again, and open **Shortlist** to compare the two options.
5. Open **Work list** and press **Download all** for the hangar's copy. Press **Print proposal** for
   the airline's.

## The rules

A *seat unit* is the one to three seats on one side of a row, and a *triple* is one with three. A
*fixture* is a galley, a lavatory or a wardrobe, and a *unit* is a seat unit or a fixture. A
*station* is a position on the floor track, in inches. The *wishes* are the classes and fixtures
that the airline asks for, and a *deal* is everything that the team has chosen.

A rule that's marked **Proved** holds for every input. The others aren't proved, and rest on the
tests. [How far that goes](#whats-proved-and-whats-only-tested) is explained below.

### The layout

- **Proved.** In both cabins, every unit stands at a whole station, wholly on the track and clear of
  the exit passages. No two units overlap.
- **Proved.** Each proposed row is between the two doors, and has its class's seat model and at
  least its pitch. An exit passage may serve as its legroom. The fixtures are just those that were
  asked for, in their bays.
- Classes run from First at the nose to Economy at the tail, and each row goes as far forward as it
  can. The rearmost class can **Fill the cabin**, which doesn't stop at the passenger limit.
- Fixtures go in five fixed bays. A fixture on one side leaves half rows on the other, and half a
  row counts as a row. So emptying the first deal's right forward bay takes Business from 8 seats to
  4, in the same two rows.
- **Proved.** Removing a class leaves each other class asking for the same rows, and filling the
  cabin just if it did before. So when the filling class is removed, nothing fills.
- **Line rows up with the old ones** slides a row at most 8 inches from where it would have gone
  next. That can push a later row past an exit or a bay, and leave a longer gap ahead of it, but it
  never costs a seat or a kept unit. It keeps the most sound units, and among equally good choices
  it puts the most replacements where the same worn-out parts stood.

### Counting seats, and blocking them

A class of triples can **Block middle seats**, which clips a table over each one. This starts off.
The *fitted* seats are all those that are bolted in, and the *usable* ones aren't blocked.

- The passenger limit and new covers go by the fitted seats, since a table comes off in minutes.
  Every other figure, label, warning and saving counts the usable seats.
- **Proved.** A triple has three usable seats, a double or a blocked triple has two, and a suite has
  one. The classes' seats add up to the cabin's.
- **Proved.** Just the proposed triples of the ticked classes are blocked, and nothing in the
  returned cabin is. Blocking moves no unit and changes no job. It never gives or takes a quote, or
  changes its costs or days.
- **Proved.** A class stays blocked until it's unticked, removed or given a double or a suite, or
  **Start from** is used. Ticking or unticking changes nothing else in the deal.
- The map draws a blocked seat as an empty frame with a table, on paper too. The proposal and the
  shortlist say "middle seats blocked" of that class.

### The returned aircraft

- Any returned unit can be marked worn out under **Condition**, and the map crosses it out. Choosing
  a built-in aircraft starts it all sound.
- **Proved.** Choosing an aircraft, loading a survey or putting either back sets the aircraft and
  its marks, and changes nothing else in the deal.
- Each choice of aircraft that drops marks or a survey gets its own message, which says what went
  and offers **Put back**. So does a **Put back** that drops newer ones. Loading a survey, opening
  an option, Undo and Redo bring no such message.
- **Proved.** Something counts as dropped just when the deal no longer has the survey, or one of the
  marks on that aircraft.
- The message stays until it's dismissed, the page is closed or reloaded, or all that was dropped is
  back, by any means.

### Surveys

A *survey* is a returned cabin as a CSV file, in UTF-8 with commas between its cells. Its first two
lines that aren't blank have to be the aircraft, with its serial and last airline, and the headings.
Each line after those is one unit, named as on the page. No cell can hold a line break.

    Aircraft,MSN 2044,Kestrel Air
    Station,Side,Part,Class,Condition
    0,left,Lavatory,,sound
    83,left,Swift slimline,Economy,worn out

- **Download survey** lists the units from nose to tail, left first, and loading that file changes
  no figure. It starts with a byte-order mark only if a name needs one.
- Loading takes units in any order, and ignores capitals, spaces around cells, empty trailing cells
  and blank lines. An empty condition means sound, and a station such as 112.0 is whole.
- **Proved.** A surveyed cabin has some seats, and just the units that were listed, each where it
  was listed.
- Seat units at one station form a row, and rows are numbered from the nose. A survey's pitch, class
  order and passenger limit aren't checked. One that names a built-in aircraft is still listed as a
  survey.
- **Proved.** A unit is refused just when it overlaps one that's already accepted, or can't stand
  there. A fixture has to be at a bay's station. A seat unit has to be between the doors, clear of
  the exits and offered in its class.
- A line is bad if its unit is refused, if a value is missing, extra or unknown, if its station
  isn't whole, or if it gives a fixture a class.
- A survey with no seats, or any bad line, is refused whole, and nothing changes. The page gives one
  reason for each of the first ten bad lines, and counts the rest. Lines are numbered as in the
  file, counting blank ones. The reasons stay until they're dismissed or another file is chosen.

### Starting from the cabin as returned

- For a survey, the wishes take its fixtures, and nothing fills. Going from the nose, a left and a
  right unit of one class that are at least partly side by side count as one row, at the front one's
  station. Each class gets that many rows, up to 40, and its front unit's model, left first.
- A class's pitch is the commonest distance between its neighboring rows, or the least on a tie,
  within the model's pitches. A single row gets its model's least pitch.
- Wishes give a class one model and one pitch, with its sides level. So uneven sides or spacing, a
  gap, mixed models or classes out of order can come out differently.
- While the wishes are those of the cabin as returned and any part or place differs, a message under
  **Start from** says that the cabin couldn't be matched exactly. It goes once a class or a fixture
  is changed, or lining up makes the match. Worn-out units and blocking don't affect it.

### What stays, moves or is bought

The *same part* is the same seat model on the same side, or the same kind of fixture. So a fixture
can cross the aisle, and a seat unit can't, though it can be sold as any class.

- **Proved.** A proposal compares the chosen aircraft's cabin with the one laid out from the wishes.
  Every old unit is kept, moved or removed exactly once, and every proposed unit is kept, moved or
  bought exactly once, so the tallies add up.
- **Proved.** A kept unit is the same part in the same place, and a moved one is the same part
  somewhere else.
- **Proved.** Just the marked units are worn out, and each of them is removed.
- **Proved.** A sound unit that could stay does stay. No part is bought while a sound one like it is
  removed.

### The quote

The prices are in `catalog.stet` and `quote.stet`, and the hours of work are in `schedule.stet`.

- **Proved.** There's a quote just when 1 to 186 seats are fitted and no class is short of rows.
  Otherwise a reason is given.
- Above the limit, the reason says how many seats are fitted, and the bar under **Seats** turns red.
  Each reason comes with a remedy, which blocking doesn't affect, and taking the remedies makes any
  layout quotable.
- **Proved.** The remedy for too many seats or rows adds no class, sets none to fill the cabin, and
  changes no seat model, pitch or fixture.
- **Proved.** There's a warning just when the galleys, or the lavatories, serve fewer people than
  there are usable seats.
- **Proved.** An unchanged cabin without new covers is free and takes no days. Moving, removing or
  buying a unit costs both money and days. No line is a credit, so removed parts earn nothing.
- **Proved.** Layout certification is charged just when the two cabins differ in their parts or
  places. When they don't, there's no fixture engineering either.
- Replacing a fixture in place takes the four days of sign-off. If anything else in the layout
  changes, its removal and its replacement are each engineered.
- New covers go on every reused seat. Lost rent isn't in the cost.
- **Proved.** The stages of work follow one another with no gap or overlap, and each starts on a new
  day.
- **Proved.** There's a file of the work list just when there's a quote.
- Without a quote, the work list can still be read, and the reason is beside its download button.

### Ways to save

- **Proved.** A suggested saving can be quoted, so it never fits more than 186 seats. It changes the
  cost, the days and each class's seats by just what it says, with the classes listed from nose to
  tail. The largest saving comes first.
- **Proved.** It takes at most six seats from the cabin, and at most six from any class. It never
  swaps beds (the Albatross or the Condor) for other seats, gives up the last accessible lavatory,
  or leaves more passengers without a galley or without a lavatory.
- It changes a pitch by at most two inches, unless it changes the seat model, and then only to one
  that has a sound unit on board. A worn-out fixture's bay counts as returned empty.
- It's never a tick or an untick of **Block middle seats**. It may give a blocked class a double,
  and the card's seats then allow for the class being unblocked.
- Each setting offers the best choice that these rules allow. They don't limit a change by hand.

### The shortlist

- Each option is a whole deal, with its own survey, marks and blocking.
- **Proved.** No two options have the same number. Adding, removing or putting back one loses no
  other.
- An option that's put back gets a new number if its own has been taken, which can happen after the
  browser's storage is cleared.

### Undo

- One Undo takes back one change to the deal, by mouse, keys or touch. A run of typing is one
  change, and so is a drag, a mark, a tick, a loaded survey or putting an aircraft back.
- Something that leaves the deal as it was, such as loading the same survey twice, isn't a step.

### Saved work

- The deal and the shortlist are saved in the browser. A save that has no marks or no blocking in
  it, as older ones don't, opens with none.
- A deal or an option is checked as it's read. It's damaged if it has a field that the page doesn't
  know, a pitch or a number of rows that's out of range, a survey that would be refused, a blocked
  class without triples, or a mark where no unit stands. An option is also damaged if its number
  can't be read. Damage that leaves a possible deal isn't noticed.
- **Proved.** Nothing is ever read with a mark where no unit stands.
- **Proved.** Of the options that are found in a saved list, each that can be read is kept, and the
  rest are counted. A kept one has its old number, unless an earlier one has that too, and then it
  gets a new one. New numbers start above every one that can be read, even a damaged option's.
- The whole shortlist can't be read if it has no `entries`, or if its text is no longer JSON, even
  by one character inside one option. A damaged counter, or any other unknown field outside the
  options, is ignored, since no option is lost by that.
- The page says how many options couldn't be read. If the deal or the whole shortlist can't be read,
  that one starts afresh, and the page says which. These messages stay until they're dismissed. They
  come back each time the page opens, until that deal or shortlist is next changed, which saves it
  without the damaged part.
- Text that couldn't be read is kept in the browser under another key, but the page has no way to
  restore it. A browser that's killed can lose the last minute's changes, and if two tabs save
  within a few milliseconds, one change can be lost. The owner has accepted those risks.

### Printing

- **Proved.** The code behind **Print proposal** asks the browser to print exactly once.
- The browser's own Print gives the same sheet, whichever tab is showing. The messages about dropped
  work, damage and an unmatched cabin are never printed.

## Known limits

- A survey that's cut short at a line's end loads as a whole cabin.
- A cabin with no lavatory is quoted, with a warning.
- Undo doesn't bring back a removed option.
- Options that differ only in seat model or fixtures read alike.
- A saving's card doesn't say that it unblocks a class.
- Adding a class behind the filling one returns that one to its earlier rows.
- The proposal says "as it was returned" when only the classes differ.
- A touch scroll that starts on a slider moves it.
- A right-to-left name scrambles the map's caption.

## What's proved and what's only tested

The proofs cover the rules that are marked above, and stop at these points.

- They stop short of the page. That it shows those answers, and that its controls, messages,
  downloads and saving use those rules, is only tested.
- They take the aircraft and the catalog as given. The track's length, the places of the exits and
  bays, the three old layouts, the prices and how many people a fixture serves are only tested.
- They're about calls that return. That nothing panics is only tested.
- They don't say how many rows are laid out, which classes are short of rows and by how many, or
  which rows a remedy cuts.
- They don't cover a quote's amounts and numbers of days, or what it and the work list itemize. The
  count of seats that need new covers is proved, but that the quote charges for it is only tested.
- They don't say that any saving is found, that a survey whose lines are all good is accepted, or
  that sound saved work can be read. Reading a survey's file and finding the options in saved text
  are only tested.

Most tests compare the page or a rule with answers that were worked out by hand, including two tabs
at once and a tab that has missed another's changes. Others try generated deals. Three of those
compare with a plain second version: where each packed row goes (`planner.tests`), each line and
stage of a quote (`quote_model.tests`), and the best slides when up to five rows can be lined up
(`alignment.tests`). Those versions and the spec functions are copies on purpose, so never merge
them with the code that they check.

No test checks that the browser shows its print dialog when it's asked to, or the exact places of
the map's captions.

## The code

The rules are plain files in `site/src`, and the views are in `site/src/ui`.

- `deal.stet` is what the team chooses, and `change.stet` has each way of changing it.
  `inspection.stet` is an aircraft with its marks.
- `planner.stet` or `alignment.stet` makes a cabin (`cabin.stet`) from the wishes, `refit.stet`
  compares two cabins, `quote.stet` prices the difference, and `proposal.stet` ties them together.
- `advice.stet` finds remedies and warnings, `savings.stet` finds ways to save, and `wording.stet`
  puts them into words.
- `survey.stet` checks a surveyed cabin, `survey_file.stet` reads and writes its file, and
  `survey_wishes.stet` guesses wishes from it.
- `desk.stet` holds the open deal, and `shelf.stet` holds the shortlist (`shortlist.stet`). Both
  save in the browser, and `saved_work.stet` reads back what they saved.
- The page's tests share their helpers in `ui/page_helpers.tests`, and the rules' tests share theirs
  in `helpers.tests`.

The page uses Stet's look, data tables, zoomable, undo, tabs, menus, toasts, tooltips, shortcuts,
icons and the file button of uploads (whose queue is for sending to a server). It leaves out
sortable (the classes have a fixed order), panes (the wishes need just one width), combobox (no list
has more than six choices), diff_view (it compares text) and dialog (changes are undone instead of
confirmed).
