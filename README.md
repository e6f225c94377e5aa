# Aircraft Cabin Refit

An airliner is coming off lease, and its next airline wants a different cabin. This page lays out
the new cabin around the fixed exits, compares it with the returned one, and quotes the refit. The
aircraft (a Halcyon 200, for up to 186 passengers), the airlines and the prices are all invented.

It runs in the browser, with no server. It's written in Stet, whose pages are experimental.

    stet run --watch    # serves the page, and needs Node 22.15 or later
    stet prove          # proves the claims
    stet test           # runs the tests, a few of them in Chromium

## Using it

1. Pick a returned aircraft. Then choose classes, seat models, pitch, rows, galleys and lavatories,
   or **Start from** a typical brief.
2. The map shows what's kept, moved, removed and bought. Point at a unit to follow it from one
   cabin to the other.
3. **Line rows up with the old ones** spends spare inches on leaving old seats where they are.
   **Ways to save** prices other small concessions.
4. Compare layouts on the **Shortlist**, download the **Work list**, and **Print proposal**.

The deal and the shortlist are saved in the browser, and a change to the deal can be undone.

## The rules that it keeps

A *seat unit* is the one to three seats on one side of a row. A *fixture* is a galley, a lavatory or
a wardrobe, and a *unit* is either. A *station* is a position on the floor track, in inches.

**Proved,** for every layout:

- Every unit stands at a whole station, is wholly on the track, and covers no inch of an exit
  passage. No two units overlap (`cabin.stet`).
- Every old unit is kept, moved or removed exactly once, and every unit of the new cabin is kept,
  moved or bought exactly once (`refit.stet`).
- A kept unit is the same part in the same place, and a moved one is the same part somewhere else.
  No part is bought while one like it is removed. What counts as the same part and the same place
  (`part.stet`) is only tested.
- A layout above the passenger limit has no quote, and a quote is never withheld without a reason
  (`quote.stet`, `proposal.stet`). Counting the seats, and finding the right reason, are only tested.

**Only tested:**

- Rows get the model and at least the pitch that was asked for, and fixtures go in their bays.
- A unit that could stay does stay. Lining rows up never costs a seat, legroom or a kept unit.
- Taking the offered remedies makes any layout quotable.
- The costs, the days, the warnings and the savings.
- All that the page draws and does, including saving, undo and printing.

The first three are tried on generated layouts, and the rest against answers worked out by hand.

## What was decided where the brief is silent

- Classes run from First at the nose to Economy at the tail, between the two doors. An exit passage
  may be a row's legroom. A fixture on one side leaves half rows on the other.
- Fixtures go in five fixed bays, and can cross the aisle. A seat unit is built for one side, but
  can be sold as any class.
- There's also no quote if a row that was asked for doesn't fit, or if there are no seats. Too few
  galleys or lavatories is only a warning. **Fill the cabin** doesn't stop at the passenger limit.
- Removed parts earn no credit, and lost rent isn't in the cost. An unchanged cabin is free.
- The stages of work follow one another, and each starts on a new day. Prices are in `catalog.stet`
  and `quote.stet`, and hours in `schedule.stet`.
- A suggested saving loses at most six seats, and never adds to the total shortage of galleys and
  lavatories.

## The code

The rules are plain files in `site/src`. `planner.stet` or `alignment.stet` makes a cabin from the
wishes, `refit.stet` compares two cabins, `quote.stet` prices the difference, and `proposal.stet`
ties them together. `desk.stet` holds the deal that's open, and the views are in `site/src/ui`.

The page uses Stet's look, data tables, zoomable, undo, tabs, menus, toasts, tooltips, shortcuts and
icons. It leaves out sortable (the classes have a fixed order), panes (the wishes need just one
width), combobox (no list has more than six choices), diff_view (it compares text) and dialog
(changes are undone instead of confirmed).
