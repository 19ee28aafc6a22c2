# Notes

## What must always hold
1. My cases keep their whole history, however their pallets are split and combined. That includes every
   lot code that they've had.
2. No case appears or vanishes: what came in is on a pallet, shipped or discarded.
3. Cooling down never gives shelf life back.
4. Every minute that my food spends here is counted once, in the room where it was, the dock included.
   An unplaced move's minutes stay in the room that the other scans give.
5. Held cases don't ship, and nothing that a driver sends lets them ship without the quality manager's
   review. Cases are held:
   - while they have more unmonitored minutes than their product allows, until the quality manager has
     reviewed them or late readings show that they were monitored after all,
   - after an unplaced move, until they've been released since it arrived,
   - while their unreviewed warmth is over their product's limit, and
   - while an open recall covers them.
6. A recall's report accounts for every case that it covers, exactly once, however the pallets were
   split and combined. Nothing that a driver sends takes a case off it while the recall is open.
7. Cases that arrived together always show the same lot code, and correcting it changes no lot's id, case
   count, stays or totals.
8. No customer sees another's pallets, or can tell from a reply that they exist.
9. Once a minute is final, its readings, scans and tables never change. Only setting the server's clock
   back can reopen it.
10. A write that's retried with its key within 8 days, by the server's clock, is done only once.
11. Putting the clock right never stops the warehouse from recording its readings.

## Other rules
README.md explains the terms, and gives the rules that aren't here.

### Times
- Readings and scans may be up to 7 days late, and after that a minute is final. A time up to 2 minutes
  ahead of the server's clock counts as now, and a later one is refused.
- Shipping, releasing, discarding and correcting always happen now, and can't be backdated.
- A minute counts once it's over. The minute of a scan is spent where that scan left the pallet.
- If the server's clock is set back, pallets are shown as they were at the earlier time, and one can't be
  scanned until the clock has passed its last scan, except that a move is kept as an unplaced one, even if
  it has no date. Tables that are set meanwhile overrule any that are dated later. A `late_scan` hold
  stays, a recall stays open or lifted, and corrections are listed in the order that they were made.
- If nothing was sent while the clock was ahead, totals and holds are afterward as if it never had been.

### Readings and tables
- A batch's bad readings are listed as `refused`, and the rest are saved. If none is, the status is 422.
  One with a missing, malformed or unknown field is `unreadable`. A body that isn't strict JSON gets 400.
- Readings are rounded to hundredths. Of one sensor's readings in a minute, the warmest is kept.
- A room can't be removed, and a revoked sensor's readings stay.
- New tables apply from the minute that they're set. A new allowance of unmonitored minutes also applies to
  those already counted, and a new `shelf_life_minutes` only to later arrivals.

### Pallets
- A driver may give an arrival less shelf life than its product's, but not more.
- A pallet has one customer and one product, and only pallets in the same room can be combined.
- A label is never used again. A split goes onto a new label, and has to leave some cases behind.
- A lot's id is random, and says nothing of when or in what order it was made.
- Pallets are listed by customer and then by label, which also settles ties in the shipping order. A search
  by `lot_code` goes by label alone.

### Holds
- Held pallets can still be moved, split and combined. The hold follows the cases.
- Shelf life left goes below zero once a lot has expired, and no release ends that hold.
- A release needs a hold for unmonitored minutes, a late scan or warmth. Whichever it's for, it starts the
  product's allowance afresh and accepts the warmth so far. The history keeps both.

### Lot codes
- Cases arrived together if one `POST /pallets` received them.
- A driver can't correct cases out of an open recall even if another covers the new code.
- A saved code with only ignored characters can be searched for, as by `lot_code=%1D`, but has to be
  corrected before a new recall can name it.

### People
- Customers see the quality manager's notes and those on corrections, but not the names of staff.
  Another's pallet gets 404.
- An admin sets each person's first password. For a forgotten one, they remove and add the person.

### Sizes
- Ids and labels have up to 64 letters, digits, hyphens and underscores, and case matters.
- Temperatures are from -100 to 100 °C. A reading stands for at most 240 minutes.
- The quotas are 20,000 readings in a batch, 100 sensors in a room, 100 bands and 1,000 revisions for a
  product, a million cases in a lot, and 100 lots on a pallet, with 50,000 stays between them.
- There's no quota on unplaced moves or corrections, so they're kept even on a pallet that has no room for
  more stays. Each is saved on all of its cases' pallets or on none, and has to work for a pallet that's
  been picked for 999 orders.
