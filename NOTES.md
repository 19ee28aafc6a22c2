# Notes

## Open questions about the spec
- **Should a key outlast a clock that ran ahead?** Rule 14's 8 days go by the server's clock. So if that
  runs 20 days ahead for a minute, the store forgets every key, and once it's put right a retry of an
  earlier write is done again. To prevent that, the service would have to keep the keys itself.

## What must always hold
1. My cases keep their whole history, however their pallets are split and combined.
2. No case appears or vanishes: what came in is on a pallet, shipped or discarded.
3. Cooling down never gives shelf life back.
4. A pallet with more unmonitored minutes than its product allows is held, and doesn't ship until the
   quality manager has reviewed it, or late readings show that it was monitored after all.
5. Every minute that my food spends here is counted once, in the room where it was, the dock included.
   An unplaced move's minutes stay in the room that the other scans give.
6. No customer sees another's pallets, or can tell from a reply that they exist.
7. Once a minute is final, its readings, scans and tables never change. Only setting the server's clock
   back can reopen it.
8. Nothing that a driver sends lets held cases ship without the quality manager's review.
9. Cases with an unplaced move don't ship until they've been released since it arrived.
10. No case ships while an open recall covers it, or while its unreviewed warmth is over its product's
    limit.
11. A recall's report accounts for every case that it covers, exactly once, however the pallets were
    split and combined.
12. Cases that arrived together always show the same lot code, and every code that they've had can
    still be read.
13. A correction changes no lot's id, case count, stays or totals.
14. A write that's retried with its key within 8 days is done only once.
15. Nothing that a driver sends takes a case off an open recall's report.
16. Putting the clock right never stops the warehouse from recording its readings.

## Other rules
- A late reading corrects the minutes that it covers, up or down. So it can begin or end a hold for
  unmonitored minutes, expiry or warmth.
- Readings and scans may be up to 7 days late. After that, history is final.
- A release needs a note, and a hold for unmonitored minutes, a late scan or warmth. Whichever it's for,
  it starts the product's allowance afresh and accepts the warmth so far. The history keeps both.
- A release names only lots, so it also covers a move or a reading that arrived between the quality
  manager's look at the history and the release.
- Unreviewed warmth is a lot's total, less the smaller of the total that it showed at its last release
  and its warmth before that release's minute, as that's now known. A release from before there were
  limits on warmth accepts none.
- A recall covers each lot of its product with its code, later arrivals included, or only its customer's
  if it names one. README.md says how codes match, and that goes for those already saved too.
- A saved code with only ignored characters can be searched for, as by `lot_code=%1D`, but has to be
  corrected before a new recall can name it.
- No release ends a `recalled` hold. It lasts until each recall that covers the lot has been lifted, or
  the quality manager has corrected the lot's code to one that none covers.
- A driver can't correct cases out of an open recall even if another covers the new code.
- Cases arrived together if one `POST /pallets` received them. A correction of their lot code reaches
  them all, even if they've left, and searches and recalls then go by the new code alone.
- A correction happens now, and isn't a scan. Corrections are listed in the order that they were made,
  even if the clock was set back between them.
- A recall can't be edited or opened again, and its id is never used again.
- A very large report isn't kept for a repeat with the same `idempotency-key`, which gets 409
  `already_done`. The recall was saved, and can be read.
- A late move holds a recalled or too warm lot as `late_scan`, so it still needs a release once the
  recall is lifted or the limit is raised.
- Pallets are listed by customer and then by label, but a search by `lot_code` goes by label alone.
- The shipping order is a sequence, and not a pick list.
- In a split of a pallet with several lots, the driver names the lot, and is trusted.
- Only a lot code can be corrected, and not a false reading or a pallet that's received for the wrong
  customer.
- Bad news about a pallet that has shipped shows on the pallet, but no list points it out.
- A time up to 2 minutes ahead of the server's clock counts as now, and a later one is refused.
- Shipping, releasing and discarding always happen now, and can't be backdated.
- A minute counts once it's over. The minute of a scan is spent where that scan left the pallet.
- A batch's bad readings are listed as `refused`, and the rest are saved. If none is, the status is 422.
  One with a missing, malformed or unknown field is `unreadable`. A body that isn't strict JSON gets 400.
- Readings are rounded to hundredths. Of one sensor's readings in a minute, the warmest is kept.
- A room can't be edited or removed. A revoked sensor's readings stay.
- New tables apply from the minute that they're set. A new allowance or limit on warmth applies to the
  minutes already counted, and a new `shelf_life_minutes` only to later arrivals.
- A driver may give an arrival less shelf life than its product's, but not more.
- Shelf life left goes below zero once a lot has expired. An expired pallet can't be released for
  shipping, but its good lots can be split off.
- Unmonitored minutes are counted for each lot, and aren't added up across a pallet's lots.
- A pallet has one customer and one product, and only pallets in the same room can be combined.
- A label is never used again. A split goes onto a new label, and has to leave some cases behind.
- Held pallets can still be moved, split and combined. The hold follows the cases.
- Ties in the shipping order go by customer, and then by label.
- Customers see the quality manager's notes and those on corrections, but not the names of staff.
  Another's pallet gets 404.
- An admin sets each person's first password. For a forgotten one, they remove and add the person.
- A lot's id is random, and says nothing of when or in what order it was made.
- Ids and labels have up to 64 letters, digits, hyphens and underscores, and case matters.
- Temperatures are from -100 to 100 °C. A reading stands for at most 240 minutes.
- The quotas are 20,000 readings in a batch, 100 sensors in a room, 100 bands and 1,000 revisions for a
  product, a million cases in a lot, and 100 lots on a pallet, with 50,000 steps between them. An
  unplaced move isn't a step, and is kept even on a pallet that has no room for more.
- There's no quota on splits, unplaced moves or corrections. An unplaced move or a correction is saved on
  all of its cases' pallets or on none, and has to work for a pallet that's been picked for 999 orders.
  If a correction doesn't fit the server's memory, the cases can still be recalled by the code they have.
- Time is the server's clock. If that's set back, pallets are shown as they were at the earlier time,
  and one can't be scanned until the clock has passed its last scan, except that a move is kept for
  review, even if it has no date. Tables that are set meanwhile overrule any that are dated later.
- If nothing was sent while the clock was ahead, totals and holds are afterward as if it never had been.
- Holds for unmonitored minutes, expiry and warmth go by the clock too, so a pallet can ship while it's
  behind the minute when they began. A `late_scan` hold stays, and a recall stays open or lifted.
