# Reviews

## 2027-01-08, of 1d8aa2b
Read the source and its claims, and ran the built server. Tried each role and a stranger, repeats with and
without an `idempotency-key`, racing moves, splits and corrections, a kill and restart, odd codes, names,
numbers and times, bad readings among good ones, and replacing an admin. Also tried the largest pallet
(100 lots, nearly 50,000 steps, three years old), 60,000 pallets, and shifting the date that the server
sees. The inputs below use README.md's warehouse and milk, with readings in the chiller and none on the dock.

### Bugs, worst first
**1. After a clock that ran ahead is put right, a large warehouse can't save a reading or a scan for days.**
- Input: receive 200 pallets of 1,000 cases, and split one case off each 100 times. Set the server's clock
  20 days ahead, wait half a minute for its jobs, and set it right. Post `{"readings":[{"celsius":3}]}`.
- Right answer: 200, with the reading saved. NOTES.md allows for the clock being set back, and limits only
  the scans of pallets whose last scan is then in the future. With 20 such pallets it does get 200.
- What it did: 413 `over_memory`, "ask for less at once". So did receiving a new pallet, moving, shipping,
  discarding and setting tables, before and after a restart. Readings were still refused 12 days later, and
  were taken after 13. By then the first six days' readings and scans are too late to send again.
- It's the same with 3,000 pallets that were each split 20 times, but not with 60,000 that never were. After
  a set-back of just one day, a live reading was saved, but one that was 6.5 days late got 413.

**2. An unplaced move is lost, and a code can't be corrected, well short of the promised 1,000 splits.**
- Input: receive P0 to P9, each with 1,000 cases, 600 minutes ago. Build 400 orders, each by splitting one
  case off each of the ten and combining those onto one pallet. Post a move of P0 to the dock, dated 300
  minutes ago. Then correct P0's code to "L77".
- Right answer: 202 with P0's cases held as `late_scan`, and then 200. NOTES.md says that there's room for
  "a pallet that has since been split 1,000 times", and the same of corrections. P0 was split 400 times.
- What it did: 413 `over_memory` for both. P0 had no hold, despite five hours on the dock, and a recall of
  "L77" had no cases. Two pallets and 900 orders fail too. Ten pallets and 300 orders work, and so do 1,000
  splits that aren't combined.

### Gaps for the owner to decide
Each was seen, and README.md or NOTES.md allows it. All but the last let doubtful food go unnoticed.
- **A driver can take shipped cases off an open recall's report.** Ship 48 cases of "L77", recall that code,
  and have the driver correct them to "L71". The report goes from 48 shipped to none, with no sign of why.
- **An offline scanner's split is dropped, and so are the moves after it.** If the pallet was scanned since,
  the split gets 409 `out_of_order` and the new label's move to the dock gets 404. Nothing is kept or held,
  and all 48 cases ship with no dock minutes. A late combination is refused in the same way.
- **Other invisible characters escape a recall.** With "L77" recalled, pallets whose code was "L77" and then
  a group separator (U+001D, as in GS1 barcodes), a no-break space or a NUL all shipped.
- **A release covers what the manager never saw.** An unplaced move to the dock arrived between the look
  and the release. The release ended its hold, and the pallet shipped.
- **Nobody is told of bad news about shipped food.** An unplaced move put a shipped pallet on the dock for
  five hours. It got 202, and no list points that out.
- **A driver can erase dock time until a hold begins.** After 55 unmonitored minutes on the dock, a move to
  the chiller dated 54 minutes ago left one dock minute, no warmth and no hold.
- **Setting the clock back lets a held pallet ship.** One with 70 unmonitored minutes got 409 `held`, and
  shipped once the clock was 20 minutes behind.
- **A pallet at its quota of steps can't be moved.** With 100 lots, the 448th move got 409 `too_many_scans`,
  so its minutes go on being counted in the room that it left.
- **A move that's sent again with no `idempotency-key` can count twice.** Repeating the latest move adds a
  stay, and adds `late_scan` if the pallet is held. Repeating the first of two moves put the pallet back in
  the first room, if both had the same time or the scanner's clock was a minute fast.
