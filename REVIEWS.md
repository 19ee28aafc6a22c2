# Reviews

## 2027-01-08, of 1d8aa2b
Read the source and its claims, and ran the built server. Tried each role and a stranger, repeats with and
without an `idempotency-key`, racing moves, splits and corrections, a kill and restart, odd codes, names,
numbers and times, bad readings among good ones, and replacing an admin. Also tried the largest pallet
(100 lots, nearly 50,000 steps, three years old), 60,000 pallets, and shifting the date that the server
sees. The inputs below use README.md's warehouse and milk, with readings in the chiller and none on the dock.

### Bugs, worst first
**1. After a clock that ran ahead is put right, a large warehouse can't save a reading or a scan for days.**
- Input: receive 200 pallets of 1,000 cases, and split one case off each 100 times. Set the server's clock
  20 days ahead, wait half a minute for its jobs, and set it right. Post `{"readings":[{"celsius":3}]}`.
- Right answer: 200, with the reading saved. NOTES.md allows for the clock being set back, and limits only
  the scans of pallets whose last scan is then in the future. With 20 such pallets it does get 200.
- What it did: 413 `over_memory`, "ask for less at once". So did receiving a new pallet, moving, shipping,
  discarding and setting tables, before and after a restart. Readings were still refused 12 days later, and
  were taken after 13. By then the first six days' readings and scans are too late to send again.
- It's the same with 3,000 pallets that were each split 20 times, but not with 60,000 that never were. After
  a set-back of just one day, a live reading was saved, but one that was 6.5 days late got 413.

**2. An unplaced move is lost, and a code can't be corrected, well short of the promised 1,000 splits.**
- Input: receive P0 to P9, each with 1,000 cases, 600 minutes ago. Build 400 orders, each by splitting one
  case off each of the ten and combining those onto one pallet. Post a move of P0 to the dock, dated 300
  minutes ago. Then correct P0's code to "L77".
- Right answer: 202 with P0's cases held as `late_scan`, and then 200. NOTES.md says that there's room for
  "a pallet that has since been split 1,000 times", and the same of corrections. P0 was split 400 times.
- What it did: 413 `over_memory` for both. P0 had no hold, despite five hours on the dock, and a recall of
  "L77" had no cases. Two pallets and 900 orders fail too. Ten pallets and 300 orders work, and so do 1,000
  splits that aren't combined.

### Gaps for the owner to decide
Each was seen, and README.md or NOTES.md allows it. All but the last let doubtful food go unnoticed.
- **A driver can take shipped cases off an open recall's report.** Ship 48 cases of "L77", recall that code,
  and have the driver correct them to "L71". The report goes from 48 shipped to none, with no sign of why.
- **An offline scanner's split is dropped, and so are the moves after it.** If the pallet was scanned since,
  the split gets 409 `out_of_order` and the new label's move to the dock gets 404. Nothing is kept or held,
  and all 48 cases ship with no dock minutes. A late combination is refused in the same way.
- **Other invisible characters escape a recall.** With "L77" recalled, pallets whose code was "L77" and then
  a group separator (U+001D, as in GS1 barcodes), a no-break space or a NUL all shipped.
- **A release covers what the manager never saw.** An unplaced move to the dock arrived between the look
  and the release. The release ended its hold, and the pallet shipped.
- **Nobody is told of bad news about shipped food.** An unplaced move put a shipped pallet on the dock for
  five hours. It got 202, and no list points that out.
- **A driver can erase dock time until a hold begins.** After 55 unmonitored minutes on the dock, a move to
  the chiller dated 54 minutes ago left one dock minute, no warmth and no hold.
- **Setting the clock back lets a held pallet ship.** One with 70 unmonitored minutes got 409 `held`, and
  shipped once the clock was 20 minutes behind.
- **A pallet at its quota of steps can't be moved.** With 100 lots, the 448th move got 409 `too_many_scans`,
  so its minutes go on being counted in the room that it left.
- **A move that's sent again with no `idempotency-key` can count twice.** Repeating the latest move adds a
  stay, and adds `late_scan` if the pallet is held. Repeating the first of two moves put the pallet back in
  the first room, if both had the same time or the scanner's clock was a minute fast.

## 2027-01-08, a second look, of 47d93ee
Ran the built server, and looked where the review above didn't. Tried retries a day later, a clock that's
behind, two years of readings from 50 sensors, sensors that fail, start late or lie, mistyped tables, odd
windows and filters, admins' names and restarts, a second copy on the same data, a data file cut short, and
a full memory. With 12,500 pallets of 20 lots each, `GET /dispatch` took 17 seconds. Unless they say
otherwise, the inputs use README.md's warehouse and milk, with readings in the chiller and none on the dock.

### Bugs, worst first
**1. A retry with the same `idempotency-key` is done again after a day, and undoes what came between.**
- Input: receive P1 as "L71". The driver corrects it to "L17" with the key `k1`, and the quality manager
  then corrects it to "L77". After 25 hours, the driver's request is sent again, with the same key and body.
  Recall "L77", and ship P1.
- Right answer: the retry changes nothing, as it doesn't after 23 hours. The recall has 48 cases stored,
  and shipping gets 409 `held`. README.md says that "a write can be retried safely" with that header, and
  gives no time limit. Scanners may be offline for 7 days, and one that lost its reply will send it again.
- What it did: 200, and the code went back to "L17". The recall had no cases, and P1 shipped.
- A move to the chiller with no `at`, retried in the same way, took a pallet off the dock where it had since
  been scanned. Five hours later it shipped, with no dock minutes and no hold. A retried release ended a new
  hold, for 120 unmonitored minutes that the quality manager had never seen.

**2. One reading while the clock is behind leaves old stock with no shipping order for over ten minutes.**
- Input: keep ten pallets for two years in a freezer whose 50 sensors report every 10 minutes, with three
  years of shelf life, and split them into 5,000. `GET /dispatch` takes 0.4 seconds, and a move 0.01. Set
  the server's clock back 30 days, as a machine's may be when it boots. Post one reading with no `at`, and
  put the clock right at once.
- Right answer: the shipping order in a second or so, as before. NOTES.md allows for the clock being set
  back, and README.md says that old stock stays quick to assess. Only one reading was added.
- What it did: `GET /dispatch` got 504 after 30 seconds, also after a restart, and still did 10 minutes
  later. From 15 minutes on it answered in 25 seconds, and was no quicker when I stopped after 24. All
  that time, a reading took about a second, and a move up to 3. With 200 pallets, that lasted two minutes.
- This isn't the first bug of the review above. The clock was never ahead, and no write was refused.

### Gaps for the owner to decide
Each was seen, and README.md or NOTES.md allows it or doesn't say.
- **A scanner whose clock is a few seconds slow loses a move.** P2 was split off, and another scanner dated
  its move to the dock 12 seconds before that. The move got 409 `out_of_order`, and nothing was kept or
  held. Five hours later P2 shipped with no dock minutes. A move by a label that was just emptied, or from
  a clock that's 3 minutes fast, is also refused and not kept.
- **A sensor that's added today can vouch for last week.** A pallet with 4,000 unmonitored minutes on the
  dock was held, and expired. A new sensor posted 3 °C for that time, and it shipped with no review. So an
  admin, who can add sensors but can't release a pallet, can end those holds.
- **A room's warm sensor can die unnoticed.** One read 12 °C and stopped, while another went on at 3 °C.
  The next ten hours counted as monitored, at 3 °C. When both stop, the later one decides: after 20 °C from
  one and 3 °C from the other a minute later, the gap was counted at the assumed 4 °C.
- **A false reading costs shelf life for good.** One of 85 °C, which some probes send as they power up, took
  456 minutes from a pallet. As a room's last reading, it kept the air at 85 °C for the two days after it.
- **So does a slip in the tables, and one can add shelf life too.** Half an hour of `base_rate` 1000 left
  a fresh pallet expired, and no release ends that. A pallet that arrived while `shelf_life_minutes` had an
  extra zero kept its 140 days once that was put right.
- **A pallet that's received for the wrong customer escapes its owner's recall.** A recall that named the
  right customer had no cases, and the pallet shipped. Its owner gets 404 for it.
- **One `NaN` loses a whole batch of readings.** The reply is 400, as it is for a repeated key in one
  reading. Python's JSON writer sends `NaN` for a failed probe by default.
- **Picked pallets fill the memory, and shipping them frees none.** With `STET_MEMORY=1G`, about 760 pallets
  of 100 cases filled it, picked a case at a time and shipped. So did nine of 1,000 cases. Opening a recall
  then got 507, also after a restart, while a pallet could still ship. One reading of three got 507 too.
  README.md doesn't say how much memory a warehouse needs.
- **An ordinary restart logs a false warning.** With the same `ADMIN_NAME`, it says that "no working admin
  has the admin's name", and to give a new one. That admin still works.
