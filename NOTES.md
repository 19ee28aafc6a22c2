# Notes

## Open questions about the spec
- **May a late reading give shelf life back?** Sensors lose their network and upload later. Here a
  late reading corrects the minutes that it covers, up or down, since it shows what really happened.
  Nothing else raises a lot's shelf life.
- **What ends a review?** Here the quality manager releases the pallet, with a note, or discards it.
  A released pallet gets its product's allowance afresh, and its earlier gaps stay in its history.
- **Is "a shipping order" a sequence or a pick list?** Here it's the sequence in which to ship: least
  shelf life first.
- **Which cases leave a combined pallet in a split?** The driver has to name the lot, and is trusted.
- **What about a scan that arrives after a later one of the same pallet?** It's refused, so the
  stay that it describes is missing from the history.

## What must always hold
1. My cases keep their whole history, however their pallets are split and combined.
2. No case appears or vanishes: what came in is on a pallet, shipped or discarded.
3. Cooling down never gives shelf life back.
4. A pallet with more unmonitored minutes than its product allows is held, and doesn't ship until the
   quality manager has reviewed it.
5. Every minute that my food spends here is counted once, in the room where it was, the dock included.
6. No customer sees another's pallets.
