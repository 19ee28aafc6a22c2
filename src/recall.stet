// A supplier's recall of a lot code, and the lots that it covers.
import json { Json }
import server/store
import ./names { code_key }
import ./pallet { Lot, Pallet }

// `by` is the quality manager's name.
pub data Decision is Json { at: Moment, by: Text, note: Text }

// It names no lots, so it covers those that arrive or are split off later. It's open until it has
// been lifted, whatever the clock says.
pub data Recall {
  product: Text,
  lot_code: Text,
  customer: Text?,
  opened: Decision,
  lifted: Decision? = none,
}

pub fn Recall.covers(self, pallet: Pallet, lot: Lot) -> Bool {
  @product == pallet.product
    and (@customer is not some(only) or only == pallet.customer)
    and code_key(@lot_code) == code_key(lot.history.arrival.code)
}

pub type Recalls = store.Table<Text, Recall>

// Whether recalls have only been added, or have gone from open to lifted.
pub fn only_opens_or_lifts(recalls: Recalls, before: Recalls) -> Bool {
  recalls.all_changes(before, (_, old_row, new_row) => {
    was = old_row else return true
    new_row is some(saved) and (saved == was or Recall { ..saved, lifted: none } == was)
  })
}
