// A supplier's recall of a lot code, and the lots that it covers.
import json { Json }
import server/store
import ./names { Code, code_key }

// `by` is the quality manager's name.
pub data Decision is Json { at: Moment, by: Text, note: Text }

// It names no lots, so it covers those that arrive or are split off later. It's open until it has
// been lifted, whatever the clock says.
pub data Recall {
  product: Text,
  lot_code: Text,
  customer: Code?,
  opened: Decision,
  lifted: Decision? = none,
}

pub fn Recall.covers(self, customer: Str, product: Str, lot_code: Str) -> Bool {
  @product == product
    and (@customer is not some(only) or only == customer)
    and code_key(@lot_code) == code_key(lot_code)
}

const every_customer = ""

// By product, `code_key` and customer.
pub data RecallIndexes { open: store.Index<(Text, Text, Text)> }

pub RecallIndexes is store.Indexes<Text, Recall> {
  fn add_keys(edit self, _id: Text, recall: Recall) {
    spec own = (recall.product, code_key(recall.lot_code), recall.customer else every_customer)
    claim every key: (Text, Text, Text) {
      @open.has(key) == ((old self).open.has(key) or (recall.lifted is none and key == own))
    }

    if recall.lifted is not none { return }
    @open.add((recall.product, code_key(recall.lot_code), recall.customer else every_customer))
  }
}

pub type Recalls = store.Table<Text, Recall, store.InMemory, RecallIndexes>

pub spec fn has_open_recall(recalls: Recalls, customer: Str, product: Str, lot_code: Str) -> Bool {
  opaque
  any id: Text {
    recalls.row(id) is some(recall)
      and recall.lifted is none
      and recall.covers(customer, product, lot_code)
  }
}

pub fn is_recalled(recalls: Recalls, customer: Str, product: Str, lot_code: Str) -> Bool {
  claim result == has_open_recall(recalls, customer, product, lot_code)

  key = code_key(lot_code)
  recalls.count_by(it => it.open, (product, key, every_customer)) > 0
    or recalls.count_by(it => it.open, (product, key, customer)) > 0
}

// Whether recalls have only been added, or have gone from open to lifted.
pub fn only_opens_or_lifts(recalls: Recalls, before: Recalls) -> Bool {
  recalls.all_changes(before, (_, old_row, new_row) => {
    was = old_row else return true
    new_row is some(saved) and (saved == was or Recall { ..saved, lifted: none } == was)
  })
}
