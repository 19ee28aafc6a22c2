// Every pallet there has been, and the count of cases that came in. The tables are private, so a
// route can only get a pallet for someone who may see it.
part inventory/checkpoints, inventory/corrections, inventory/late_moves, inventory/promises
part inventory/rules, inventory/scans, inventory/searches, proofs/inventory

import error
import json { Json }
import server/store
import ./access { Viewer }
import ./assessing { Assessor, Hold }
import ./checkpoints
import ./coverage {
  covered_cases, covered_on, CoveredLot, escapes_from, listed_cases, reported_on,
  reports_outlast_correction,
}
import ./holding {
  held_on, holds_outlast_correction, holds_outlast_edit, holds_outlast_scan, holds_outlast_split,
}
import ./journey { Facts }
import ./names { code_key }
import ./pallet {
  all_continue, Cases, continues, Correction, Event, History, Lot, Pallet, Past, Scan, Status, Step,
}
import ./recall { is_recalled, Recall, Recalls }
import ./soundness {
  is_sound_pallet, keeps_the_past, pallet_outlasts_change, pallet_outlasts_scan, status_fits,
}
import ./units { Degrees, Minute, minute_of }

pub data PalletIndexes {
  status_and_customer: store.Index<(Text, Text)>,
  checkpoint_due: store.Due,
  checkpoints: store.Index<Minute>,  // The minute that each of its checkpoints has reached.
  past_labels: store.Index<Text>,    // Each pallet that its lots have been on, including itself.
  lot_codes: store.Index<Text>,      // The `code_key` of each of its lots.
}

pub PalletIndexes is store.Indexes<Text, Pallet> {
  fn add_keys(edit self, _label: Text, pallet: Pallet) {
    claim every lot in pallet.lots {
      every step in lot.history.steps { @past_labels.has(step.pallet) }
    }

    claim every lot in pallet.lots { @lot_codes.has(code_key(lot.code())) }
    claim every lot in pallet.lots {
      if lot.checkpoint is some(saved) { @checkpoints.has(saved.until) }
    }

    @status_and_customer.add((pallet.status.name, pallet.customer))
    @checkpoint_due.add(checkpoints.next_due(pallet))
    for label in pallet.past_labels() { @past_labels.add(label) }
    for key in pallet.code_keys() { @lot_codes.add(key) }
    for lot in pallet.lots {
      if lot.checkpoint is some(saved) { @checkpoints.add(saved.until) }
    }
  }
}

pub type Inventory {
  pallets: store.Table<Text, Pallet, store.InMemory, PalletIndexes> = store.Table(),  // by label
  received: store.Table<(Text, Text), Int> = store.Table(),  // cases, by customer and product
  pub readonly final_before: Minute = 0,  // A checkpoint that's later than this is stale.
}

pub Inventory is store.Tables

pub fn Inventory.new() -> Inventory { Inventory {} }

pub spec fn Inventory.saved(self, label: Str) -> Pallet? { @pallets.row(label) }
pub spec fn Inventory.lots_on(self, label: Str) -> [Lot] { @pallets.row(label)?.lots else [] }

fn Inventory.listed(self, label: Str) -> Pallet {
  @pallets.get(label) else panic("it was just listed")
}

// Some cases, by a pallet that they've been on. They may be anywhere by now.
type CaseGroup = were_on(Text, Moment) | arrived_on(Text)

fn CaseGroup.label(self) -> Str {
  match self {
    :were_on(label, _) | :arrived_on(label) => label
  }
}

fn CaseGroup.includes(self, lot: Lot) -> Bool {
  match self {
    :were_on(label, at) => lot.was_on(label, at)
    :arrived_on(label) => lot.origin() == label
  }
}

// Returns the pallets that have any of these cases now, even if they've left the warehouse.
fn Inventory.carriers(self, group: CaseGroup) -> List<Text> {
  claim result.all_distinct(label => label)
  claim every label: Text {
    result.has(label) == @lots_on(label).any(lot => group.includes(lot))
  }

  var labels = @pallets.all_with_key(it => it.past_labels, group.label()).keys()
  labels.retain(
    label => @pallets.get(label) is some(pallet) and pallet.lots.any(lot => group.includes(lot))
  )
  labels
}
