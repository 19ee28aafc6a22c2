// A recall's report: where the cases that it covers are now, and when a correction leaves them on
// it.
import json { Json }
import ./names { code_key }
import ./pallet { Correction, Lot, Pallet, Status }
import ./recall { has_open_recall, Recall, Recalls }

pub data CoveredLot is Json {
  pallet: Text,
  lot: Text,
  customer: Text,
  cases: Int,
  status: Status,
  room: Text,
  left_at: Moment?,
}

fn CoveredLot.new(pallet: Pallet, lot: Lot) -> CoveredLot {
  CoveredLot {
    pallet: pallet.label(),
    lot: lot.id,
    customer: pallet.customer,
    cases: lot.cases,
    status: pallet.status,
    room: pallet.room(),
    left_at: if pallet.status is :shipped | :discarded { pallet.last_scan.at } else { none },
  }
}

// The pallet's cases that the recall covers, if it has this status.
pub spec fn covered_cases(pallet: Pallet, recall: Recall, status: Status) -> Int {
  if pallet.status != status { return 0 }
  pallet.lots.sum(lot => {
    if recall.covers(pallet.customer, pallet.product, lot.code()) { lot.cases } else { 0 }
  })
}

// The pallet's cases that were received on this label and are on the recall's report.
pub spec fn reported_on(pallet: Pallet, recall: Recall, origin: Str) -> Int {
  opaque
  if pallet.status == :emptied { return 0 }
  pallet.lots.sum(lot => {
    is_covered = recall.covers(pallet.customer, pallet.product, lot.code())
    if is_covered and lot.origin() == origin { lot.cases } else { 0 }
  })
}

pub spec fn listed_cases(lots: [CoveredLot], status: Status) -> Int {
  lots.sum(lot => if lot.status == status { lot.cases } else { 0 })
}

pub fn covered_on(pallet: Pallet, recall: Recall) -> List<CoveredLot> {
  claim every status: Status {
    listed_cases(result, status) == covered_cases(pallet, recall, status)
  }

  pallet.lots
    .filter(lot => recall.covers(pallet.customer, pallet.product, lot.code()))
    .map(lot => CoveredLot(pallet, lot))
}

pub data CaseCounts is Json { stored: Int, shipped: Int, discarded: Int }

pub fn count_cases(lots: [CoveredLot]) -> CaseCounts {
  claim result.stored == listed_cases(lots, :stored)
    and result.shipped == listed_cases(lots, :shipped)
    and result.discarded == listed_cases(lots, :discarded)

  CaseCounts {
    stored: cases_in(lots, :stored),
    shipped: cases_in(lots, :shipped),
    discarded: cases_in(lots, :discarded),
  }
}

fn cases_in(lots: [CoveredLot], status: Status) -> Int {
  lots.sum(lot => if lot.status == status { lot.cases } else { 0 })
}

// ## Corrections, for claims

// Whether an open recall covers a lot of this origin on the pallet, and wouldn't with this code.
pub spec fn escapes_from(pallet: Pallet, recalls: Recalls, origin: Str, code: Str) -> Bool {
  any lot in pallet.lots {
    lot.origin() == origin
      and code_key(lot.code()) != code_key(code)
      and has_open_recall(recalls, pallet.customer, pallet.product, lot.code())
  }
}

pub proof fn reports_outlast_correction(
  later: Pallet,
  earlier: Pallet,
  origin: Text,
  correction: Correction,
) {
  require later.has_corrected(earlier, origin, correction)

  claim every recalls: Recalls, id: Text, arrival: Text {
    if recalls.row(id) is some(recall)
        and recall.lifted is none
        and not escapes_from(earlier, recalls, origin, correction.code) {
      reported_on(later, recall, arrival) >= reported_on(earlier, recall, arrival)
    }
  }
}
