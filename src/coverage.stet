// Where the cases that a recall covers are now.
import json { Json }
import ./pallet { Lot, Pallet, Status }
import ./recall { Recall }

pub data CoveredLot is Json {
  pallet: Text,
  lot: Text,
  customer: Text,
  cases: Int,
  status: Status,
  room: Text,
  left_at: Moment?,
}

fn CoveredLot.new(pallet: Pallet, lot: Lot) -> CoveredLot {
  CoveredLot {
    pallet: pallet.label(),
    lot: lot.id,
    customer: pallet.customer,
    cases: lot.cases,
    status: pallet.status,
    room: pallet.room(),
    left_at: if pallet.status is :shipped | :discarded { pallet.last_scan.at } else { none },
  }
}

// The pallet's cases that the recall covers, if it has this status.
pub spec fn covered_cases(pallet: Pallet, recall: Recall, status: Status) -> Int {
  if pallet.status != status { return 0 }
  pallet.lots.sum(lot => {
    if recall.covers(pallet.customer, pallet.product, lot.code()) { lot.cases } else { 0 }
  })
}

// The pallet's cases that were received on this label and are on the recall's report.
pub spec fn reported_on(pallet: Pallet, recall: Recall, origin: Str) -> Int {
  opaque
  if pallet.status == :emptied { return 0 }
  pallet.lots.sum(lot => {
    is_covered = recall.covers(pallet.customer, pallet.product, lot.code())
    if is_covered and lot.origin() == origin { lot.cases } else { 0 }
  })
}

pub spec fn listed_cases(lots: [CoveredLot], status: Status) -> Int {
  lots.sum(lot => if lot.status == status { lot.cases } else { 0 })
}

pub fn covered_on(pallet: Pallet, recall: Recall) -> List<CoveredLot> {
  claim every status: Status {
    listed_cases(result, status) == covered_cases(pallet, recall, status)
  }

  pallet.lots
    .filter(lot => recall.covers(pallet.customer, pallet.product, lot.code()))
    .map(lot => CoveredLot(pallet, lot))
}

pub data CaseCounts is Json { stored: Int, shipped: Int, discarded: Int }

pub fn count_cases(lots: [CoveredLot]) -> CaseCounts {
  claim result.stored == listed_cases(lots, :stored)
    and result.shipped == listed_cases(lots, :shipped)
    and result.discarded == listed_cases(lots, :discarded)

  CaseCounts {
    stored: cases_in(lots, :stored),
    shipped: cases_in(lots, :shipped),
    discarded: cases_in(lots, :discarded),
  }
}

fn cases_in(lots: [CoveredLot], status: Status) -> Int {
  lots.sum(lot => if lot.status == status { lot.cases } else { 0 })
}
