// Finds pallets for someone who may see them.
part of inventory

// Another customer's pallet gets 404, as if it didn't exist.
pub fn Inventory.pallet(self, viewer: Viewer, label: Str) -> Pallet {
  claim succeeds == (@pallets.get(label) is some(found) and viewer.sees(found.customer))
  claim if succeeds { viewer.sees(result.customer) }

  if @pallets.get(label) is some(found) and viewer.sees(found.customer) { return found }
  fail error.not_found()
}

// The pallet with this label, if it's this customer's.
pub spec fn Inventory.own_pallet(self, customer: Str, label: Str) -> Pallet? {
  if @pallets.row(label) is some(pallet) and pallet.customer == customer { pallet } else { none }
}

pub fn Inventory.page(
  self,
  viewer: Viewer,
  status: Status,
  customer: Text?,
  lot_code: Str?,
  cursor: Str,
  limit: Int,
) -> store.Page<Pallet> {
  claim if succeeds { result.items.all(pallet => viewer.sees(pallet.customer)) }

  wanted = viewer.narrow(customer)
  if lot_code is some(code) {
    rows = @pallets.all_with_key(it => it.lot_codes, code_key(code))
    rows.page<Pallet>(cursor, limit, (_, pallet) => {
      is_wanted = pallet.status == status and (wanted is not some(id) or id == pallet.customer)
      if is_wanted and viewer.sees(pallet.customer) { pallet } else { none }
    })
  } else {
    @with_status(status, wanted).page<Pallet>(cursor, limit, (_, pallet) => {
      if viewer.sees(pallet.customer) { pallet } else { none }
    })
  }
}

// Visits the pallets that are in the warehouse, by customer and then by label.
pub fn Inventory.each_stored(self, viewer: Viewer, customer: Text?, visit: fn(Pallet)) {
  for row in @with_status(:stored, viewer.narrow(customer)) {
    if viewer.sees(row.value().customer) { visit(row.value()) }
  }
}

fn Inventory.with_status(
  self,
  status: Status,
  customer: Text?,
) -> store.Iter<Text, Pallet, store.InMemory, store.ByIndex<(Text, Text)>> {
  from self
  claim not result.has_started

  rows = @pallets.all_by(it => it.status_and_customer)
  if customer is some(id) { rows.under((status.name, id)) } else { rows.under(status.name) }
}

// Returns the lots that a recall covers, including those that have left. They go by label, and then
// in their pallet's order.
pub fn Inventory.covered_by(self, viewer: Viewer, recall: Recall) -> List<CoveredLot> {
  claim if viewer.is_staff() {
    every status: Status { listed_cases(result, status) == @all_covered(recall, status) }
  }

  labels = @pallets.all_with_key(it => it.lot_codes, code_key(recall.lot_code)).keys()
  prove every entry in @pallets.entries() {
    labels.has(entry.0) or every status: Status { covered_cases(entry.1, recall, status) == 0 }
  }

  var lots = List<CoveredLot>()
  for done, label in labels {
    invariant if viewer.is_staff() {
      every status: Status {
        listed_cases(lots, status) == @covered_among(labels[..done], recall, status)
      }
    }

    pallet = @listed(label)
    proof covers_one_more(self, labels, done, recall)
    if viewer.sees(pallet.customer) { lots.append(covered_on(pallet, recall)) }
  }

  lots
}

// The cases that a recall covers, on every pallet that has this status.
pub spec fn Inventory.all_covered(self, recall: Recall, status: Status) -> Int {
  @pallets.entries().sum(entry => covered_cases(entry.1, recall, status))
}

pub data Count is Json {
  customer: Text,
  product: Text,
  received: Int,
  stored: Int = 0,
  shipped: Int = 0,
  discarded: Int = 0,
}

// `received` comes from the ledger, and the rest are counted from the pallets.
pub fn Inventory.counts(self, viewer: Viewer, customer: Text?) -> List<Count> {
  claim if succeeds { result.all(count => viewer.sees(count.customer)) }

  wanted = viewer.narrow(customer)
  var counts = Map<(Text, Text), Count>()
  for row in @received.all() {
    (owner, product) = row.key()
    if wanted is some(id) and id != owner { continue }
    counts[row.key()] = Count { customer: owner, product, received: row.value() }
  }

  for status in Status.all {
    for row in @with_status(status, wanted) {
      pallet = row.value()
      edit count =
        counts.get((pallet.customer, pallet.product)) else panic("its cases were received")
      match status {
        :stored | :emptied => count.stored += pallet.cases()
        :shipped => count.shipped += pallet.cases()
        :discarded => count.discarded += pallet.cases()
      }
    }
  }

  counts.values().filter(count => viewer.sees(count.customer))
}
