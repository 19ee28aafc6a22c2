// The tests that `State.rules` runs on every change to the inventory.
part of inventory

pub fn Inventory.cases_balance(self, before: Inventory) -> Bool {
  @pallets.totals_match(
    before.pallets,
    key: pallet => (pallet.customer, pallet.product),
    amount: pallet => pallet.cases(),
    totals: @received,
    totals_before: before.received,
    total: cases => cases,
  )
}

fn past_of(pallet: Pallet, lot: Lot) -> Past {
  History { arrival, steps, .. } = lot.history
  Past {
    customer: pallet.customer,
    product: pallet.product,
    arrival,
    steps,
    unplaced_moves: lot.unplaced_moves,
    corrections: lot.corrections,
  }
}

// Whether as many cases as had each history still have it, or are one step or one correction on
// from it, or are held with one more unplaced move. Only cases that have just been received may
// have any other.
pub fn Inventory.keeps_histories(self, before: Inventory) -> Bool {
  var unaccounted = Map<Past, Int>()
  _ = @pallets.all_old_rows(before.pallets, pallet => {
    for lot in pallet.lots {
      unaccounted.get_or_insert(past_of(pallet, lot), 0) += lot.cases
    }

    true
  })

  _ = @pallets.all_changes(before.pallets, (_, old_row, new_row) => {
    pallet = new_row else return true
    for lot in pallet.lots {
      if old_row is none and lot.history.steps is [first] and first.event == :received { continue }
      var past = past_of(pallet, lot)
      if not unaccounted.has(past) { _ = past.steps.pop() }
      if not unaccounted.has(past) {
        past = past_of(pallet, lot)
        _ = past.corrections.pop()
      }

      if not unaccounted.has(past) and lot.has_late_scan {
        past = past_of(pallet, lot)
        _ = past.unplaced_moves.pop()
      }

      unaccounted.get_or_insert(past, 0) -= lot.cases
    }

    true
  })

  unaccounted.all((_, cases) => cases == 0)
    and @pallets.all_changes(before.pallets, (_, _, new_row) => new_row is not none)
}

// Whether each lot's latest step is its pallet's last scan, so that its minutes are counted in the
// room that the pallet is in.
pub fn Inventory.lots_follow_pallets(self, before: Inventory) -> Bool {
  @pallets.all_changes(before.pallets, (label, old_row, new_row) => {
    is_in_place(label, new_row) or not is_in_place(label, old_row)
  })
}

fn is_in_place(label: Str, row: Pallet?) -> Bool {
  pallet = row else return true
  pallet.label() == label and pallet.lots.all(lot => lot.history.steps.last() == pallet.last_scan)
}

// Whether each new scan was made in the minutes `first..=last`.
pub fn Inventory.scans_only_in(self, before: Inventory, first: Minute, last: Minute) -> Bool {
  @pallets.all_new_values(
    before.pallets,
    it => it.last_scan,
    scan => first <= minute_of(scan.at) <= last,
  )
}

pub fn Inventory.releases_nothing(self, before: Inventory) -> Bool {
  @pallets.all_new_values(before.pallets, it => it.last_scan, scan => scan.event != :released)
}

// Whether each pallet that has just shipped was stored, and passed `may_ship`.
pub fn Inventory.ships_only(self, before: Inventory, may_ship: fn(Pallet) -> Bool) -> Bool {
  @pallets.all_changes(before.pallets, (_, old_row, new_row) => {
    new_row?.status != :shipped
      or old_row?.status == :shipped
      or (old_row is some(pallet) and pallet.status == :stored and may_ship(pallet))
  })
}
