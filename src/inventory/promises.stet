// What `State.rules` has proved of every change to the inventory. Only claims use this.
part of inventory

// Each edit claims `keeps_all` of these. If it can break one, it lists that under `except`, and
// says why, and when it does keep it.
spec type Promise = histories | codes | soundness | holds | reports

spec fn Inventory.keeps_all(self, before: Inventory, except: [Promise]) -> Bool {
  (except.has(:histories) or @forgets_nothing(before))
    and (except.has(:codes) or @keeps_codes(before))
    and (except.has(:soundness) or @stays_sound(before))
    and (except.has(:holds) or @keeps_every_hold(before))
    and (except.has(:reports) or @keeps_every_report(before))
}

// The same for a scan. One in a final minute could make a checkpoint wrong, so callers `reopen`
// first.
spec fn Inventory.scan_keeps_all(self, before: Inventory, scan: Scan, except: [Promise]) -> Bool {
  @keeps_all(before, except + [:soundness])
    and (minute_of(scan.at) < before.final_before or @stays_sound(before))
}

// ## Histories

// Whatever some cases had been through, at least as many cases still have that in their history.
pub spec fn Inventory.forgets_nothing(self, before: Inventory) -> Bool {
  every past: Past { @cases_with(past) >= before.cases_with(past) }
}

spec fn Inventory.cases_with(self, past: Past) -> Int {
  @pallets.sum(pallet => pallet.cases_with(past))
}

// ## Codes

// Whether cases that arrived together have the same code, and have had the same ones before it. An
// origin is always a label that's been used, so no later arrival can share it.
pub spec fn Inventory.codes_agree(self) -> Bool {
  opaque
  every a: Text, b: Text {
    every lot in @lots_on(a) {
      @pallets.row(lot.origin()) is not none
        and every other in @lots_on(b) { other.origin() != lot.origin() or other.has_codes_of(lot) }
    }
  }
}

spec fn Inventory.keeps_codes(self, before: Inventory) -> Bool {
  not before.codes_agree() or @codes_agree()
}

// ## Soundness

// Whether every lot's scans are in order, and every checkpoint is right unless it's stale.
pub spec fn Inventory.is_sound(self, facts: Facts) -> Bool {
  every label: Text {
    @pallets.row(label) is not some(pallet) or is_sound_pallet(facts, pallet, @final_before)
  }
}

spec fn Inventory.stays_sound(self, before: Inventory) -> Bool {
  every facts: Facts {
    if before.is_sound(facts) { @is_sound(facts) }
  }
}

// ## Holds

pub spec fn Inventory.is_held(self, label: Str, facts: Facts, now: Minute) -> Bool {
  @pallets.row(label) is some(pallet) and pallet.status == :stored and facts.holds_back(pallet, now)
}

// Whatever some held cases had been through, at least as many with that past are still held here.
pub spec fn Inventory.keeps_holds(self, before: Inventory, facts: Facts, now: Minute) -> Bool {
  every past: Past {
    @held_cases(facts, past, now) >= before.held_cases(facts, past, now)
  }
}

spec fn Inventory.held_cases(self, facts: Facts, past: Past, now: Minute) -> Int {
  @pallets.sum(pallet => held_on(facts, pallet, past, now))
}

spec fn Inventory.keeps_every_hold(self, before: Inventory) -> Bool {
  every facts: Facts, now: Minute {
    if before.is_sound(facts) { @keeps_holds(before, facts, now) }
  }
}

// What `ships_only` tests, from the readings and scans themselves.
pub spec fn Inventory.ships_nothing_held(
  self,
  before: Inventory,
  facts: Facts,
  now: Minute,
) -> Bool {
  every label: Text {
    if @pallets.row(label)?.status == :shipped and before.pallets.row(label)?.status != :shipped {
      before.pallets.row(label)?.status == :stored and not before.is_held(label, facts, now)
    }
  }
}

// ## Recalls' reports

// Whether each open recall's report has at least as many of each arrival's cases as it had.
pub spec fn Inventory.keeps_reports(self, before: Inventory, recalls: Recalls) -> Bool {
  every id: Text, origin: Text {
    if recalls.row(id) is some(recall) and recall.lifted is none {
      @reported(recall, origin) >= before.reported(recall, origin)
    }
  }
}

spec fn Inventory.keeps_every_report(self, before: Inventory) -> Bool {
  every recall: Recall, origin: Text {
    @reported(recall, origin) >= before.reported(recall, origin)
  }
}

spec fn Inventory.reported(self, recall: Recall, origin: Str) -> Int {
  @pallets.sum(pallet => reported_on(pallet, recall, origin))
}

// ## Places and rows

// `lots_follow_pallets`, in a form that holds across several edits if it does for each. Only a move
// makes several in one change, so only its edits claim this.
pub spec fn Inventory.keeps_places(self, before: Inventory) -> Bool {
  every label: Text {
    is_in_place(label, @pallets.row(label)) or not is_in_place(label, before.pallets.row(label))
  }
}

pub spec fn Inventory.has_same_rows(self, before: Inventory) -> Bool {
  identical(@pallets, before.pallets)
}
