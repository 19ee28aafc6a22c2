// Lemmas about the whole table of pallets.
part of inventory

spec fn Inventory.covered_among(self, labels: [Text], recall: Recall, status: Status) -> Int {
  @pallets.entries()
    .sum(entry => if labels.has(entry.0) { covered_cases(entry.1, recall, status) } else { 0 })
}

// A label is the key of just one pallet, so taking it in adds that pallet's cases and no others.
proof fn covers_one_more(inventory: Inventory, labels: [Text], done: Int, recall: Recall) {
  require 0 <= done < labels.size, not labels[..done].has(labels[done])

  claim every status: Status {
    if inventory.pallets.row(labels[done]) is some(pallet) {
      inventory.covered_among(labels[..done + 1], recall, status)
        == inventory.covered_among(labels[..done], recall, status)
          + covered_cases(pallet, recall, status)
    }
  } by {
    entries = inventory.pallets.entries()
    if entries.find_where(entry => entry.0 == labels[done]) is some(at) {
      prove every i, entry in entries { i == at or entry.0 != labels[done] }
    }
  }
}

pub proof fn outlasts_change(inventory: Inventory, later: Facts, earlier: Facts) {
  spec holds =
    inventory.is_sound(earlier) and keeps_the_past(later, earlier, inventory.final_before)
  claim if holds { inventory.is_sound(later) }

  if holds {
    prove every label: Text {
      inventory.pallets.row(label) is not some(pallet)
        or is_sound_pallet(later, pallet, inventory.final_before)
    } by {
      if inventory.pallets.row(label) is some(pallet) {
        pallet_outlasts_change(later, earlier, pallet, inventory.final_before)
      }
    }
  }
}

// Codes go on agreeing if no label is lost, and each lot has the origin and codes of an earlier
// one.
proof fn codes_outlast_edit(later: Inventory, earlier: Inventory) {
  require every label: Text {
    earlier.pallets.row(label) is none or later.pallets.row(label) is not none
  }

  require every label: Text {
    every lot in later.lots_on(label) {
      any from: Text {
        any was in earlier.lots_on(from) { was.origin() == lot.origin() and was.has_codes_of(lot) }
      }
    }
  }

  claim later.keeps_codes(earlier)
}

spec fn Inventory.held_at(self, label: Str, facts: Facts, past: Past, now: Minute) -> Int {
  if @pallets.row(label) is some(pallet) { held_on(facts, pallet, past, now) } else { 0 }
}

// If just one pallet is saved, it's enough that it keeps its held cases.
proof fn holds_outlast_save(later: Inventory, earlier: Inventory, label: Str) {
  require later.pallets.differs_only_at(earlier.pallets, label)
  require every facts: Facts, past: Past, now: Minute {
    later.held_at(label, facts, past, now) >= earlier.held_at(label, facts, past, now)
  }

  claim later.keeps_every_hold(earlier)
}

// If the pallets `a` and `b` are saved in turn, it's enough that they keep their held cases between
// them.
proof fn holds_outlast_transfer(
  later: Inventory,
  halfway: Inventory,
  earlier: Inventory,
  a: Str,
  b: Str,
) {
  require a != b,
    halfway.pallets.differs_only_at(earlier.pallets, a),
    later.pallets.differs_only_at(halfway.pallets, b)
  require every facts: Facts, past: Past, now: Minute {
    if earlier.is_sound(facts) {
      later.held_at(a, facts, past, now) + later.held_at(b, facts, past, now)
        >= earlier.held_at(a, facts, past, now) + earlier.held_at(b, facts, past, now)
    }
  }

  claim later.keeps_every_hold(earlier)
}
