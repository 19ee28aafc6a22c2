// Lemmas about the whole table of pallets.
part of inventory

spec fn Inventory.covered_among(self, labels: [Text], recall: Recall, status: Status) -> Int {
  @pallets.entries()
    .sum(entry => if labels.has(entry.0) { covered_cases(entry.1, recall, status) } else { 0 })
}

// A label is the key of just one pallet, so taking it in adds that pallet's cases and no others.
proof fn covers_one_more(inventory: Inventory, labels: [Text], done: Int, recall: Recall) {
  require 0 <= done < labels.size, not labels[..done].has(labels[done])

  claim every status: Status {
    if inventory.pallets.row(labels[done]) is some(pallet) {
      inventory.covered_among(labels[..done + 1], recall, status)
        == inventory.covered_among(labels[..done], recall, status)
          + covered_cases(pallet, recall, status)
    }
  } by {
    entries = inventory.pallets.entries()
    if entries.find_where(entry => entry.0 == labels[done]) is some(at) {
      prove every i, entry in entries { i == at or entry.0 != labels[done] }
    }
  }
}

pub proof fn outlasts_change(inventory: Inventory, later: Facts, earlier: Facts) {
  spec holds =
    inventory.is_sound(earlier) and keeps_the_past(later, earlier, inventory.final_before)
  claim if holds { inventory.is_sound(later) }

  if holds {
    prove every label: Text {
      inventory.pallets.row(label) is not some(pallet)
        or is_sound_pallet(later, pallet, inventory.final_before)
    } by {
      if inventory.pallets.row(label) is some(pallet) {
        pallet_outlasts_change(later, earlier, pallet, inventory.final_before)
      }
    }
  }
}
