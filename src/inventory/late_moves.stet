// Keeps the moves that can't be fitted in, and holds the lots that a late move could free.
part of inventory

// Whether the move's pallet has had a move like it. The lots that record it may be anywhere by now.
fn Inventory.has_move(self, move: Step) -> Bool {
  claim if result {
    any other: Text { @lots_on(other).any(lot => lot.has_move(move)) }
  }

  candidates = @pallets.all_with_key(it => it.past_labels, move.pallet).keys()
  candidates.any(other => @listed(other).lots.any(lot => lot.has_move(move)))
}

// Whether each lot that the move concerns lists it and is held, and no other has changed.
spec fn Inventory.has_added_unplaced_move(self, before: Inventory, move: Step) -> Bool {
  every label: Text {
    if before.pallets.row(label) is some(was) {
      @pallets.row(label) is some(pallet) and pallet.has_added_unplaced_move(was, move)
    } else {
      @pallets.row(label) is none
    }
  }
}

// A move that's dated before its pallet's last scan may contradict the scans after it, so it isn't
// fitted in. This keeps it with the cases that were on the pallet then, wherever they are now. It
// returns false for any other move, a repeat, or one from before the pallet existed.
pub fn Inventory.add_unplaced_move(edit self, label: Str, room: Str, scan: Scan) -> Bool {
  claim @keeps_all(old self, except: []) and @keeps_places(old self)

  spec unplaced = scan.step(:moved, label, room)
  spec is_early = old @pallets.row(label) is some(pallet) and scan.at < pallet.last_scan.at
  spec existed = any other: Text {
    (old self).lots_on(other).any(lot => lot.was_on(label, scan.at))
  }

  spec is_repeat = any other: Text { (old self).lots_on(other).any(lot => lot.has_move(unplaced)) }
  claim if is_early and existed and not is_repeat { succeeds and result }
  claim if succeeds and result {
    is_early and existed and @has_added_unplaced_move(old self, unplaced)
  } else {
    identical(self, old self)
  }

  move = scan.step(:moved, label, room)
  if scan.at >= @to_scan(label).last_scan.at or @has_move(move) { return false }
  labels = @carriers(:were_on(label, scan.at))
  for done, carrier in labels {
    invariant @keeps_all(old self, except: [])
    invariant every other: Text {
      if labels[..done].has(other) {
        old @pallets.row(other) is some(was)
          and @pallets.row(other) is some(pallet)
          and pallet.has_added_unplaced_move(was, move)
      } else {
        identical(@pallets.row(other), old @pallets.row(other))
      }
    }

    var pallet = @listed(carrier)
    spec was = pallet
    pallet.add_unplaced_move(move)
    proof holds_outlast_edit(pallet, was)
    spec before = self
    @pallets.put(carrier, pallet)
    proof codes_outlast_edit(self, before)
    proof holds_outlast_save(self, before, carrier)
  }

  prove labels.is_empty() or existed
  prove @has_added_unplaced_move(old self, move)
  not labels.is_empty()
}

// Whether each pallet is where it was, and its lots have the same histories.
spec fn Inventory.has_same_scans(self, before: Inventory) -> Bool {
  every label: Text {
    if before.pallets.row(label) is some(was) {
      @pallets.row(label) is some(pallet)
        and identical(pallet, Pallet { ..was, lots: pallet.lots })
        and pallet.lots.size == was.lots.size
        and every i in 0..was.lots.size { pallet.lots[i].history == was.lots[i].history }
    } else {
      @pallets.row(label) is none
    }
  }
}

// Whether each of the pallet's held lots has the hold that no scan can end.
pub spec fn Inventory.has_secured(self, label: Str, facts: Facts, now: Minute) -> Bool {
  pallet = @pallets.row(label) else return true
  every lot in pallet.lots {
    lot.has_late_scan or not facts.holds_lot(pallet.customer, pallet.product, lot, now)
  }
}

pub fn Inventory.hold_for_late_scan(edit self, label: Str, chosen: [Bool]) {
  claim @keeps_all(old self, except: []) and @keeps_places(old self)
  claim @has_same_scans(old self) and @final_before == old @final_before
  claim if succeeds {
    every i, lot in @lots_on(label) {
      lot.has_late_scan == ((old self).lots_on(label)[i].has_late_scan or chosen[i])
    }
  }

  var pallet = @to_scan(label)
  spec was = pallet
  pallet.hold_for_late_scan(chosen)
  proof holds_outlast_edit(pallet, was)
  @pallets.put(label, pallet)
}
