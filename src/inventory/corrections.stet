// Corrects the lot code of all the cases that arrived together.
part of inventory

pub spec fn Inventory.escapes(self, recalls: Recalls, origin: Str, code: Str) -> Bool {
  any label: Text {
    @pallets.row(label) is some(pallet) and escapes_from(pallet, recalls, origin, code)
  }
}

// Whether an open recall covers some of those cases, and wouldn't with this code.
pub fn Inventory.would_escape(self, recalls: Recalls, origin: Str, code: Str) -> Bool {
  claim result == @escapes(recalls, origin, code)

  @carriers(:arrived_on(origin)).any(label => {
    pallet = @listed(label)
    pallet.lots.any(lot => {
      lot.origin() == origin
        and code_key(lot.code()) != code_key(code)
        and is_recalled(recalls, pallet.customer, pallet.product, lot.code())
    })
  })
}

// Whether each lot with this origin has had the correction, and nothing else has changed.
pub spec fn Inventory.has_corrected(
  self,
  before: Inventory,
  origin: Str,
  correction: Correction,
) -> Bool {
  every label: Text {
    if before.pallets.row(label) is some(was) {
      @pallets.row(label) is some(pallet) and pallet.has_corrected(was, origin, correction)
    } else {
      @pallets.row(label) is none
    }
  }
}

// Gives a new code to all the cases that were received on this label, wherever they are now.
pub fn Inventory.correct_code(edit self, origin: Str, correction: Correction) {
  claim @has_corrected(old self, origin, correction)
  claim @keeps_all(old self, except: [:holds, :reports])

  // Both are kept unless the new code takes cases out from under a recall.
  claim every facts: Facts, now: Minute {
    (old self).escapes(facts.recalls, origin, correction.code) or @keeps_holds(old self, facts, now)
  }

  claim every recalls: Recalls {
    (old self).escapes(recalls, origin, correction.code) or @keeps_reports(old self, recalls)
  }

  labels = @carriers(:arrived_on(origin))
  for done, label in labels {
    // The codes only agree again once every pallet has been corrected.
    invariant @keeps_all(old self, except: [:codes, :holds, :reports])
    invariant every facts: Facts, now: Minute {
      (old self).escapes(facts.recalls, origin, correction.code)
        or @keeps_holds(old self, facts, now)
    }

    invariant every recalls: Recalls {
      (old self).escapes(recalls, origin, correction.code) or @keeps_reports(old self, recalls)
    }

    invariant every other: Text {
      if labels[..done].has(other) {
        old @pallets.row(other) is some(was)
          and @pallets.row(other) is some(pallet)
          and pallet.has_corrected(was, origin, correction)
      } else {
        identical(@pallets.row(other), old @pallets.row(other))
      }
    }

    var pallet = @listed(label)
    spec was = pallet
    pallet.correct_code(origin, correction)
    proof holds_outlast_correction(pallet, was, origin, correction)
    proof reports_outlast_correction(pallet, was, origin, correction)
    @pallets.put(label, pallet)
  }
}
