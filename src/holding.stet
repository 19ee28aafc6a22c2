// Why a scan ends no hold, unless it's a release, and when a correction ends none. Only claims use
// this. `State.rules` has it proved for every route and job.
import ./coverage { escapes_from }
import ./journey { Facts }
import ./pallet { all_continue, continues, Correction, History, Lot, Pallet, Past, Step, without }
import ./soundness { accepted_agrees, last_step, status_fits }
import ./units { Minute, minute_of }

// The lot's cases, if it has this past and a hold of its own.
spec fn held_in(facts: Facts, lot: Lot, past: Past, now: Minute) -> Int {
  if facts.holds_lot(past.customer, past.product, lot, now) { lot.cases_with(past) } else { 0 }
}

pub spec fn held_among(facts: Facts, lots: [Lot], past: Past, now: Minute) -> Int {
  lots.sum(lot => held_in(facts, lot, past, now))
}

// The pallet's cases that have this past, and are being held in the warehouse.
pub spec fn held_on(facts: Facts, pallet: Pallet, past: Past, now: Minute) -> Int {
  if pallet.status != :stored
      or pallet.customer != past.customer
      or pallet.product != past.product {
    return 0
  }

  held_among(facts, pallet.lots, past, now)
}

// Whether the lot spends each minute before `now` in the same room, with this step or without it.
spec fn leaves_the_past(history: History, step: Step, now: Minute) -> Bool {
  last = history.steps[history.steps.size - 1]
  last.at <= step.at
    and last.event is not :shipped | :discarded
    and step.event is :moved | :split | :combined
    and (step.room == last.room or minute_of(step.at) >= now)
}

proof fn limits_stay_passed(
  facts: Facts,
  product_id: Text,
  later: History,
  earlier: History,
  step: Step,
  now: Minute,
) {
  require continues(later, earlier, step), leaves_the_past(earlier, step, now)

  claim facts.is_past_limits(product_id, later, now)
    == facts.is_past_limits(product_id, earlier, now)

  if facts.products.row(product_id) is some(product) {
    a = facts.journey(earlier, product)
    b = facts.journey(later, product)
    end = a.end(now)
    prove every minute in a.arrival()..end { a.air(minute) == b.air(minute) }
    prove every minute in a.arrival()..end { a.life_used_in(minute) == b.life_used_in(minute) }
    prove every minute in a.arrival()..end + 1 {
      a.is_released_in(minute) == b.is_released_in(minute)
        and a.shown_in(minute) == b.shown_in(minute)
    }

    accepted_agrees(a, b, end)
    prove a.needs_review(now) == b.needs_review(now)
  }
}

// Whether the step can't end any of these lots' holds.
pub spec fn is_harmless(facts: Facts, past: Past, lots: [Lot], step: Step, now: Minute) -> Bool {
  step.event != :released and every lot in lots {
    lot.has_late_scan
      or not facts.holds_lot(past.customer, past.product, lot, now)
      or leaves_the_past(lot.history, step, now)
  }
}

proof fn lots_stay_held(
  facts: Facts,
  later: [Lot],
  earlier: [Lot],
  step: Step,
  past: Past,
  now: Minute,
) {
  require all_continue(later, earlier, step), is_harmless(facts, past, earlier, step, now)

  claim held_among(facts, later, past, now) >= held_among(facts, earlier, past, now)

  prove every i in 0..later.size {
    held_in(facts, later[i], past, now) >= held_in(facts, earlier[i], past, now)
  } by {
    if leaves_the_past(earlier[i].history, step, now) {
      limits_stay_passed(facts, past.product, later[i].history, earlier[i].history, step, now)
    }
  }
}

pub proof fn holds_outlast_scan(later: [Lot], earlier: [Lot], step: Step) {
  require all_continue(later, earlier, step)

  claim every facts: Facts, past: Past, now: Minute {
    if is_harmless(facts, past, earlier, step, now) {
      held_among(facts, later, past, now) >= held_among(facts, earlier, past, now)
    }
  } by {
    lots_stay_held(facts, later, earlier, step, past, now)
  }
}

// Whether `later` has the same cases, scans and codes, and has lost no unplaced move or saved hold.
spec fn only_gains(later: Lot, earlier: Lot) -> Bool {
  later.cases == earlier.cases
    and later.history == earlier.history
    and later.corrections == earlier.corrections
    and earlier.unplaced_moves.is_prefix_of(later.unplaced_moves)
    and (later.has_late_scan or not earlier.has_late_scan)
}

pub proof fn holds_outlast_edit(later: Pallet, earlier: Pallet) {
  require identical(later, Pallet { ..earlier, lots: later.lots }),
    later.lots.size == earlier.lots.size
  require every i in 0..later.lots.size { only_gains(later.lots[i], earlier.lots[i]) }

  claim every facts: Facts, past: Past, now: Minute {
    held_on(facts, later, past, now) >= held_on(facts, earlier, past, now)
  }
}

pub proof fn holds_outlast_correction(
  later: Pallet,
  earlier: Pallet,
  origin: Text,
  correction: Correction,
) {
  require later.has_corrected(earlier, origin, correction)

  claim every facts: Facts, past: Past, now: Minute {
    if not escapes_from(earlier, facts.recalls, origin, correction.code) {
      held_on(facts, later, past, now) >= held_on(facts, earlier, past, now)
    }
  } by {
    if earlier.status == :stored
        and earlier.customer == past.customer
        and earlier.product == past.product {
      prove every i, was in earlier.lots {
        held_in(facts, later.lots[i], past, now) >= held_in(facts, was, past, now)
      }
    }
  }
}

// Whether `part` is where `was` was, and has had a split as its last scan.
spec fn is_part_of(part: Pallet, was: Pallet) -> Bool {
  identical(part, Pallet { ..was, lots: part.lots, last_scan: part.last_scan })
    and part.last_scan.event == :split
    and part.last_scan.room == was.last_scan.room
    and part.last_scan.at >= was.last_scan.at
}

// `new` has taken cases of the lot at `index`, and `rest` is what's left of `was`.
pub proof fn holds_outlast_split(rest: Pallet, new: Pallet, was: Pallet, index: Int) {
  require 0 <= index < was.lots.size, new.lots.size == 1, new.lots[0].cases <= was.lots[index].cases
  require is_part_of(rest, was), is_part_of(new, was)

  spec taken = Lot { ..was.lots[index], id: new.lots[0].id, cases: new.lots[0].cases }
  spec left = without(was.lots, index, taken.cases)

  require all_continue(rest.lots, left, rest.last_scan),
    all_continue(new.lots, [taken], new.last_scan)

  spec is_in_place = status_fits(was) and every lot in was.lots { last_step(lot) == was.last_scan }
  claim every facts: Facts, past: Past, now: Minute {
    if is_in_place {
      held_on(facts, rest, past, now) + held_on(facts, new, past, now)
        >= held_on(facts, was, past, now)
    }
  } by {
    if is_in_place and was.status == :stored {
      prove held_among(facts, left, past, now) + held_among(facts, [taken], past, now)
        == held_among(facts, was.lots, past, now)
      lots_stay_held(facts, rest.lots, left, rest.last_scan, past, now)
      lots_stay_held(facts, new.lots, [taken], new.last_scan, past, now)
    }
  }
}
