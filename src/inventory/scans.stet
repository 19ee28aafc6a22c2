// Saves each kind of scan. pallet.stet has what a scan does to one pallet.
part of inventory

// A scan rewrites a whole pallet, so this keeps one to a size that's quick to save.
const max_steps = 50_000

fn Inventory.to_scan(self, label: Str) -> Pallet { error.found(@pallets.get(label)) }

// A label is never used again, so it always leads to one history.
fn Inventory.check_unused(self, label: Str) {
  if @pallets.has(label) {
    fail error.conflict("That label has been used.", code: "taken")
  }
}

fn check_size(pallet: Pallet) {
  if pallet.lots.sum(lot => lot.history.steps.size) > max_steps {
    fail error.conflict("That's too many scans for one pallet.", code: "too_many_scans")
  }
}

// Whether just this pallet has changed, by a step that records `scan` on each of its lots.
spec fn Inventory.has_saved(
  self,
  before: Inventory,
  label: Str,
  event: Event,
  moved_to: Str?,
  scan: Scan,
) -> Bool {
  was = before.pallets.row(label) else return false
  saved = @pallets.row(label) else return false
  @pallets.differs_only_at(before.pallets, label)
    and saved.records(event, moved_to else was.room(), scan)
    and all_continue(saved.lots, was.lots, saved.last_scan)
}

pub fn Inventory.receive(edit self, take pallet: Pallet) {
  claim @keeps_all(old self, except: [:codes, :soundness])

  // Those two depend on the pallet being a new arrival, with no past.
  claim if (old pallet).lots is [lot] and lot.origin() == (old pallet).label() {
    @keeps_codes(old self)
  }

  claim if status_fits(old pallet) and every lot in (old pallet).lots {
    lot.history.steps == [(old pallet).last_scan] and lot.checkpoint is none
  } {
    @stays_sound(old self)
  }

  claim succeeds == (old @pallets.row(pallet.label()) is none)
  claim if succeeds {
    identical(@pallets.row((old pallet).label()), some(old pallet))
  }

  label = Text(pallet.label())
  @check_unused(label)
  goods = (pallet.customer, pallet.product)
  @received.put(goods, (@received.get(goods) else 0) + pallet.cases())
  @pallets.insert(label, pallet)
}

pub fn Inventory.move(edit self, label: Str, room: Str, scan: Scan) {
  claim if succeeds { @has_saved(old self, label, :moved, room, scan) }
  claim @keeps_places(old self)
  claim @scan_keeps_all(old self, scan, except: [:holds])

  // A late move can end a hold, unless that's been secured first.
  claim every facts: Facts, now: Minute {
    if (old self).is_sound(facts)
        and (minute_of(scan.at) >= now or (old self).has_secured(label, facts, now)) {
      @keeps_holds(old self, facts, now)
    }
  }

  var pallet = @to_scan(label)
  pallet.move(room, scan)
  check_size(pallet)
  proof holds_outlast_scan(pallet.lots, @lots_on(label), pallet.last_scan)
  proof pallet_outlasts_scan(pallet, @lots_on(label), @final_before)
  @pallets.put(label, pallet)
}

pub fn Inventory.ship(edit self, label: Str, holds: [Hold], scan: Scan) {
  claim if succeeds {
    @has_saved(old self, label, :shipped, none, scan) and holds.is_empty()
  }

  claim @scan_keeps_all(old self, scan, except: [:holds])

  // A held pallet would ship if the caller passed the wrong `holds`.
  claim every facts: Facts, now: Minute {
    if not (old self).is_held(label, facts, now) { @keeps_holds(old self, facts, now) }
  }

  var pallet = @to_scan(label)

  // This step keeps the proof on holds quick.
  prove every facts: Facts, past: Past, now: Minute {
    @is_held(label, facts, now) or held_on(facts, pallet, past, now) == 0
  }

  pallet.ship(holds, scan)
  proof pallet_outlasts_scan(pallet, @lots_on(label), @final_before)
  @pallets.put(label, pallet)
}

pub fn Inventory.discard(edit self, label: Str, scan: Scan) {
  claim if succeeds { @has_saved(old self, label, :discarded, none, scan) }

  // Discarded cases are no longer held.
  claim @scan_keeps_all(old self, scan, except: [:holds])

  var pallet = @to_scan(label)
  pallet.discard(scan)
  proof pallet_outlasts_scan(pallet, @lots_on(label), @final_before)
  @pallets.put(label, pallet)
}

pub fn Inventory.release(
  edit self,
  label: Str,
  holds: [Hold],
  warmth: [Degrees],
  reviewed: [Text],
  scan: Scan,
) {
  claim if succeeds { @has_saved(old self, label, :released, none, scan) }

  // Ending holds is what a release is for.
  claim @scan_keeps_all(old self, scan, except: [:holds])

  var pallet = @to_scan(label)
  pallet.release(holds, warmth, reviewed, scan)
  proof pallet_outlasts_scan(pallet, @lots_on(label), @final_before)
  @pallets.put(label, pallet)
}

pub data Split { lot: Text?, cases: Cases, new_label: Text, new_lot: Text }

pub fn Inventory.split(edit self, label: Str, split: Split, scan: Scan) {
  claim @scan_keeps_all(old self, scan, except: [])

  // The new pallet has the cases that were asked for, with the history of the lot that was named.
  claim if succeeds {
    old @pallets.row(label) is some(was)
      and @pallets.row(split.new_label) is some(saved)
      and saved.records(:split, was.room(), scan)
      and saved.lots is [taken]
      and taken.cases == split.cases
      and any source in was.lots {
        (split.lot is not some(id) or source.id == id)
          and continues(taken.history, source.history, saved.last_scan)
      }
  }

  var pallet = @to_scan(label)
  @check_unused(split.new_label)
  spec was = pallet
  index = pallet.find_lot(split.lot)
  new = pallet.split(index, split.cases, split.new_label, split.new_lot, scan)
  check_size(pallet)
  proof holds_outlast_split(pallet, new, was, index)
  proof pallet_outlasts_scan(pallet, @lots_on(label), @final_before)
  proof pallet_outlasts_scan(new, @lots_on(label), @final_before)
  @pallets.put(label, pallet)
  spec halfway = self
  @pallets.insert(split.new_label, new)
  proof holds_outlast_transfer(self, halfway, old self, label, split.new_label)
  proof codes_outlast_edit(self, old self)
}

pub fn Inventory.combine(edit self, label: Str, other_label: Str, scan: Scan) {
  claim @scan_keeps_all(old self, scan, except: [])
  claim if succeeds {
    old @pallets.row(label) is some(was)
      and old @pallets.row(other_label) is some(other)
      and @pallets.row(label) is some(saved)
      and saved.records(:combined, was.room(), scan)
      and all_continue(saved.lots, was.lots + other.lots, saved.last_scan)
  }

  var pallet = @to_scan(label), other = @to_scan(other_label)
  spec was = pallet
  spec other_was = other
  pallet.combine(edit other, scan)
  check_size(pallet)
  proof holds_outlast_scan(pallet.lots, @lots_on(label) + @lots_on(other_label), pallet.last_scan)
  prove every facts: Facts, past: Past, now: Minute {
    if @is_sound(facts) {
      held_on(facts, pallet, past, now)
        >= held_on(facts, was, past, now) + held_on(facts, other_was, past, now)
    }
  }

  proof pallet_outlasts_scan(pallet, @lots_on(label) + @lots_on(other_label), @final_before)
  @pallets.put(label, pallet)
  spec halfway = self
  @pallets.put(other_label, other)
  proof holds_outlast_transfer(self, halfway, old self, label, other_label)
  proof codes_outlast_edit(self, old self)
}
