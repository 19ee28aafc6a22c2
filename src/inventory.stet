// Every pallet there has been, and the count of cases that came in. The tables are private, so a
// route can only get a pallet for someone who may see it.
import error
import json { Json }
import server/store
import ./access { Viewer }
import ./assessing { assess, Hold }
import ./checkpoints
import ./coverage { covered_cases, covered_on, CoveredLot, listed_cases, reported_on }
import ./holding {
  escapes_from, held_on, holds_outlast_correction, holds_outlast_edit, holds_outlast_scan,
  holds_outlast_split, reports_outlast_correction,
}
import ./journey { Site }
import ./names { code_key }
import ./pallet {
  all_continue, Cases, continues, Correction, Event, History, Lot, Pallet, Past, Scan, Status, Step,
}
import ./recall { is_recalled, Recall, Recalls }
import ./soundness {
  is_sound_pallet, keeps_the_past, pallet_outlasts_change, pallet_outlasts_scan, status_fits,
}
import ./tracing { Tracer }
import ./units { Degrees, Minute, minute_of }

// A scan rewrites a whole pallet, so this keeps one to a size that's quick to save.
const max_steps = 50_000

pub data PalletIndexes {
  status_and_customer: store.Index<(Text, Text)>,
  checkpoint_due: store.Due,
  checkpoints: store.Index<Minute>,  // The minute that each of its checkpoints has reached.
  past_labels: store.Index<Text>,    // Each pallet that its lots have been on, including itself.
  lot_codes: store.Index<Text>,      // The `code_key` of each of its lots.
}

pub PalletIndexes is store.Indexes<Text, Pallet> {
  fn add_keys(edit self, _label: Text, pallet: Pallet) {
    claim every lot in pallet.lots {
      every step in lot.history.steps { @past_labels.has(step.pallet) }
    }

    claim every lot in pallet.lots { @lot_codes.has(code_key(lot.code())) }
    claim every lot in pallet.lots {
      if lot.checkpoint is some(saved) { @checkpoints.has(saved.until) }
    }

    @status_and_customer.add((pallet.status.name, pallet.customer))
    @checkpoint_due.add(checkpoints.next_due(pallet))
    for label in pallet.past_labels() { @past_labels.add(label) }
    for key in pallet.code_keys() { @lot_codes.add(key) }
    for lot in pallet.lots {
      if lot.checkpoint is some(saved) { @checkpoints.add(saved.until) }
    }
  }
}

pub type Inventory {
  pallets: store.Table<Text, Pallet, store.InMemory, PalletIndexes> = store.Table(),  // by label
  received: store.Table<(Text, Text), Int> = store.Table(),  // cases, by customer and product
  pub readonly final_before: Minute = 0,  // A checkpoint that's later than this is stale.
}

pub Inventory is store.Tables

pub fn Inventory.new() -> Inventory { Inventory {} }

// ## Reading

// A stale checkpoint may be wrong, so no pallet is handed out or assessed with one.
fn Inventory.without_stale(self, take pallet: Pallet) -> Pallet {
  pallet.drop_checkpoints_after(@final_before)
  pallet
}

// Another customer's pallet gets 404, as if it didn't exist.
pub fn Inventory.pallet(self, viewer: Viewer, label: Str) -> Pallet {
  claim succeeds == (@pallets.get(label) is some(found) and viewer.sees(found.customer))
  claim if succeeds { viewer.sees(result.customer) }
  claim if succeeds { not result.has_checkpoint_after(@final_before) }

  if @pallets.get(label) is some(found) and viewer.sees(found.customer) {
    return @without_stale(found)
  }

  fail error.not_found()
}

// The pallet with this label, if it's this customer's.
pub spec fn Inventory.own_pallet(self, customer: Str, label: Str) -> Pallet? {
  if @pallets.row(label) is some(pallet) and pallet.customer == customer {
    @without_stale(pallet)
  } else {
    none
  }
}

pub fn Inventory.page(
  self,
  viewer: Viewer,
  status: Status,
  customer: Text?,
  lot_code: Str?,
  cursor: Str,
  limit: Int,
) -> store.Page<Pallet> {
  claim if succeeds { result.items.all(pallet => viewer.sees(pallet.customer)) }
  claim if succeeds {
    result.items.all(pallet => not pallet.has_checkpoint_after(@final_before))
  }

  wanted = viewer.narrow(customer)
  var page = if lot_code is some(code) {
    rows = @pallets.all_with_key(it => it.lot_codes, code_key(code))
    rows.page<Pallet>(cursor, limit, (_, pallet) => {
      is_wanted = pallet.status == status and (wanted is not some(id) or id == pallet.customer)
      if is_wanted and viewer.sees(pallet.customer) { pallet } else { none }
    })
  } else {
    @with_status(status, wanted).page<Pallet>(cursor, limit, (_, pallet) => {
      if viewer.sees(pallet.customer) { pallet } else { none }
    })
  }

  for edit pallet in page.items { pallet.drop_checkpoints_after(@final_before) }
  page
}

// Visits the pallets that are in the warehouse, by customer and then by label.
pub fn Inventory.each_stored(self, viewer: Viewer, customer: Text?, visit: fn(Pallet)) {
  for row in @with_status(:stored, viewer.narrow(customer)) {
    if viewer.sees(row.value().customer) { visit(@without_stale(row.value())) }
  }
}

fn Inventory.with_status(
  self,
  status: Status,
  customer: Text?,
) -> store.Iter<Text, Pallet, store.InMemory, store.ByIndex<(Text, Text)>> {
  from self
  claim not result.has_started

  rows = @pallets.all_by(it => it.status_and_customer)
  if customer is some(id) { rows.under((status.name, id)) } else { rows.under(status.name) }
}

// Returns the lots that a recall covers, including those that have left. They go by label, and then
// in their pallet's order.
pub fn Inventory.covered_by(self, viewer: Viewer, recall: Recall) -> List<CoveredLot> {
  claim if viewer.is_staff() {
    every status: Status { listed_cases(result, status) == @all_covered(recall, status) }
  }

  labels = @pallets.all_with_key(it => it.lot_codes, code_key(recall.lot_code)).keys()
  prove every entry in @pallets.entries() {
    labels.has(entry.0) or every status: Status { covered_cases(entry.1, recall, status) == 0 }
  }

  var lots = List<CoveredLot>()
  for done, label in labels {
    invariant if viewer.is_staff() {
      every status: Status {
        listed_cases(lots, status) == @covered_among(labels[..done], recall, status)
      }
    }

    pallet = @listed(label)
    proof covers_one_more(self, labels, done, recall)
    if viewer.sees(pallet.customer) { lots.append(covered_on(pallet, recall)) }
  }

  lots
}

// The cases that a recall covers, on every pallet that has this status.
pub spec fn Inventory.all_covered(self, recall: Recall, status: Status) -> Int {
  @pallets.entries().sum(entry => covered_cases(entry.1, recall, status))
}

spec fn Inventory.covered_among(self, labels: [Text], recall: Recall, status: Status) -> Int {
  @pallets.entries()
    .sum(entry => if labels.has(entry.0) { covered_cases(entry.1, recall, status) } else { 0 })
}

// A label is the key of just one pallet, so taking it in adds that pallet's cases and no others.
proof fn covers_one_more(inventory: Inventory, labels: [Text], done: Int, recall: Recall) {
  require 0 <= done < labels.size, not labels[..done].has(labels[done])

  claim every status: Status {
    if inventory.pallets.row(labels[done]) is some(pallet) {
      inventory.covered_among(labels[..done + 1], recall, status)
        == inventory.covered_among(labels[..done], recall, status)
          + covered_cases(pallet, recall, status)
    }
  } by {
    entries = inventory.pallets.entries()
    if entries.find_where(entry => entry.0 == labels[done]) is some(at) {
      prove every i, entry in entries { i == at or entry.0 != labels[done] }
    }
  }
}

pub data Count is Json {
  customer: Text,
  product: Text,
  received: Int,
  stored: Int = 0,
  shipped: Int = 0,
  discarded: Int = 0,
}

// `received` comes from the ledger, and the rest are counted from the pallets.
pub fn Inventory.counts(self, viewer: Viewer, customer: Text?) -> List<Count> {
  claim if succeeds { result.all(count => viewer.sees(count.customer)) }

  wanted = viewer.narrow(customer)
  var counts = Map<(Text, Text), Count>()
  for row in @received.all() {
    (owner, product) = row.key()
    if wanted is some(id) and id != owner { continue }
    counts[row.key()] = Count { customer: owner, product, received: row.value() }
  }

  for status in Status.all {
    for row in @with_status(status, wanted) {
      pallet = row.value()
      edit count =
        counts.get((pallet.customer, pallet.product)) else panic("its cases were received")
      match status {
        :stored | :emptied => count.stored += pallet.cases()
        :shipped => count.shipped += pallet.cases()
        :discarded => count.discarded += pallet.cases()
      }
    }
  }

  counts.values().filter(count => viewer.sees(count.customer))
}

// ## Scans

fn Inventory.to_scan(self, label: Str) -> Pallet { error.found(@pallets.get(label)) }

// Whether just this pallet has changed, by a step that records `scan` on each of its lots.
spec fn Inventory.has_saved(
  self,
  before: Inventory,
  label: Str,
  event: Event,
  moved_to: Str?,
  scan: Scan,
) -> Bool {
  was = before.pallets.row(label) else return false
  saved = @pallets.row(label) else return false
  @pallets.differs_only_at(before.pallets, label)
    and saved.records(event, moved_to else was.room(), scan)
    and all_continue(saved.lots, was.lots, saved.last_scan)
}

// A label is never used again, so it always leads to one history.
fn Inventory.check_unused(self, label: Str) {
  if @pallets.has(label) {
    fail error.conflict("That label has been used.", code: "taken")
  }
}

fn check_size(pallet: Pallet) {
  if pallet.lots.sum(lot => lot.history.steps.size) > max_steps {
    fail error.conflict("That's too many scans for one pallet.", code: "too_many_scans")
  }
}

pub fn Inventory.receive(edit self, take pallet: Pallet) {
  claim @forgets_nothing(old self)
  claim if (old pallet).lots is [lot] and lot.origin() == (old pallet).label() {
    @keeps_codes(old self)
  }

  claim @keeps_every_hold(old self) and @keeps_every_report(old self)
  claim if status_fits(old pallet) and every lot in (old pallet).lots {
    lot.history.steps == [(old pallet).last_scan] and lot.checkpoint is none
  } {
    @stays_sound(old self)
  }

  claim succeeds == (old @pallets.row(pallet.label()) is none)
  claim if succeeds {
    identical(@pallets.row((old pallet).label()), some(old pallet))
  }

  label = Text(pallet.label())
  @check_unused(label)
  goods = (pallet.customer, pallet.product)
  @received.put(goods, (@received.get(goods) else 0) + pallet.cases())
  @pallets.insert(label, pallet)
}

pub fn Inventory.move(edit self, label: Str, room: Str, scan: Scan) {
  claim @forgets_nothing(old self) and @keeps_codes(old self)
  claim @keeps_every_report(old self)
  claim if minute_of(scan.at) >= @final_before { @stays_sound(old self) }
  claim if succeeds { @has_saved(old self, label, :moved, room, scan) }
  claim @keeps_places(old self)
  claim every site: Site, now: Minute {
    if (old self).is_sound(site)
        and (minute_of(scan.at) >= now or (old self).has_secured(label, site, now)) {
      @keeps_holds(old self, site, now)
    }
  }

  var pallet = @to_scan(label)
  pallet.move(room, scan)
  check_size(pallet)
  proof holds_outlast_scan(pallet.lots, @lots_on(label), pallet.last_scan)
  proof pallet_outlasts_scan(pallet, @lots_on(label), @final_before)
  @pallets.put(label, pallet)
}

// Returns the pallets that have the cases which were on this one at that time.
fn Inventory.carriers(self, label: Str, at: Moment) -> List<Text> {
  claim result.all_distinct(other => other)
  claim every other: Text {
    result.has(other) == @lots_on(other).any(lot => lot.was_on(label, at))
  }

  var labels = @pallets.all_with_key(it => it.past_labels, label).keys()
  labels.retain(
    other => @pallets.get(other) is some(pallet) and pallet.lots.any(lot => lot.was_on(label, at))
  )
  labels
}

// Whether the move's pallet has had a move like it. The lots that record it may be anywhere by now.
fn Inventory.has_move(self, move: Step) -> Bool {
  claim if result {
    any other: Text { @lots_on(other).any(lot => lot.has_move(move)) }
  }

  candidates = @pallets.all_with_key(it => it.past_labels, move.pallet).keys()
  candidates.any(other => @listed(other).lots.any(lot => lot.has_move(move)))
}

fn Inventory.listed(self, label: Str) -> Pallet {
  @pallets.get(label) else panic("it was just listed")
}

// Whether each lot that the move concerns lists it and is held, and no other has changed.
spec fn Inventory.has_kept(self, before: Inventory, move: Step) -> Bool {
  every label: Text {
    if before.pallets.row(label) is some(was) {
      @pallets.row(label) is some(pallet) and pallet.has_kept(was, move)
    } else {
      @pallets.row(label) is none
    }
  }
}

// A move that's dated before its pallet's last scan may contradict the scans after it, so it isn't
// fitted in. This keeps it with the cases that were on the pallet then, wherever they are now. It
// returns false for any other move, a repeat, or one from before the pallet existed.
pub fn Inventory.keep_for_review(edit self, label: Str, room: Str, scan: Scan) -> Bool {
  claim @forgets_nothing(old self) and @stays_sound(old self) and @keeps_every_hold(old self)
  claim @keeps_every_report(old self)
  claim @keeps_codes(old self)
  claim @keeps_places(old self)

  spec kept = scan.step(:moved, label, room)
  spec is_early = old @pallets.row(label) is some(pallet) and scan.at < pallet.last_scan.at
  spec existed = any other: Text {
    (old self).lots_on(other).any(lot => lot.was_on(label, scan.at))
  }

  spec is_repeat = any other: Text { (old self).lots_on(other).any(lot => lot.has_move(kept)) }
  claim if is_early and existed and not is_repeat { succeeds and result }
  claim if succeeds and result {
    is_early and existed and @has_kept(old self, kept)
  } else {
    identical(self, old self)
  }

  move = scan.step(:moved, label, room)
  if scan.at >= @to_scan(label).last_scan.at or @has_move(move) { return false }
  labels = @carriers(label, scan.at)
  for done, carrier in labels {
    invariant @forgets_nothing(old self) and @stays_sound(old self) and @keeps_every_hold(old self)
    invariant @keeps_codes(old self) and @keeps_every_report(old self)
    invariant every other: Text {
      if labels[..done].has(other) {
        old @pallets.row(other) is some(was)
          and @pallets.row(other) is some(pallet)
          and pallet.has_kept(was, move)
      } else {
        identical(@pallets.row(other), old @pallets.row(other))
      }
    }

    var pallet = @listed(carrier)
    spec was = pallet
    pallet.keep_for_review(move)
    proof holds_outlast_edit(pallet, was)
    @pallets.put(carrier, pallet)
  }

  not labels.is_empty()
}

pub fn Inventory.hold_for_late_scan(edit self, label: Str, chosen: [Bool]) {
  claim @forgets_nothing(old self) and @stays_sound(old self) and @keeps_every_hold(old self)
  claim @keeps_every_report(old self)
  claim @keeps_codes(old self)
  claim @keeps_places(old self)
  claim @has_same_scans(old self) and @final_before == old @final_before
  claim if succeeds {
    every i, lot in @lots_on(label) {
      lot.has_late_scan == ((old self).lots_on(label)[i].has_late_scan or chosen[i])
    }
  }

  var pallet = @to_scan(label)
  spec was = pallet
  pallet.hold_for_late_scan(chosen)
  proof holds_outlast_edit(pallet, was)
  @pallets.put(label, pallet)
}

pub fn Inventory.ship(edit self, label: Str, holds: [Hold], scan: Scan) {
  claim @forgets_nothing(old self) and @keeps_codes(old self)
  claim @keeps_every_report(old self)
  claim if minute_of(scan.at) >= @final_before { @stays_sound(old self) }
  claim if succeeds {
    @has_saved(old self, label, :shipped, none, scan) and holds.is_empty()
  }

  claim every site: Site, now: Minute {
    if not (old self).is_held(label, site, now) { @keeps_holds(old self, site, now) }
  }

  var pallet = @to_scan(label)

  // This step keeps the proof on holds quick.
  prove every site: Site, past: Past, now: Minute {
    @is_held(label, site, now) or held_on(site, pallet, past, now) == 0
  }

  pallet.ship(holds, scan)
  proof pallet_outlasts_scan(pallet, @lots_on(label), @final_before)
  @pallets.put(label, pallet)
}

pub fn Inventory.discard(edit self, label: Str, scan: Scan) {
  claim @forgets_nothing(old self) and @keeps_codes(old self)
  claim if minute_of(scan.at) >= @final_before { @stays_sound(old self) }
  claim if succeeds { @has_saved(old self, label, :discarded, none, scan) }

  var pallet = @to_scan(label)
  pallet.discard(scan)
  proof pallet_outlasts_scan(pallet, @lots_on(label), @final_before)
  @pallets.put(label, pallet)
}

pub fn Inventory.release(
  edit self,
  label: Str,
  holds: [Hold],
  warmth: [Degrees],
  reviewed: [Text],
  scan: Scan,
) {
  claim @forgets_nothing(old self) and @keeps_codes(old self)
  claim if minute_of(scan.at) >= @final_before { @stays_sound(old self) }
  claim if succeeds { @has_saved(old self, label, :released, none, scan) }

  var pallet = @to_scan(label)
  pallet.release(holds, warmth, reviewed, scan)
  proof pallet_outlasts_scan(pallet, @lots_on(label), @final_before)
  @pallets.put(label, pallet)
}

pub data Split { lot: Text?, cases: Cases, new_label: Text, new_lot: Text }

pub fn Inventory.split(edit self, label: Str, split: Split, scan: Scan) {
  claim @forgets_nothing(old self) and @keeps_codes(old self) and @keeps_every_hold(old self)
  claim @keeps_every_report(old self)
  claim if minute_of(scan.at) >= @final_before { @stays_sound(old self) }

  // The new pallet has the cases that were asked for, with the history of the lot that was named.
  claim if succeeds {
    old @pallets.row(label) is some(was)
      and @pallets.row(split.new_label) is some(saved)
      and saved.records(:split, was.room(), scan)
      and saved.lots is [taken]
      and taken.cases == split.cases
      and any source in was.lots {
        (split.lot is not some(id) or source.id == id)
          and continues(taken.history, source.history, saved.last_scan)
      }
  }

  var pallet = @to_scan(label)
  @check_unused(split.new_label)
  spec was = pallet
  index = pallet.find_lot(split.lot)
  new = pallet.split(index, split.cases, split.new_label, split.new_lot, scan)
  check_size(pallet)
  proof holds_outlast_split(pallet, new, was, index)
  proof pallet_outlasts_scan(pallet, @lots_on(label), @final_before)
  proof pallet_outlasts_scan(new, @lots_on(label), @final_before)
  @pallets.put(label, pallet)
  @pallets.insert(split.new_label, new)
}

pub fn Inventory.combine(edit self, label: Str, other_label: Str, scan: Scan) {
  claim @forgets_nothing(old self) and @keeps_codes(old self) and @keeps_every_hold(old self)
  claim @keeps_every_report(old self)
  claim if minute_of(scan.at) >= @final_before { @stays_sound(old self) }
  claim if succeeds {
    old @pallets.row(label) is some(was)
      and old @pallets.row(other_label) is some(other)
      and @pallets.row(label) is some(saved)
      and saved.records(:combined, was.room(), scan)
      and all_continue(saved.lots, was.lots + other.lots, saved.last_scan)
  }

  var pallet = @to_scan(label), other = @to_scan(other_label)
  spec was = pallet
  spec other_was = other
  pallet.combine(edit other, scan)
  check_size(pallet)
  proof holds_outlast_scan(pallet.lots, @lots_on(label) + @lots_on(other_label), pallet.last_scan)
  prove every site: Site, past: Past, now: Minute {
    if @is_sound(site) {
      held_on(site, pallet, past, now)
        >= held_on(site, was, past, now) + held_on(site, other_was, past, now)
    }
  }

  proof pallet_outlasts_scan(pallet, @lots_on(label) + @lots_on(other_label), @final_before)
  @pallets.put(label, pallet)
  @pallets.put(other_label, other)
}

// ## Corrections

// Whether cases that arrived together have the same code, and have had the same ones before it. An
// origin is always a label that's been used, so no later arrival can share it.
pub spec fn Inventory.codes_agree(self) -> Bool {
  opaque
  every a: Text, b: Text {
    every lot in @lots_on(a) {
      @pallets.row(lot.origin()) is not none
        and every other in @lots_on(b) { other.origin() != lot.origin() or other.has_codes_of(lot) }
    }
  }
}

spec fn Inventory.keeps_codes(self, before: Inventory) -> Bool {
  not before.codes_agree() or @codes_agree()
}

// Returns the pallets that have the cases which were received on this label, even if they've left.
fn Inventory.carriers_of(self, origin: Str) -> List<Text> {
  claim result.all_distinct(label => label)
  claim every label: Text {
    result.has(label) == @lots_on(label).any(lot => lot.origin() == origin)
  }

  var labels = @pallets.all_with_key(it => it.past_labels, origin).keys()
  labels.retain(
    label => @pallets.get(label) is some(pallet) and pallet.lots.any(lot => lot.origin() == origin)
  )
  labels
}

pub spec fn Inventory.escapes(self, recalls: Recalls, origin: Str, code: Str) -> Bool {
  any label: Text {
    @pallets.row(label) is some(pallet) and escapes_from(pallet, recalls, origin, code)
  }
}

// Whether an open recall covers some of those cases, and wouldn't with this code.
pub fn Inventory.would_escape(self, recalls: Recalls, origin: Str, code: Str) -> Bool {
  claim result == @escapes(recalls, origin, code)

  @carriers_of(origin).any(label => {
    pallet = @listed(label)
    pallet.lots.any(lot => {
      lot.origin() == origin
        and code_key(lot.code()) != code_key(code)
        and is_recalled(recalls, pallet.customer, pallet.product, lot.code())
    })
  })
}

// Whether each lot with this origin has had the correction, and nothing else has changed.
pub spec fn Inventory.has_corrected(
  self,
  before: Inventory,
  origin: Str,
  correction: Correction,
) -> Bool {
  every label: Text {
    if before.pallets.row(label) is some(was) {
      @pallets.row(label) is some(pallet) and pallet.has_corrected(was, origin, correction)
    } else {
      @pallets.row(label) is none
    }
  }
}

// Whether each open recall still covers every lot that it did, even one that has left.
pub spec fn Inventory.stays_covered(self, before: Inventory, recalls: Recalls) -> Bool {
  every label: Text, id: Text {
    if before.pallets.row(label) is some(was)
        and recalls.row(id) is some(recall)
        and recall.lifted is none {
      every i, lot in was.lots {
        if recall.covers(was.customer, was.product, lot.code()) {
          @lots_on(label).get(i) is some(later)
            and recall.covers(was.customer, was.product, later.code())
        }
      }
    }
  }
}

// Gives a new code to all the cases that were received on this label, wherever they are now.
pub fn Inventory.correct_code(edit self, origin: Str, correction: Correction) {
  claim @forgets_nothing(old self) and @keeps_codes(old self) and @stays_sound(old self)
  claim @has_corrected(old self, origin, correction)
  claim every site: Site, now: Minute {
    (old self).escapes(site.recalls, origin, correction.code) or @keeps_holds(old self, site, now)
  }

  claim every recalls: Recalls {
    (old self).escapes(recalls, origin, correction.code) or @keeps_reports(old self, recalls)
  }

  labels = @carriers_of(origin)
  for done, label in labels {
    invariant @forgets_nothing(old self) and @stays_sound(old self)
    invariant every site: Site, now: Minute {
      (old self).escapes(site.recalls, origin, correction.code) or @keeps_holds(old self, site, now)
    }

    invariant every recalls: Recalls {
      (old self).escapes(recalls, origin, correction.code) or @keeps_reports(old self, recalls)
    }

    invariant every other: Text {
      if labels[..done].has(other) {
        old @pallets.row(other) is some(was)
          and @pallets.row(other) is some(pallet)
          and pallet.has_corrected(was, origin, correction)
      } else {
        identical(@pallets.row(other), old @pallets.row(other))
      }
    }

    var pallet = @listed(label)
    spec was = pallet
    pallet.correct_code(origin, correction)
    proof holds_outlast_correction(pallet, was, origin, correction)
    proof reports_outlast_correction(pallet, was, origin, correction)
    @pallets.put(label, pallet)
  }
}

// ## Checkpoints

// Whether every lot's scans are in order, and every checkpoint is right unless it's stale.
pub spec fn Inventory.is_sound(self, site: Site) -> Bool {
  every label: Text {
    @pallets.row(label) is not some(pallet) or is_sound_pallet(site, pallet, @final_before)
  }
}

spec fn Inventory.stays_sound(self, before: Inventory) -> Bool {
  every site: Site {
    if before.is_sound(site) { @is_sound(site) }
  }
}

pub spec fn Inventory.lots_on(self, label: Str) -> [Lot] { @pallets.row(label)?.lots else [] }

pub proof fn outlasts_change(inventory: Inventory, later: Site, earlier: Site) {
  spec holds =
    inventory.is_sound(earlier) and keeps_the_past(later, earlier, inventory.final_before)
  claim if holds { inventory.is_sound(later) }

  if holds {
    prove every label: Text {
      inventory.pallets.row(label) is not some(pallet)
        or is_sound_pallet(later, pallet, inventory.final_before)
    } by {
      if inventory.pallets.row(label) is some(pallet) {
        pallet_outlasts_change(later, earlier, pallet, inventory.final_before)
      }
    }
  }
}

pub fn Inventory.checkpoint_times(self) -> store.Times<Text> {
  @pallets.times(it => it.checkpoint_due)
}

// Returns a pallet that has a stale checkpoint, if any has.
pub fn Inventory.find_stale(self) -> Text? {
  claim if result is none {
    every label: Text {
      @pallets.row(label) is not some(pallet) or not pallet.has_checkpoint_after(@final_before)
    }
  }

  @pallets.all_by(it => it.checkpoints).after(@final_before).limit(1).keys().first()
}

pub fn Inventory.drop_stale(edit self, label: Str) {
  claim @forgets_nothing(old self) and @keeps_codes(old self) and @keeps_every_hold(old self)
  claim @keeps_every_report(old self) and @stays_sound(old self)

  var pallet = @listed(label)
  spec was = pallet
  pallet.drop_checkpoints_after(@final_before)
  proof holds_outlast_edit(pallet, was)
  @pallets.put(label, pallet)
}

pub fn Inventory.set_checkpoints(edit self, label: Str, wanted: Minute, edit tracer: Tracer) {
  claim @forgets_nothing(old self) and @keeps_codes(old self) and @keeps_every_hold(old self)
  claim @keeps_every_report(old self)
  claim if (old self).is_sound((old tracer).site()) { @is_sound((old tracer).site()) }

  // Making more minutes final would bring a stale checkpoint back into use.
  until = if wanted > @final_before and @find_stale() is not none { @final_before } else { wanted }
  var pallet = @pallets.get(label) else panic("a pallet is never removed")
  exposures = assess(edit tracer, @without_stale(pallet), until).lots.map(lot => lot.exposure)

  // A lot that arrived after `until` has nothing final yet.
  spec was = pallet
  pallet.set_checkpoints(exposures.map(it => if it.until <= until { some(it) } else { none }))
  proof holds_outlast_edit(pallet, was)
  @pallets.put(label, pallet)
  @final_before = max(@final_before, until)
}

// Whether each pallet is where it was, and its lots have the same histories.
spec fn Inventory.has_same_scans(self, before: Inventory) -> Bool {
  every label: Text {
    if before.pallets.row(label) is some(was) {
      @pallets.row(label) is some(pallet)
        and identical(pallet, Pallet { ..was, lots: pallet.lots })
        and pallet.lots.size == was.lots.size
        and every i in 0..was.lots.size { pallet.lots[i].history == was.lots[i].history }
    } else {
      @pallets.row(label) is none
    }
  }
}

pub spec fn Inventory.has_same_rows(self, before: Inventory) -> Bool {
  identical(@pallets, before.pallets)
}

// Call this in any change that affects histories from `minute` on. If the server's clock has been
// set back, any checkpoint that has counted that minute becomes stale, and a job drops it later.
pub fn Inventory.reopen(edit self, minute: Minute) {
  claim @has_same_rows(old self) and @stays_sound(old self)
  claim @final_before == min(old @final_before, minute)

  @final_before = min(@final_before, minute)
}

// ## Rules for every change

pub fn Inventory.cases_balance(self, before: Inventory) -> Bool {
  @pallets.totals_match(
    before.pallets,
    key: pallet => (pallet.customer, pallet.product),
    amount: pallet => pallet.cases(),
    totals: @received,
    totals_before: before.received,
    total: cases => cases,
  )
}

// Whatever some cases had been through, at least as many cases still have that in their history.
pub spec fn Inventory.forgets_nothing(self, before: Inventory) -> Bool {
  every past: Past { @cases_with(past) >= before.cases_with(past) }
}

spec fn Inventory.cases_with(self, past: Past) -> Int {
  @pallets.sum(pallet => pallet.cases_with(past))
}

fn past_of(pallet: Pallet, lot: Lot) -> Past {
  History { arrival, steps, .. } = lot.history
  Past {
    customer: pallet.customer,
    product: pallet.product,
    arrival,
    steps,
    unplaced_moves: lot.unplaced_moves,
    corrections: lot.corrections,
  }
}

// Whether as many cases as had each history still have it, or are one step or one correction on
// from it, or are held with one more unplaced move. Only cases that have just been received may
// have any other.
pub fn Inventory.keeps_histories(self, before: Inventory) -> Bool {
  var unaccounted = Map<Past, Int>()
  _ = @pallets.all_old_rows(before.pallets, pallet => {
    for lot in pallet.lots {
      unaccounted.get_or_insert(past_of(pallet, lot), 0) += lot.cases
    }

    true
  })

  _ = @pallets.all_changes(before.pallets, (_, old_row, new_row) => {
    pallet = new_row else return true
    for lot in pallet.lots {
      if old_row is none and lot.history.steps is [first] and first.event == :received { continue }
      var past = past_of(pallet, lot)
      if not unaccounted.has(past) { _ = past.steps.pop() }
      if not unaccounted.has(past) {
        past = past_of(pallet, lot)
        _ = past.corrections.pop()
      }

      if not unaccounted.has(past) and lot.has_late_scan {
        past = past_of(pallet, lot)
        _ = past.unplaced_moves.pop()
      }

      unaccounted.get_or_insert(past, 0) -= lot.cases
    }

    true
  })

  unaccounted.all((_, cases) => cases == 0)
    and @pallets.all_changes(before.pallets, (_, _, new_row) => new_row is not none)
}

// Whether each lot's latest step is its pallet's last scan, so that its minutes are counted in the
// room that the pallet is in.
pub fn Inventory.lots_follow_pallets(self, before: Inventory) -> Bool {
  @pallets.all_changes(before.pallets, (label, old_row, new_row) => {
    is_in_place(label, new_row) or not is_in_place(label, old_row)
  })
}

// The same rule, in a form that holds across several edits if it does for each.
pub spec fn Inventory.keeps_places(self, before: Inventory) -> Bool {
  every label: Text {
    is_in_place(label, @pallets.row(label)) or not is_in_place(label, before.pallets.row(label))
  }
}

fn is_in_place(label: Str, row: Pallet?) -> Bool {
  pallet = row else return true
  pallet.label() == label and pallet.lots.all(lot => lot.history.steps.last() == pallet.last_scan)
}

// Whether each new scan was made in the minutes `first..=last`.
pub fn Inventory.scans_only_in(self, before: Inventory, first: Minute, last: Minute) -> Bool {
  @pallets.all_new_values(
    before.pallets,
    it => it.last_scan,
    scan => first <= minute_of(scan.at) <= last,
  )
}

pub fn Inventory.releases_nothing(self, before: Inventory) -> Bool {
  @pallets.all_new_values(before.pallets, it => it.last_scan, scan => scan.event != :released)
}

// Whether each pallet that has just shipped was stored, and passed `may_ship`.
pub fn Inventory.ships_only(self, before: Inventory, may_ship: fn(Pallet) -> Bool) -> Bool {
  @pallets.all_changes(before.pallets, (_, old_row, new_row) => {
    new_row?.status != :shipped
      or old_row?.status == :shipped
      or (old_row is some(pallet)
        and pallet.status == :stored
        and may_ship(before.without_stale(pallet)))
  })
}

pub spec fn Inventory.is_held(self, label: Str, site: Site, now: Minute) -> Bool {
  @pallets.row(label) is some(pallet) and pallet.status == :stored and site.holds_back(pallet, now)
}

// Whatever some held cases had been through, at least as many with that past are still held here.
pub spec fn Inventory.keeps_holds(self, before: Inventory, site: Site, now: Minute) -> Bool {
  every past: Past {
    @held_cases(site, past, now) >= before.held_cases(site, past, now)
  }
}

spec fn Inventory.held_cases(self, site: Site, past: Past, now: Minute) -> Int {
  @pallets.sum(pallet => held_on(site, pallet, past, now))
}

spec fn Inventory.keeps_every_hold(self, before: Inventory) -> Bool {
  every site: Site, now: Minute {
    if before.is_sound(site) { @keeps_holds(before, site, now) }
  }
}

// Whether each open recall's report has at least as many of each arrival's cases as it had.
pub spec fn Inventory.keeps_reports(self, before: Inventory, recalls: Recalls) -> Bool {
  every id: Text, origin: Text {
    if recalls.row(id) is some(recall) and recall.lifted is none {
      @reported(recall, origin) >= before.reported(recall, origin)
    }
  }
}

spec fn Inventory.keeps_every_report(self, before: Inventory) -> Bool {
  every recall: Recall, origin: Text {
    @reported(recall, origin) >= before.reported(recall, origin)
  }
}

spec fn Inventory.reported(self, recall: Recall, origin: Str) -> Int {
  @pallets.sum(pallet => reported_on(pallet, recall, origin))
}

// Whether each of the pallet's held lots has the hold that no scan can end.
pub spec fn Inventory.has_secured(self, label: Str, site: Site, now: Minute) -> Bool {
  pallet = @pallets.row(label) else return true
  every lot in pallet.lots {
    lot.has_late_scan or not site.holds_lot(pallet.customer, pallet.product, lot, now)
  }
}

// The same rule, from the readings and scans themselves.
pub spec fn Inventory.ships_nothing_held(self, before: Inventory, site: Site, now: Minute) -> Bool {
  every label: Text {
    if @pallets.row(label)?.status == :shipped and before.pallets.row(label)?.status != :shipped {
      before.pallets.row(label)?.status == :stored and not before.is_held(label, site, now)
    }
  }
}
