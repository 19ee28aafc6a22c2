// Pallets, the lots on them, and what each scan does to those.
import json { Json }
import ./assessing { Hold }
import ./coverage { reported_on }
import ./exposure { Exposure }
import ./names { code_key }
import ./product { MinuteCount }
import ./recall { Recall }
import ./units { Celsius, Degrees, Minute, minute_of }

pub type Event = received | moved | split | combined | released | shipped | discarded
pub Event is Json

// A scan, as one lot went through it. `pallet` and `room` are where the lot was afterward, and `by`
// is the name of whoever made the scan.
pub data Step {
  event: Event,
  at: Moment,
  recorded_at: Moment? = none,  // When the server got it. The first version didn't save this.
  pallet: Text,
  room: Text,
  by: Text,
  note: Text? = none,
}

// `code` is the supplier's, as the driver entered it. `Lot.code` takes in any corrections.
pub data Arrival { code: Text, celsius: Celsius, shelf_life_minutes: MinuteCount }

// What the quality manager saw as they reviewed a lot and released it, which is its total warmth.
// Late readings can change the total, so this can't be worked out afterward.
pub data Review { minute: Minute, warmth: Degrees }

// A history is a lot's own copy, so it doesn't depend on what becomes of the pallets that it names.
pub data History { arrival: Arrival, steps: List<Step>, reviews: List<Review> = [] }
  where not steps.is_empty()

// The total that the lot showed at its last release in this minute. A release from before there
// were limits on warmth has no review, and accepts nothing.
pub fn History.shown_warmth(self, minute: Minute) -> Degrees {
  @reviews.last_where(review => review.minute == minute)?.warmth else 0
}

pub fn History.is_in_order(self) -> Bool {
  every i in 1..@steps.size { @steps[i - 1].at <= @steps[i].at }
}

// The minute that a history runs to, which is `now` unless the lot has left.
pub fn History.end(self, now: Minute) -> Minute {
  last = @steps[@steps.size - 1]
  if last.event is :shipped | :discarded { min(minute_of(last.at), now) } else { now }
}

// A new lot code. It replaces that of the correction before it, or else the arrival's.
pub data Correction { code: Text, at: Moment, by: Text, note: Text }

pub type Cases = Int where 1 <= it <= 1_000_000

// Cases that have always been together. Lots are never merged, so no history is averaged away.
pub data Lot {
  id: Text,
  cases: Cases,
  history: History,
  checkpoint: Exposure? = none,  // A cache of its exposure (see checkpoints.stet).
  has_late_scan: Bool = false,  // The one hold that's saved, since only a release may end it.
  unplaced_moves: List<Step> = [],  // They came after a later scan, and are in the order they came.
  corrections: List<Correction> = [],  // Oldest first.
}

pub fn Lot.code(self) -> Str {
  if @corrections.is_empty() {
    @history.arrival.code
  } else {
    @corrections[@corrections.size - 1].code
  }
}

// The label that these cases were received on. A label is never used again, so lots have the same
// one just if they arrived together.
pub fn Lot.origin(self) -> Str { @history.steps[0].pallet }

// Its checkpoint, unless that's later than `minute`.
pub fn Lot.checkpoint_by(self, minute: Minute) -> Exposure? {
  if @checkpoint is some(saved) and saved.until <= minute { saved } else { none }
}

pub spec fn Lot.has_codes_of(self, other: Lot) -> Bool {
  @code() == other.code()
    and @history.arrival.code == other.history.arrival.code
    and @corrections == other.corrections
}

// Whether these cases were on that pallet at that time, after any scans with the very same time.
pub fn Lot.was_on(self, label: Str, at: Moment) -> Bool {
  spec steps = @history.steps
  claim if @history.is_in_order() {
    result == any i in 0..steps.size {
      steps[i].pallet == label
        and steps[i].at <= at
        and (i + 1 == steps.size or at < steps[i + 1].at)
    }
  }

  @history.steps.last_where(step => step.at <= at) is some(step) and step.pallet == label
}

// Whether the lot has a move, counted or kept, with the same pallet, room and time.
pub fn Lot.has_move(self, move: Step) -> Bool {
  @history.steps.any(step => step.is_same_move(move))
    or @unplaced_moves.any(step => step.is_same_move(move))
}

fn Step.is_same_move(self, move: Step) -> Bool {
  @event == :moved and @at == move.at and @pallet == move.pallet and @room == move.room
}

pub const max_lots = 100
pub type Lots = List<Lot> where it.size <= max_lots

// A pallet that's been combined into another is `emptied`.
pub type Status = stored | emptied | shipped | discarded
pub Status is Json

pub data Pallet {
  customer: Text,
  product: Text,
  status: Status,
  last_scan: Step,
  lots: Lots,
  combined_into: Text? = none,
}

pub data Scan { at: Moment, recorded_at: Moment, by: Text, note: Text? = none }

pub fn Scan.is_late(self) -> Bool { minute_of(@at) < minute_of(@recorded_at) }

pub fn Scan.step(self, event: Event, pallet: Str, room: Str) -> Step {
  Step { event, at: @at, recorded_at: @recorded_at, pallet, room, by: @by, note: @note }
}

pub type Refusal =
  | gone
  | out_of_order
  | same_pallet
  | different_goods
  | different_rooms
  | too_many_lots
  | lot_needed
  | no_such_lot
  | too_few_cases
  | nothing_left
  | held
  | not_held
  | lots_changed
  | unchanged
  | recalled

pub fn Pallet.new(
  customer: Str,
  product: Str,
  lot_id: Str,
  cases: Cases,
  arrival: Arrival,
  step: Step,
) -> Pallet {
  lot = Lot { id: lot_id, cases, history: History { arrival, steps: [step] } }
  Pallet { customer, product, status: :stored, last_scan: step, lots: [lot] }
}

pub fn Pallet.label(self) -> Str { @last_scan.pallet }
pub fn Pallet.room(self) -> Str { @last_scan.room }
pub fn Pallet.cases(self) -> Int { @lots.sum(lot => lot.cases) }

pub fn Pallet.past_labels(self) -> Set<Text> {
  claim every lot in @lots {
    every step in lot.history.steps { result.has(step.pallet) }
  }

  var labels = Set<Text>()
  for lot in @lots {
    for step in lot.history.steps { labels.add(step.pallet) }
  }

  labels
}

pub fn Pallet.code_keys(self) -> Set<Text> {
  claim every lot in @lots { result.has(code_key(lot.code())) }

  var keys = Set<Text>()
  for lot in @lots { keys.add(code_key(lot.code())) }
  keys
}

// Whether `later` is `earlier` with nothing lost or changed, and one more step.
pub spec fn continues(later: History, earlier: History, step: Step) -> Bool {
  later.arrival == earlier.arrival
    and later.steps == earlier.steps + [step]
    and (later.reviews == earlier.reviews or adds_review(later, earlier, step))
}

spec fn adds_review(later: History, earlier: History, step: Step) -> Bool {
  step.event == :released
    and later.reviews.last() is some(review)
    and review.minute == minute_of(step.at)
    and later.reviews == earlier.reviews + [review]
}

// Whether `later` has the unplaced moves and corrections of `earlier`, and its hold unless the step
// is a release.
pub spec fn carries_over(later: Lot, earlier: Lot, step: Step) -> Bool {
  later.unplaced_moves == earlier.unplaced_moves
    and later.corrections == earlier.corrections
    and later.has_late_scan == (earlier.has_late_scan and step.event != :released)
}

// Whether `later` are the same lots with the same cases, each one step further on.
pub spec fn all_continue(later: [Lot], earlier: [Lot], step: Step) -> Bool {
  later.size == earlier.size and every i in 0..later.size {
    later[i].id == earlier[i].id
      and later[i].cases == earlier[i].cases
      and later[i].checkpoint == earlier[i].checkpoint
      and continues(later[i].history, earlier[i].history, step)
      and carries_over(later[i], earlier[i], step)
  }
}

// Whether the pallet's last scan is this one, in this room.
pub spec fn Pallet.records(self, event: Event, room: Str, scan: Scan) -> Bool {
  step = @last_scan
  step.event == event
    and step.room == room
    and step.at == scan.at
    and step.recorded_at == scan.recorded_at
    and step.note == scan.note
}

pub spec fn has_same_goods(later: Pallet, earlier: Pallet) -> Bool {
  later.customer == earlier.customer
    and later.product == earlier.product
    and later.cases() == earlier.cases()
}

// Whose some cases are, and what they've been through.
pub data Past {
  customer: Text,
  product: Text,
  arrival: Arrival,
  steps: List<Step>,
  unplaced_moves: List<Step>,
  corrections: List<Correction>,
}

// The lot's cases if its history begins with `past`, and otherwise none.
pub spec fn Lot.cases_with(self, past: Past) -> Int {
  if @history.arrival == past.arrival
      and past.steps.is_prefix_of(@history.steps)
      and past.unplaced_moves.is_prefix_of(@unplaced_moves)
      and past.corrections.is_prefix_of(@corrections) {
    @cases
  } else {
    0
  }
}

pub spec fn Pallet.cases_with(self, past: Past) -> Int {
  if @customer != past.customer or @product != past.product { return 0 }
  @lots.sum(lot => lot.cases_with(past))
}

fn Pallet.can_be_scanned(self, scan: Scan) -> Bool {
  @status == :stored and scan.at >= @last_scan.at
}

fn Pallet.check_scan(self, scan: Scan) {
  if @status != :stored { fail Refusal.gone }
  if scan.at < @last_scan.at { fail Refusal.out_of_order }
}

fn Pallet.step_in_place(self, event: Event, scan: Scan) -> Step {
  scan.step(event, @label(), @room())
}

fn Pallet.add_step(edit self, step: Step) {
  claim all_continue(@lots, old @lots, step)
  claim @cases() == (old self).cases()
  claim identical(self, Pallet { ..old self, lots: @lots, last_scan: step })
  claim every past: Past { @cases_with(past) >= (old self).cases_with(past) }
  claim every recall: Recall, origin: Text {
    reported_on(self, recall, origin) == reported_on(old self, recall, origin)
  }

  for edit lot in @lots {
    lot.history.steps.push(step)
    if step.event == :released { lot.has_late_scan = false }
  }

  @last_scan = step
}

pub fn Pallet.move(edit self, room: Str, scan: Scan) {
  claim succeeds == (old self).can_be_scanned(scan)
  claim if succeeds {
    all_continue(@lots, old @lots, @last_scan) and @room() == room
  }

  @check_scan(scan)
  @add_step(Step { ..@step_in_place(:moved, scan), room })
}

// Returns the position of a lot, which needn't be named if it's the only one.
pub fn Pallet.find_lot(self, id: Str?) -> Int {
  claim if succeeds { 0 <= result < @lots.size }
  claim if succeeds {
    if id is some(named) { @lots[result].id == named } else { @lots.size == 1 }
  }

  if id is some(named) {
    return @lots.find_where(lot => lot.id == named) else fail Refusal.no_such_lot
  }

  if @lots.size != 1 { fail Refusal.lot_needed }
  0
}

// Takes cases of the lot at `index`, and returns a new pallet of them in the same room. They become
// the lot `new_id`, unless they're the whole of their lot.
pub fn Pallet.split(
  edit self,
  index: Int,
  cases: Cases,
  label: Str,
  new_id: Str,
  scan: Scan,
) -> Pallet {
  require 0 <= index < @lots.size

  spec source = old @lots[index]
  claim succeeds
    == ((old self).can_be_scanned(scan)
      and (cases < source.cases or (cases == source.cases and old @lots.size > 1)))

  // The cases that leave have their lot's history, and so do all that stay.
  claim if succeeds {
    result.lots.size == 1
      and result.lots[0].cases == cases
      and result.lots[0].checkpoint == source.checkpoint
      and continues(result.lots[0].history, source.history, result.last_scan)
      and carries_over(result.lots[0], source, result.last_scan)
  }

  claim if succeeds {
    all_continue(@lots, without(old @lots, index, cases), @last_scan)
  }

  claim if succeeds { @cases() + result.cases() == (old self).cases() }
  claim every past: Past {
    if succeeds {
      @cases_with(past) + result.cases_with(past) >= (old self).cases_with(past)
    }
  }

  claim every recall: Recall, origin: Text {
    if succeeds {
      reported_on(self, recall, origin) + reported_on(result, recall, origin)
        == reported_on(old self, recall, origin)
    }
  }

  claim if succeeds { result.customer == @customer and result.product == @product }
  claim @customer == old @customer and @product == old @product

  @check_scan(scan)
  var taken = @lots[index]
  if cases > taken.cases { fail Refusal.too_few_cases }
  if cases == taken.cases {
    if @lots.size == 1 { fail Refusal.nothing_left }
    _ = @lots.remove(index)
  } else {
    @lots[index].cases -= cases
    taken.id = new_id
    taken.cases = cases
  }

  step = @step_in_place(:split, scan)
  @add_step(step)
  var new = Pallet { ..self, lots: [taken] }
  new.add_step(Step { ..step, pallet: label })
  new
}

// The lots that are left once `cases` have been taken from the one at `index`.
pub spec fn without(lots: [Lot], index: Int, cases: Int) -> [Lot] {
  lot = lots.get(index) else return lots
  rest = Cases.of(lot.cases - cases) else return lots[..index] + lots[index + 1..]
  lots[..index] + [Lot { ..lot, cases: rest }] + lots[index + 1..]
}

// Puts all of another pallet's lots on this one. Both have to be in one room, or else one of them
// was moved without a scan, and nothing says which.
pub fn Pallet.combine(edit self, edit other: Pallet, scan: Scan) {
  claim succeeds
    == ((old self).can_be_scanned(scan)
      and (old other).can_be_scanned(scan)
      and (old self).label() != (old other).label()
      and (old self).room() == (old other).room()
      and old @customer == old other.customer
      and old @product == old other.product
      and old @lots.size + old other.lots.size <= max_lots)

  claim if succeeds { all_continue(@lots, old @lots + old other.lots, @last_scan) }
  claim if succeeds { other.lots.is_empty() }
  claim every past: Past {
    if succeeds {
      @cases_with(past) >= (old self).cases_with(past) + (old other).cases_with(past)
    }
  }

  claim every recall: Recall, origin: Text {
    if succeeds {
      reported_on(self, recall, origin) + reported_on(other, recall, origin)
        == reported_on(old self, recall, origin) + reported_on(old other, recall, origin)
    }
  }

  claim if succeeds {
    @cases() == (old self).cases() + (old other).cases() and other.cases() == 0
  }

  claim @customer == old @customer and @product == old @product

  @check_scan(scan)
  other.check_scan(scan)
  if @label() == other.label() { fail Refusal.same_pallet }
  if @customer != other.customer or @product != other.product { fail Refusal.different_goods }
  if @room() != other.room() { fail Refusal.different_rooms }
  if @lots.size + other.lots.size > max_lots { fail Refusal.too_many_lots }

  @lots.append(replace(edit other.lots, []))
  @add_step(@step_in_place(:combined, scan))
  other.status = :emptied
  other.combined_into = @label()
  other.last_scan = other.step_in_place(:combined, scan)
}

// A pallet that leaves keeps its lots, for its history and for the count of cases.
pub fn Pallet.ship(edit self, holds: [Hold], scan: Scan) {
  claim succeeds == ((old self).can_be_scanned(scan) and holds.is_empty())
  claim has_same_goods(self, old self)
  claim if succeeds { all_continue(@lots, old @lots, @last_scan) }

  @check_scan(scan)
  if not holds.is_empty() { fail Refusal.held }
  @add_step(@step_in_place(:shipped, scan))
  @status = :shipped
}

pub fn Pallet.discard(edit self, scan: Scan) {
  claim succeeds == (old self).can_be_scanned(scan)
  claim has_same_goods(self, old self)
  claim if succeeds { all_continue(@lots, old @lots, @last_scan) }

  @check_scan(scan)
  @add_step(@step_in_place(:discarded, scan))
  @status = :discarded
}

// Accepts the unmonitored minutes and late scans so far, and the total that `warmth` gives for each
// lot. `reviewed` names the lots that the manager looked at, so that one which a driver has added
// since then isn't released unseen.
pub fn Pallet.release(edit self, holds: [Hold], warmth: [Degrees], reviewed: [Text], scan: Scan) {
  require warmth.size == @lots.size

  claim succeeds
    == ((old self).can_be_scanned(scan)
      and (holds.has(:unmonitored) or holds.has(:late_scan) or holds.has(:too_warm))
      and every lot in old @lots { reviewed.has(lot.id) })
  claim has_same_goods(self, old self)
  claim if succeeds { all_continue(@lots, old @lots, @last_scan) }
  claim if succeeds {
    @label() == (old self).label() and every lot in @lots { lot.history.steps.last() == @last_scan }
  }

  claim if succeeds {
    every i, lot in @lots { lot.history.shown_warmth(minute_of(scan.at)) == warmth[i] }
  }

  @check_scan(scan)
  if not holds.any(hold => hold is :unmonitored | :late_scan | :too_warm) { fail Refusal.not_held }
  if not @lots.all(lot => reviewed.has(lot.id)) { fail Refusal.lots_changed }
  @add_step(@step_in_place(:released, scan))
  for index, edit lot in @lots {
    lot.history.reviews.push(Review { minute: minute_of(scan.at), warmth: warmth[index] })
  }
}

// Holds the lots that `chosen` marks, and leaves the rest as they are.
pub fn Pallet.hold_for_late_scan(edit self, chosen: [Bool]) {
  require chosen.size == @lots.size

  claim @cases() == (old self).cases()
  claim identical(self, Pallet { ..old self, lots: @lots })
  claim @lots.size == old @lots.size and every i, lot in old @lots {
    identical(@lots[i], Lot { ..lot, has_late_scan: lot.has_late_scan or chosen[i] })
  }

  claim every past: Past { @cases_with(past) >= (old self).cases_with(past) }

  for index, edit lot in @lots {
    if chosen[index] { lot.has_late_scan = true }
  }
}

// Whether each lot that the move concerns lists it and is held, and nothing else has changed.
pub spec fn Pallet.has_added_unplaced_move(self, before: Pallet, move: Step) -> Bool {
  identical(self, Pallet { ..before, lots: @lots })
    and @lots.size == before.lots.size
    and every i, was in before.lots {
      lot = @lots[i]
      if was.was_on(move.pallet, move.at) {
        lot.unplaced_moves == was.unplaced_moves + [move]
          and identical(lot, Lot { ..was, unplaced_moves: lot.unplaced_moves, has_late_scan: true })
      } else {
        identical(lot, was)
      }
    }
}

// Adds an unplaced move to the lots that it concerns, and holds them.
pub fn Pallet.add_unplaced_move(edit self, move: Step) {
  claim @cases() == (old self).cases()
  claim @has_added_unplaced_move(old self, move)
  claim every past: Past { @cases_with(past) >= (old self).cases_with(past) }
  claim every recall: Recall, origin: Text {
    reported_on(self, recall, origin) == reported_on(old self, recall, origin)
  }

  for edit lot in @lots {
    if lot.was_on(move.pallet, move.at) {
      lot.unplaced_moves.push(move)
      lot.has_late_scan = true
    }
  }
}

// Returns the origin of the lot that's to be given this code. Its pallet may have left.
pub fn Pallet.origin_to_correct(self, lot_id: Str?, code: Str) -> Text {
  claim if succeeds {
    any lot in @lots {
      (if lot_id is some(id) { lot.id == id } else { @lots.size == 1 })
        and result == lot.origin()
        and lot.code() != code
    }
  }

  if @status == :emptied { fail Refusal.gone }
  lot = @lots[@find_lot(lot_id)]
  if lot.code() == code { fail Refusal.unchanged }
  lot.origin()
}

// Whether each lot with this origin shows the new code and lists the correction, and nothing else
// has changed. So each has the same id, cases and history, which is all that its totals come from.
pub spec fn Pallet.has_corrected(
  self,
  before: Pallet,
  origin: Str,
  correction: Correction,
) -> Bool {
  identical(self, Pallet { ..before, lots: @lots })
    and @lots.size == before.lots.size
    and every i, was in before.lots {
      lot = @lots[i]
      if was.origin() == origin {
        lot.code() == correction.code
          and lot.corrections == was.corrections + [correction]
          and identical(lot, Lot { ..was, corrections: lot.corrections })
      } else {
        identical(lot, was)
      }
    }
}

// Adds a correction to the lots that have this origin.
pub fn Pallet.correct_code(edit self, origin: Str, correction: Correction) {
  claim @cases() == (old self).cases()
  claim @has_corrected(old self, origin, correction)
  claim every past: Past { @cases_with(past) >= (old self).cases_with(past) }

  for edit lot in @lots {
    if lot.origin() == origin { lot.corrections.push(correction) }
  }
}

pub spec fn Pallet.has_checkpoint_after(self, minute: Minute) -> Bool {
  @lots.any(lot => lot.checkpoint is some(saved) and saved.until > minute)
}

pub fn Pallet.checkpoints_by(self, minute: Minute) -> List<Exposure?> {
  @lots.map(lot => lot.checkpoint_by(minute))
}

pub fn Pallet.set_checkpoints(edit self, checkpoints: [Exposure?]) {
  require checkpoints.size == @lots.size

  claim @cases() == (old self).cases()
  claim identical(self, Pallet { ..old self, lots: @lots })
  claim @lots.size == old @lots.size and every i, lot in old @lots {
    identical(@lots[i], Lot { ..lot, checkpoint: checkpoints[i] })
  }

  claim every past: Past { @cases_with(past) >= (old self).cases_with(past) }

  for index, edit lot in @lots { lot.checkpoint = checkpoints[index] }
}
