// A lot's totals, as README.md gives them: sums over the minutes since it arrived, each in the room
// where it was. Only claims use this, and the tracer is proved to agree with it.
import server/store
import ./air_spec { air_at }
import ./assessing { Hold }
import ./climate { Air, Readings, Room, Rooms }
import ./exposure { Exposure, FineCelsius, lagged }
import ./pallet { History, Lot, Pallet }
import ./product { Life, Product }
import ./recall { has_open_recall, Recalls }
import ./units { Celsius, Degrees, Minute, minute_of }

// The tables that totals and holds are worked out from.
pub spec data Facts {
  rooms: Rooms,
  readings: Readings,
  products: store.Table<Text, Product>,
  recalls: Recalls,
}

pub spec fn Facts.journey(self, history: History, product: Product) -> Journey {
  Journey { history, product, rooms: @rooms, readings: @readings }
}

// Whether cases with this history are over their allowance, out of shelf life or too warm.
pub spec fn Facts.is_past_limits(self, product_id: Str, history: History, now: Minute) -> Bool {
  opaque
  product = @products.row(product_id) else return true
  journey = @journey(history, product)
  journey.needs_review(now) or journey.has_expired(now) or journey.is_too_warm(now)
}

pub spec fn Facts.is_recalled(self, customer: Str, product_id: Str, lot: Lot) -> Bool {
  has_open_recall(@recalls, customer, product_id, lot.code())
}

// Whether the lot has a hold of its own.
pub spec fn Facts.holds_lot(self, customer: Str, product_id: Str, lot: Lot, now: Minute) -> Bool {
  lot.has_late_scan
    or @is_past_limits(product_id, lot.history, now)
    or @is_recalled(customer, product_id, lot)
}

pub spec fn Facts.holds_back(self, pallet: Pallet, now: Minute) -> Bool {
  opaque
  @products.row(pallet.product) is none
    or any lot in pallet.lots { @holds_lot(pallet.customer, pallet.product, lot, now) }
}

// Whether each lot's scans are in order, and its checkpoint is right unless it's stale.
pub spec fn Facts.can_assess(self, pallet: Pallet, final_before: Minute) -> Bool {
  @products.row(pallet.product) is some(product) and every lot in pallet.lots {
    @journey(lot.history, product).is_sound(lot.checkpoint_by(final_before))
  }
}

// Whether these are just the holds that a stored pallet's lots have.
pub spec fn Facts.gives_holds(self, pallet: Pallet, holds: [Hold], now: Minute) -> Bool {
  product = @products.row(pallet.product) else return false
  lots = pallet.lots
  holds.has(:unmonitored) == any lot in lots { @journey(lot.history, product).needs_review(now) }
    and holds.has(:expired) == any lot in lots { @journey(lot.history, product).has_expired(now) }
    and holds.has(:late_scan) == any lot in lots { lot.has_late_scan }
    and holds.has(:too_warm) == any lot in lots { @journey(lot.history, product).is_too_warm(now) }
    and holds.has(:recalled)
      == any lot in lots { @is_recalled(pallet.customer, pallet.product, lot) }
}

// Whether this is the shelf life of the pallet's worst lot.
pub spec fn Facts.gives_life_left(self, pallet: Pallet, least: Life, now: Minute) -> Bool {
  product = @products.row(pallet.product) else return false
  (every lot in pallet.lots { least.units <= @journey(lot.history, product).life_left(now) })
    and any lot in pallet.lots { least.units == @journey(lot.history, product).life_left(now) }
}

// All that a lot's totals depend on.
pub spec data Journey { history: History, product: Product, rooms: Rooms, readings: Readings }

pub spec fn Journey.arrival(self) -> Int { minute_of(@history.steps[0].at) }

// The room of the last scan that was made in `minute` or before it.
pub spec fn Journey.room_id(self, minute: Int) -> Text {
  opaque
  (@history.steps.last_where(step => minute_of(step.at) <= minute) else @history.steps[0]).room
}

pub spec fn Journey.is_on_dock(self, minute: Int) -> Bool {
  @rooms.row(@room_id(minute))?.kind == :dock
}

// `has_totals` rules out a room that's missing.
pub spec fn Journey.air(self, minute: Int) -> Air {
  opaque
  room = @rooms.row(@room_id(minute)) else return Air { celsius: 0, is_measured: false }
  air_at(@readings, @room_id(minute), room, minute)
}

// The food's temperature at the start of the minute `until`.
pub spec fn Journey.temperature(self, until: Int) -> FineCelsius {
  decreases until - @arrival()

  if until <= @arrival() { return @history.arrival.celsius.units * 10_000 }
  minute = until - 1
  lagged(
    @temperature(minute),
    @air(minute).celsius.units * 10_000,
    @product.tables_in(minute).lag_minutes,
  )
}

// The same, to the nearest hundredth of a degree.
pub spec fn Journey.celsius(self, until: Int) -> Celsius {
  Degrees.units((@temperature(until) + 5_000).floor_div(10_000))
}

pub spec fn Journey.peak(self, until: Int) -> Celsius {
  decreases until - @arrival()

  if until <= @arrival() {
    @history.arrival.celsius
  } else {
    max(@peak(until - 1), @celsius(until))
  }
}

// The shelf life that one minute uses, in thousandths of a minute.
pub spec fn Journey.life_used_in(self, minute: Int) -> Int {
  opaque

  claim result >= 0

  @product.tables_in(minute).rate_at(@celsius(minute + 1)).units
}

// In hundredths of a degree.
pub spec fn Journey.warmth_in(self, minute: Int) -> Int {
  opaque

  claim result >= 0

  max(@celsius(minute + 1).units - @product.tables_in(minute).warm_above_celsius.units, 0)
}

pub spec fn Journey.is_released_in(self, minute: Int) -> Bool {
  any step in @history.steps { step.event == :released and minute_of(step.at) == minute }
}

// The unmonitored minutes before `until` that came after the last release before it.
pub spec fn Journey.carried(self, until: Int) -> Int {
  decreases until - @arrival()

  if until <= @arrival() { return 0 }
  minute = until - 1
  Int(not @air(minute).is_measured) + if @is_released_in(minute) { 0 } else { @carried(minute) }
}

// A release covers the minutes before the one that it's made in.
pub spec fn Journey.unreviewed(self, until: Int) -> Int {
  if @is_released_in(until) { 0 } else { @carried(until) }
}

// The warmth of the minutes before `until`.
pub spec fn Journey.warmth(self, until: Int) -> Int {
  range_list(@arrival(), until).sum(minute => @warmth_in(minute))
}

// The total that the lot showed at its last release in this minute, or 0 if that wasn't saved.
pub spec fn Journey.shown_in(self, minute: Int) -> Int {
  opaque
  review = @history.reviews.last_where(it => it.minute == minute) else return 0
  review.warmth.units
}

// The warmth that's accepted by the last release in `minute` or before it.
pub spec fn Journey.accepted(self, minute: Int) -> Int {
  decreases minute - @arrival()

  if @is_released_in(minute) { return min(@shown_in(minute), @warmth(minute)) }
  if minute <= @arrival() { 0 } else { @accepted(minute - 1) }
}

pub spec fn Journey.accepted_before(self, minute: Int) -> Int {
  if minute <= @arrival() { 0 } else { @accepted(minute - 1) }
}

// Whether `exposure` counts each minute from the arrival to its `until` once.
pub spec fn Journey.has_totals(self, exposure: Exposure) -> Bool {
  opaque
  minutes = range_list(@arrival(), exposure.until)
  exposure.until >= @arrival()
    and (every minute in @arrival()..exposure.until { @rooms.row(@room_id(minute)) is not none })
    and exposure.temperature == @temperature(exposure.until)
    and exposure.peak == @peak(exposure.until)
    and exposure.life_used.units == minutes.sum(minute => @life_used_in(minute))
    and exposure.warmth.units == minutes.sum(minute => @warmth_in(minute))
    and exposure.dock_warmth.units
      == minutes.sum(minute => if @is_on_dock(minute) { @warmth_in(minute) } else { 0 })
    and exposure.dock_minutes == minutes.count(minute => @is_on_dock(minute))
    and exposure.unmonitored_minutes == minutes.count(minute => not @air(minute).is_measured)
}

// Whether tracing can go on from `exposure`. It needn't have seen a release in its own minute yet.
pub spec fn Journey.resumes_from(self, exposure: Exposure) -> Bool {
  @history.is_in_order()
    and @has_totals(exposure)
    and (exposure.unreviewed_minutes == @carried(exposure.until)
      or exposure.unreviewed_minutes == @unreviewed(exposure.until))
    and (@is_released_in(exposure.until)
      or exposure.accepted_warmth.units == @accepted_before(exposure.until))
}

// The minute `now`, unless the lot had left by then, or hadn't arrived.
pub spec fn Journey.end(self, now: Minute) -> Int {
  last = @history.steps[@history.steps.size - 1]
  has_left = (last.event == :shipped or last.event == :discarded) and minute_of(last.at) < now
  max(@arrival(), if has_left { minute_of(last.at) } else { now })
}

// Whether `exposure` is the lot's in the minute `now`.
pub spec fn Journey.gives(self, exposure: Exposure, now: Minute) -> Bool {
  exposure.until == @end(now)
    and @has_totals(exposure)
    and exposure.unreviewed_minutes == @unreviewed(exposure.until)
    and exposure.accepted_warmth.units == @accepted(exposure.until)
}

pub spec fn Journey.needs_review(self, now: Minute) -> Bool {
  @unreviewed(@end(now)) > @product.tables_in(now).max_unmonitored_minutes
}

// In thousandths of a minute.
pub spec fn Journey.life_left(self, now: Minute) -> Int {
  used = range_list(@arrival(), @end(now)).sum(minute => @life_used_in(minute))
  @history.arrival.shelf_life_minutes * 1_000 - used
}

pub spec fn Journey.has_expired(self, now: Minute) -> Bool { @life_left(now) <= 0 }

pub spec fn Journey.unreviewed_warmth(self, until: Int) -> Int { @warmth(until) - @accepted(until) }

pub spec fn Journey.is_too_warm(self, now: Minute) -> Bool {
  limit = @product.tables_in(now).max_warm_degree_minutes else return false
  @unreviewed_warmth(@end(now)) > limit.units
}

// Whether the scans are in order of time, and the checkpoint, if there is one, is right.
pub spec fn Journey.is_sound(self, checkpoint: Exposure?) -> Bool {
  saved = checkpoint else return @history.is_in_order()
  @resumes_from(saved) and @history.end(saved.until) == saved.until
}

// Whether tracing from the checkpoint, or from the arrival if there's none, can reach `now`.
pub spec fn Journey.can_start_from(self, checkpoint: Exposure?, now: Minute) -> Bool {
  @is_sound(checkpoint) and (checkpoint is not some(saved) or saved.until <= now)
}

// What's held against the allowance is each unmonitored minute since the last release, or since
// the arrival if there was none.
pub proof fn unreviewed_since(journey: Journey, since: Int, until: Int) {
  require journey.arrival() <= since <= until
  require since == journey.arrival() or journey.is_released_in(since)
  require every minute in since + 1..until + 1 { not journey.is_released_in(minute) }
  decreases until - since

  claim journey.unreviewed(until)
    == range_list(since, until).count(minute => not journey.air(minute).is_measured)

  if since < until { unreviewed_since(journey, since, until - 1) }
}

// No reading, however late, lets a release excuse warmth that came after it, or more than the
// quality manager was shown. Nor does it excuse less than both of those allow.
pub proof fn release_gives_no_credit(journey: Journey, released: Int, until: Int) {
  require journey.arrival() <= released <= until, journey.is_released_in(released)
  require every minute in released + 1..until + 1 { not journey.is_released_in(minute) }
  decreases until - released

  spec since = range_list(released, until).sum(minute => journey.warmth_in(minute))
  spec unseen = journey.warmth(until) - journey.shown_in(released)
  claim journey.unreviewed_warmth(until) == max(since, unseen)

  if released < until { release_gives_no_credit(journey, released, until - 1) }
}

pub proof fn totals_only_grow(journey: Journey, earlier: Exposure, later: Exposure) {
  require journey.has_totals(earlier), journey.has_totals(later), earlier.until <= later.until

  claim earlier.life_used <= later.life_used and earlier.warmth <= later.warmth
  claim earlier.peak <= later.peak

  peak_only_grows(journey, earlier.until, later.until)
}

proof fn peak_only_grows(journey: Journey, earlier: Int, later: Int) {
  require journey.arrival() <= earlier <= later
  decreases later - earlier

  claim journey.peak(earlier) <= journey.peak(later)

  if earlier < later { peak_only_grows(journey, earlier, later - 1) }
}
