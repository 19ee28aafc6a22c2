// Why a saved checkpoint stays right: nothing that it was worked out from changes. Only claims use
// this. `State.rules` has it proved for every route and job.
import ./air_spec { air_at, last_before, measured_at, Sample }
import ./climate { Readings, Room }
import ./exposure { Exposure }
import ./journey { Journey, Facts }
import ./pallet { continues, Lot, Pallet, Step }
import ./product { Product }
import ./units { minute_of }

// Whether the lot's scans are in order, and any checkpoint that only counts final minutes is right.
pub spec fn is_sound_lot(facts: Facts, product_id: Str, lot: Lot, final_before: Int) -> Bool {
  opaque
  saved = lot.checkpoint else return lot.history.is_in_order()
  if saved.until > final_before { return lot.history.is_in_order() }
  product = facts.products.row(product_id) else return false
  facts.journey(lot.history, product).is_sound(saved)
}

pub spec fn is_sound_pallet(facts: Facts, pallet: Pallet, final_before: Int) -> Bool {
  status_fits(pallet) and every lot in pallet.lots {
    is_sound_lot(facts, pallet.product, lot, final_before) and last_step(lot) == pallet.last_scan
  }
}

// A pallet whose last scan took it out of the warehouse isn't stored.
pub spec fn status_fits(pallet: Pallet) -> Bool {
  pallet.status != :stored or pallet.last_scan.event is not :shipped | :discarded
}

pub spec fn last_step(lot: Lot) -> Step { lot.history.steps[lot.history.steps.size - 1] }

pub spec fn same_readings_before(a: Readings, b: Readings, until: Int) -> Bool {
  every id: Text {
    every sample: Sample {
      sample.minute() >= until or sample.is_saved(a, id) == sample.is_saved(b, id)
    }
  }
}

pub spec fn same_tables_before(a: Product, b: Product, until: Int) -> Bool {
  every minute: Int {
    minute >= until or identical(a.tables_in(minute), b.tables_in(minute))
  }
}

// Whether `later` says all that `earlier` did of the minutes before `until`.
pub spec fn keeps_the_past(later: Facts, earlier: Facts, until: Int) -> Bool {
  keeps_rooms = every id: Text {
    earlier.rooms.row(id) is not some(room) or later.rooms.row(id) == room
  }

  keeps_tables = every id: Text {
    if earlier.products.row(id) is some(was) {
      later.products.row(id) is some(product) and same_tables_before(product, was, until)
    }
  }

  keeps_rooms and keeps_tables and same_readings_before(later.readings, earlier.readings, until)
}

// A minute's air doesn't depend on later readings.
proof fn air_stays(a: Readings, b: Readings, id: Text, room: Room, minute: Int, until: Int) {
  require same_readings_before(a, b, until), minute < until

  claim air_at(a, id, room, minute) == air_at(b, id, room, minute)
}

spec fn agree_before(a: Journey, b: Journey, until: Int) -> Bool {
  a.arrival() == b.arrival()
    and a.history.arrival == b.history.arrival
    and every minute in a.arrival()..until {
      b.rooms.row(b.room_id(minute)) is not none
        and a.air(minute) == b.air(minute)
        and a.is_on_dock(minute) == b.is_on_dock(minute)
        and identical(a.product.tables_in(minute), b.product.tables_in(minute))
        and a.is_released_in(minute) == b.is_released_in(minute)
        and a.shown_in(minute) == b.shown_in(minute)
    }
}

proof fn food_agrees(a: Journey, b: Journey, minute: Int, until: Int) {
  require agree_before(a, b, until), minute <= until
  decreases minute - a.arrival()

  claim a.temperature(minute) == b.temperature(minute) and a.peak(minute) == b.peak(minute)
  claim a.carried(minute) == b.carried(minute)

  if minute > a.arrival() { food_agrees(a, b, minute - 1, until) }
}

pub proof fn accepted_agrees(a: Journey, b: Journey, until: Int) {
  require a.arrival() == b.arrival()
  require every minute in a.arrival()..until {
    a.warmth_in(minute) == b.warmth_in(minute)
      and a.is_released_in(minute) == b.is_released_in(minute)
      and a.shown_in(minute) == b.shown_in(minute)
  }

  decreases until - a.arrival()

  claim a.warmth(until) == b.warmth(until) and a.accepted_before(until) == b.accepted_before(until)

  if until > a.arrival() { accepted_agrees(a, b, until - 1) }
}

proof fn totals_agree(a: Journey, b: Journey, saved: Exposure) {
  require agree_before(a, b, saved.until), a.has_totals(saved)

  claim b.has_totals(saved) and a.carried(saved.until) == b.carried(saved.until)
  claim a.accepted_before(saved.until) == b.accepted_before(saved.until)

  food_agrees(a, b, saved.until, saved.until)
  prove every minute in a.arrival()..saved.until {
    a.life_used_in(minute) == b.life_used_in(minute) and a.warmth_in(minute) == b.warmth_in(minute)
  } by {
    food_agrees(a, b, minute + 1, saved.until)
  }

  accepted_agrees(a, b, saved.until)
  minutes = range_list(a.arrival(), saved.until)
  sum_same(
    minutes,
    minute => if a.is_on_dock(minute) { a.warmth_in(minute) } else { 0 },
    minute => if b.is_on_dock(minute) { b.warmth_in(minute) } else { 0 },
  )
  count_same(minutes, minute => a.is_on_dock(minute), minute => b.is_on_dock(minute))
  count_same(
    minutes,
    minute => not a.air(minute).is_measured,
    minute => not b.air(minute).is_measured,
  )
}

proof fn lot_outlasts_change(
  later: Facts,
  earlier: Facts,
  product_id: Text,
  lot: Lot,
  final_before: Int,
) {
  require is_sound_lot(earlier, product_id, lot, final_before),
    keeps_the_past(later, earlier, final_before)

  claim is_sound_lot(later, product_id, lot, final_before)

  if lot.checkpoint is some(saved)
      and saved.until <= final_before
      and earlier.products.row(product_id) is some(was)
      and later.products.row(product_id) is some(product) {
    a = earlier.journey(lot.history, was)
    b = later.journey(lot.history, product)
    prove every minute in a.arrival()..saved.until {
      a.room_id(minute) == b.room_id(minute) and a.air(minute) == b.air(minute)
    } by {
      if a.rooms.row(a.room_id(minute)) is some(room) {
        air_stays(b.readings, a.readings, a.room_id(minute), room, minute, final_before)
      }
    }

    totals_agree(a, b, saved)
  }
}

pub proof fn pallet_outlasts_change(
  later: Facts,
  earlier: Facts,
  pallet: Pallet,
  final_before: Int,
) {
  require is_sound_pallet(earlier, pallet, final_before),
    keeps_the_past(later, earlier, final_before)

  claim is_sound_pallet(later, pallet, final_before)

  prove every lot in pallet.lots { is_sound_lot(later, pallet.product, lot, final_before) } by {
    lot_outlasts_change(later, earlier, pallet.product, lot, final_before)
  }
}

proof fn lot_outlasts_scan(
  facts: Facts,
  product_id: Text,
  later: Lot,
  earlier: Lot,
  step: Step,
  final_before: Int,
) {
  require is_sound_lot(facts, product_id, earlier, final_before)
  require continues(later.history, earlier.history, step), later.checkpoint == earlier.checkpoint
  require last_step(earlier).at <= step.at, minute_of(step.at) >= final_before

  claim is_sound_lot(facts, product_id, later, final_before) and last_step(later) == step

  prove later.history.is_in_order()

  if earlier.checkpoint is some(saved)
      and saved.until <= final_before
      and facts.products.row(product_id) is some(product) {
    a = facts.journey(earlier.history, product)
    b = facts.journey(later.history, product)
    prove every minute in a.arrival()..saved.until { a.room_id(minute) == b.room_id(minute) }
    prove every minute in a.arrival()..saved.until { a.air(minute) == b.air(minute) }
    prove every minute in a.arrival()..saved.until { a.shown_in(minute) == b.shown_in(minute) }
    totals_agree(a, b, saved)
  }
}

// Whether each of the pallet's lots is one of `earlier`'s, with the pallet's last scan added.
pub spec fn comes_from(pallet: Pallet, earlier: [Lot]) -> Bool {
  every lot in pallet.lots {
    any source in earlier {
      continues(lot.history, source.history, pallet.last_scan)
        and lot.checkpoint == source.checkpoint
    }
  }
}

spec fn can_take(facts: Facts, pallet: Pallet, earlier: [Lot], final_before: Int) -> Bool {
  minute_of(pallet.last_scan.at) >= final_before and every lot in earlier {
    is_sound_lot(facts, pallet.product, lot, final_before)
      and last_step(lot).at <= pallet.last_scan.at
  }
}

pub proof fn pallet_outlasts_scan(pallet: Pallet, earlier: [Lot], final_before: Int) {
  require comes_from(pallet, earlier), status_fits(pallet)

  claim every facts: Facts {
    if can_take(facts, pallet, earlier, final_before) {
      is_sound_pallet(facts, pallet, final_before)
    }
  } by {
    prove every lot in pallet.lots {
      is_sound_lot(facts, pallet.product, lot, final_before) and last_step(lot) == pallet.last_scan
    } by {
      if earlier.first_where(
        it => continues(lot.history, it.history, pallet.last_scan)
          and lot.checkpoint == it.checkpoint
      ) is some(source) {
        lot_outlasts_scan(facts, pallet.product, lot, source, pallet.last_scan, final_before)
      }
    }
  }
}
