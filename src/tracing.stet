// Joins a lot's movements to its rooms' air, a minute at a time. Nothing is deducted as a reading
// arrives, so readings and scans can come late.
part proofs/tracing

import server/store
import ./air_spec { air_at }
import ./climate { Air, Readings, Room, Rooms }
import ./exposure { Exposure, lagged }
import ./journey { Journey, Facts, totals_only_grow }
import ./pallet { History, Lot, Pallet }
import ./product { Product }
import ./recall { is_recalled, Recalls }
import ./state { State }
import ./units { Minute, minute_of }

// Remembers the air that it has worked out, since many lots share a room. It isn't given the
// pallets, so one customer's can't affect another's totals.
pub type Tracer {
  rooms: read Rooms,
  readings: read Readings,
  products: read store.Table<Text, Product>,
  recalls: read Recalls,
  air: Map<Text, Map<Int, [Air; 60]>> = Map(),
}
  claim every id, hours in @air {
    @rooms.row(id) is some(room) and is_air_of(hours, @readings, id, room)
  }

pub fn Tracer.new(state: State) -> Tracer {
  Tracer {
    rooms: state.rooms,
    readings: state.readings,
    products: state.products,
    recalls: state.recalls,
  }
}

pub spec fn Tracer.facts(self) -> Facts {
  Facts { rooms: @rooms, readings: @readings, products: @products, recalls: @recalls }
}

pub fn Tracer.product_of(self, pallet: Pallet) -> Product {
  @products.get(pallet.product) else panic("a pallet's product is never removed")
}

pub fn Tracer.is_recalled(self, pallet: Pallet, lot: Lot) -> Bool {
  is_recalled(@recalls, pallet.customer, pallet.product, lot.code())
}

pub fn on_arrival(history: History) -> Exposure {
  Exposure(minute_of(history.steps[0].at), history.arrival.celsius)
}

// Takes `exposure` on to the start of the minute `until`. The minute of a scan is spent where that
// scan left the lot. After each minute, `observe` gets the position of the lot's latest step.
pub fn Tracer.advance(
  edit self,
  edit exposure: Exposure,
  history: History,
  product: Product,
  until: Minute,
  observe: fn(Int, Air, Exposure),
) {
  claim exposure.until == max(old exposure.until, history.end(until))
  claim exposure.life_used >= old exposure.life_used and exposure.warmth >= old exposure.warmth

  spec journey = (old self).facts().journey(history, product)
  claim if journey.resumes_from(old exposure) {
    journey.has_totals(exposure)
      and exposure.unreviewed_minutes == journey.unreviewed(exposure.until)
      and exposure.accepted_warmth.units == journey.accepted(exposure.until)
  }

  last = history.end(until)
  for index, step in history.steps {
    invariant if journey.resumes_from(old exposure) { has_reached(journey, exposure, index, last) }

    if step.event == :released and minute_of(step.at) == exposure.until {
      exposure.unreviewed_minutes = 0
      exposure.accepted_warmth = min(history.shown_warmth(exposure.until), exposure.warmth)
    }

    end = if history.steps.get(index + 1) is some(next) {
      min(minute_of(next.at), last)
    } else {
      last
    }

    proof {
      if journey.resumes_from(old exposure) and exposure.until < end {
        step_begins_stay(journey, index, exposure.until, end)
      }
    }

    @stay(
      edit exposure,
      proof_only(history),
      step.room,
      product,
      end,
      (air, after) => observe(index, air, after),
    )
  }
}

fn Tracer.stay(
  edit self,
  edit exposure: Exposure,
  history: ProofOnly<History>,
  room_id: Str,
  product: Product,
  until: Minute,
  observe: fn(Air, Exposure),
) {
  claim exposure.until == max(old exposure.until, until)
  claim exposure.life_used >= old exposure.life_used and exposure.warmth >= old exposure.warmth

  spec journey = (old self).facts().journey(history, product)
  spec from = old exposure.until
  spec is_on_track = journey.has_totals(old exposure)
    and old exposure.unreviewed_minutes == journey.unreviewed(from)
    and old exposure.accepted_warmth.units == journey.accepted(from)
    and is_stay(journey, room_id, from, until)
  claim if from >= until {
    exposure == old exposure
  } else if is_on_track {
    journey.has_totals(exposure)
      and exposure.unreviewed_minutes == journey.carried(until)
      and exposure.accepted_warmth.units == journey.accepted_before(until)
  }

  if exposure.until >= until { return }
  room = @rooms.get(room_id) else panic("a scan's room is never removed")
  edit hours = @air.get_or_insert(room_id, Map())
  while exposure.until < until {
    invariant is_air_of(hours, @readings, room_id, room)
    invariant if is_on_track { is_under_way(journey, exposure, from) }

    hour = exposure.until.floor_div(60)
    air = hours.get_or_insert_by(hour, () => climate.air_in_hour(@readings, room_id, room, hour))

    profile = product.profile_at(exposure.until)
    end = product.unrevised_until(exposure.until, min(hour * 60 + 60, until))
    for minute in exposure.until..end {
      invariant exposure.until == minute
      invariant if is_on_track { is_under_way(journey, exposure, from) }

      spec before = exposure
      exposure.pass_minute(air[minute - hour * 60], room.kind == :dock, profile)
      prove if is_on_track { air[minute - hour * 60] == journey.air(minute) }
      proof {
        if is_on_track { one_more_minute(journey, before, exposure) }
      }

      observe(air[minute - hour * 60], exposure)
    }
  }
}

// Goes on from a checkpoint, which mustn't be later than `until`, or else from the arrival.
pub fn Tracer.exposure(
  edit self,
  history: History,
  checkpoint: Exposure?,
  product: Product,
  until: Minute,
) -> Exposure {
  spec journey = (old self).facts().journey(history, product)
  claim identical(@facts(), (old self).facts())
  claim if journey.can_start_from(checkpoint, until) { journey.gives(result, until) }

  var exposure = checkpoint else on_arrival(history)
  @advance(edit exposure, history, product, until, (_, _, _) => {})
  exposure
}

// ## Rules about two calls, which nothing has to run

// Whatever the air does, a later minute never has more shelf life, less warmth or a lower peak.
pub fn cooling_restores_nothing(
  edit tracer: Tracer,
  lot: Lot,
  product: Product,
  now: Minute,
  later: Minute,
) -> Bool {
  spec journey = (old tracer).facts().journey(lot.history, product)
  claim if journey.is_sound(lot.checkpoint) and now <= later { result }

  first = tracer.exposure(lot.history, lot.checkpoint_by(now), product, now)
  second = tracer.exposure(lot.history, lot.checkpoint_by(later), product, later)
  proof {
    if journey.is_sound(lot.checkpoint) and now <= later {
      totals_only_grow(journey, first, second)
    }
  }

  first.life_used <= second.life_used
    and first.warmth <= second.warmth
    and first.peak <= second.peak
}

// Starting from a checkpoint gives the same totals as starting from the arrival.
pub fn checkpoint_changes_nothing(
  edit tracer: Tracer,
  lot: Lot,
  product: Product,
  now: Minute,
) -> Bool {
  claim if (old tracer).facts().journey(lot.history, product).is_sound(lot.checkpoint) { result }

  tracer.exposure(lot.history, lot.checkpoint_by(now), product, now)
    == tracer.exposure(lot.history, none, product, now)
}
