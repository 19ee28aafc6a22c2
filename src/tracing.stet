// Joins a lot's movements to its rooms' air, a minute at a time. Nothing is deducted as a reading
// arrives, so readings and scans can come late.
import ./climate { Air }
import ./exposure { Exposure }
import ./pallet { History, Lot, Pallet }
import ./product { Product }
import ./state { State }
import ./units { Minute, minute_of }

// Remembers the air that it has worked out, since many lots share a room.
pub type Tracer { state: read State, air: Map<Text, Map<Int, [Air; 60]>> = Map() }

pub fn Tracer.new(state: State) -> Tracer { Tracer { state } }

pub fn Tracer.product_of(self, pallet: Pallet) -> Product {
  @state.products.get(pallet.product) else panic("a pallet's product is never removed")
}

pub fn on_arrival(history: History) -> Exposure {
  Exposure(minute_of(history.steps[0].at), history.arrival.celsius)
}

// Takes `exposure` on to the start of the minute `until`. The minute of a scan is spent where that
// scan left the lot. After each minute, `observe` gets the position of the lot's latest step.
pub fn Tracer.advance(
  edit self,
  edit exposure: Exposure,
  history: History,
  product: Product,
  until: Minute,
  observe: fn(Int, Air, Exposure),
) {
  claim exposure.until == max(old exposure.until, history.end(until))
  claim exposure.life_used >= old exposure.life_used and exposure.warmth >= old exposure.warmth

  last = history.end(until)
  for index, step in history.steps {
    if step.event == :released and minute_of(step.at) == exposure.until {
      exposure.unreviewed_minutes = 0
    }

    end = if history.steps.get(index + 1) is some(next) {
      min(minute_of(next.at), last)
    } else {
      last
    }

    @stay(edit exposure, step.room, product, end, (air, after) => observe(index, air, after))
  }
}

fn Tracer.stay(
  edit self,
  edit exposure: Exposure,
  room_id: Str,
  product: Product,
  until: Minute,
  observe: fn(Air, Exposure),
) {
  claim exposure.until == max(old exposure.until, until)
  claim exposure.life_used >= old exposure.life_used and exposure.warmth >= old exposure.warmth

  if exposure.until >= until { return }
  room = @state.rooms.get(room_id) else panic("a scan's room is never removed")
  edit hours = @air.get_or_insert(room_id, Map())
  while exposure.until < until {
    hour = exposure.until.floor_div(60)
    air = hours.get_or_insert_by(
      hour,
      () => climate.air_in_hour(@state.readings, room_id, room, hour),
    )

    profile = product.profile_at(exposure.until)
    end = product.unrevised_until(exposure.until, min(hour * 60 + 60, until))
    for minute in exposure.until..end {
      exposure.pass_minute(air[minute - hour * 60], room.kind == :dock, profile)
      observe(air[minute - hour * 60], exposure)
    }
  }
}

pub fn Tracer.exposure(edit self, lot: Lot, product: Product, until: Minute) -> Exposure {
  var exposure = if lot.checkpoint is some(saved) and saved.until <= until {
    saved
  } else {
    on_arrival(lot.history)
  }

  @advance(edit exposure, lot.history, product, until, (_, _, _) => {})
  exposure
}
