// Why going through a lot's stays in turn gives the totals that journey.stet describes.
part of tracing

spec fn is_air_of(hours: Map<Int, [Air; 60]>, readings: Readings, id: Str, room: Room) -> Bool {
  every hour, air in hours {
    every offset in 0..60 {
      air[offset] == air_at(readings, id, room, hour * 60 + offset)
    }
  }
}

// Whether the lot stays in this room, with no release, from the minute `from` up to `until`.
spec fn is_stay(journey: Journey, room_id: Str, from: Int, until: Int) -> Bool {
  every minute in from..until {
    journey.room_id(minute) == room_id and (minute == from or not journey.is_released_in(minute))
  }
}

// Whether `exposure` is right, having been through the steps before `index`.
spec fn has_reached(journey: Journey, exposure: Exposure, index: Int, last: Int) -> Bool {
  steps = journey.history.steps
  next = if steps.get(index) is some(step) { min(minute_of(step.at), last) } else { last }
  is_released = any i in 0..min(index, steps.size) {
    steps[i].event == :released and minute_of(steps[i].at) == exposure.until
  }

  journey.resumes_from(exposure)
    and exposure.until >= next
    and (not is_released or exposure.unreviewed_minutes == 0)
    and (not is_released or exposure.accepted_warmth.units == journey.accepted(exposure.until))
}

proof fn step_begins_stay(journey: Journey, index: Int, from: Int, until: Int) {
  spec steps = journey.history.steps

  require journey.history.is_in_order(), 0 <= index < steps.size, minute_of(steps[index].at) <= from
  require index + 1 == steps.size or until <= minute_of(steps[index + 1].at)

  claim is_stay(journey, steps[index].room, from, until)
  claim every i in 0..=index { minute_of(steps[i].at) <= from }
  claim every i in index + 1..steps.size { minute_of(steps[i].at) >= until }
}

spec fn is_under_way(journey: Journey, exposure: Exposure, from: Int) -> Bool {
  exposure.until >= from
    and journey.has_totals(exposure)
    and exposure.accepted_warmth.units == journey.accepted(max(exposure.until - 1, from))
    and exposure.unreviewed_minutes
      == if exposure.until == from {
        journey.unreviewed(from)
      } else {
        journey.carried(exposure.until)
      }
}

proof fn one_more_minute(journey: Journey, before: Exposure, after: Exposure) {
  spec minute = before.until
  spec air = journey.air(minute)
  spec tables = journey.product.tables_in(minute)
  spec warmth = max(after.celsius().units - tables.warm_above_celsius.units, 0)

  require journey.has_totals(before), journey.rooms.row(journey.room_id(minute)) is not none
  require after.until == minute + 1
  require after.temperature
    == lagged(before.temperature, air.celsius.units * 10_000, tables.lag_minutes)
  require after.peak == max(before.peak, after.celsius())
  require after.life_used.units == before.life_used.units + tables.rate_at(after.celsius()).units
  require after.warmth.units == before.warmth.units + warmth
  require after.dock_warmth.units
    == before.dock_warmth.units + if journey.is_on_dock(minute) { warmth } else { 0 }
  require after.dock_minutes == before.dock_minutes + Int(journey.is_on_dock(minute))
  require after.unmonitored_minutes == before.unmonitored_minutes + Int(not air.is_measured)

  claim journey.has_totals(after)

  prove after.temperature == journey.temperature(minute + 1)
  prove after.celsius() == journey.celsius(minute + 1)
  prove journey.warmth_in(minute) == warmth
  prove journey.life_used_in(minute) == tables.rate_at(after.celsius()).units
}
