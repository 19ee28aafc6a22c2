// Why the sensors' readings, taken one sensor at a time, give the air that air_spec.stet describes.
part of climate

// Whether `found` is the warmest reading of these sensors that stands in `minute`.
spec fn is_warmest(
  found: Celsius?,
  readings: Readings,
  id: Str,
  room: Room,
  minute: Int,
  sensors: [Text],
) -> Bool {
  opaque
  none_warmer = every sample: Sample {
    if sensors.has(sample.sensor) and sample.stands(readings, id, room, minute) {
      found is some(c) and sample.celsius <= c
    }
  }

  none_warmer
    and (found is not some(c) or any sample: Sample {
      sample.stands(readings, id, room, minute) and sample.celsius == c
    })
}

spec fn Reading.of(self, sensor: Text) -> Sample {
  Sample { sensor, hour: @hour, offset: @offset, celsius: @celsius }
}

// Whether `found` is the sensor's latest reading from `first_hour` up to the minute `until`.
spec fn is_latest(
  found: Reading?,
  readings: Readings,
  id: Str,
  sensor: Text,
  first_hour: Int,
  until: Int,
) -> Bool {
  none_later = every sample: Sample {
    if sample.is_saved(readings, id)
        and sample.sensor == sensor
        and sample.hour >= first_hour
        and sample.minute() < until {
      found is some(it) and sample.minute() <= it.of(sensor).minute()
    }
  }

  none_later
    and (found is not some(it)
      or (it.of(sensor).is_saved(readings, id)
        and it.hour >= first_hour
        and it.of(sensor).minute() < until))
}

proof fn latest_stands(
  found: Reading?,
  readings: Readings,
  id: Str,
  sensor: Text,
  room: Room,
  first_hour: Int,
  minute: Int,
) {
  require is_latest(found, readings, id, sensor, first_hour, minute + 1),
    first_hour * 60 <= minute - room.reading_minutes
  claim if found is some(it) and minute - it.of(sensor).minute() < room.reading_minutes {
    is_warmest(it.celsius, readings, id, room, minute, [sensor])
  } else {
    is_warmest(none, readings, id, room, minute, [sensor])
  }
}
