// What a room's air is in each minute, as README.md gives it. Only claims use this, and
// `climate.air_in_hour` is proved to agree with it.
import ./climate { Air, Readings, Room, SensorHour }
import ./units { Celsius, Degrees }

pub type Offset = Int where 0 <= it < 60

// A reading that a sensor may have taken, `offset` minutes into an hour.
pub data Sample { sensor: Text, hour: Int, offset: Offset, celsius: Celsius }

pub spec fn Sample.minute(self) -> Int { @hour * 60 + @offset }

// What the room `id` has saved for this sensor and minute, in hundredths of a degree.
pub spec fn Sample.slot(self, readings: Readings, id: Str) -> Int? {
  row = try readings.row((id, @hour, @sensor))
  Int(try row.hundredths[@offset])
}

pub spec fn Sample.is_saved(self, readings: Readings, id: Str) -> Bool {
  @slot(readings, id) == @celsius.units
}

// Whether it was taken in the room's `reading_minutes`, up to and including `minute`.
pub spec fn Sample.is_recent(self, readings: Readings, id: Str, room: Room, minute: Int) -> Bool {
  @is_saved(readings, id) and @minute() <= minute < @minute() + room.reading_minutes
}

// A recent reading stands until its sensor sends another.
pub spec fn Sample.stands(self, readings: Readings, id: Str, room: Room, minute: Int) -> Bool {
  @is_recent(readings, id, room, minute) and every later: Sample {
    not (later.is_saved(readings, id)
      and later.sensor == @sensor
      and @minute() < later.minute() <= minute)
  }
}

// Whether the room had no other reading after this one and before `minute`.
pub spec fn Sample.is_last(self, readings: Readings, id: Str, minute: Int) -> Bool {
  @is_saved(readings, id) and @minute() < minute and every later: Sample {
    not (later.is_saved(readings, id) and @minute() < later.minute() < minute)
  }
}

spec fn samples(readings: Readings, id: Str) -> [Sample] {
  opaque

  claim every sample: Sample { result.has(sample) == sample.is_saved(readings, id) }

  all = readings.entries().flat_map(entry => samples_in(entry.0.2, entry.0.1, entry.1))
  prove every sample: Sample {
    if sample.is_saved(readings, id) { all.has(sample) }
  } by {
    if readings.entries().find_where(entry => entry.0 == (id, sample.hour, sample.sensor))
        is some(at) {
      entry = readings.entries()[at]
      prove samples_in(entry.0.2, entry.0.1, entry.1)[sample.offset] == sample
    }
  }

  all.filter(sample => sample.is_saved(readings, id))
}

// It has a made-up sample for each minute that has none.
spec fn samples_in(sensor: Text, hour: Int, row: SensorHour) -> [Sample] {
  range_list(0, 60).map(offset => Sample {
    sensor,
    hour,
    offset,
    celsius: Celsius.of(Degrees.units(row.hundredths[offset] else 0)) else 0,
  })
}

spec fn greatest(among: [Sample], key: fn(Sample) -> Int) -> Sample? {
  claim (result is none) == (among.size == 0)
  claim if result is some(best) {
    among.has(best) and every it in among { key(it) <= key(best) }
  }

  last = among.last() else return none
  other = greatest(among[..among.size - 1], key) else return last
  if key(other) > key(last) { other } else { last }
}

// The warmest reading that stands in a minute.
pub spec fn measured_at(readings: Readings, id: Str, room: Room, minute: Int) -> Celsius? {
  opaque

  claim every sample: Sample {
    if sample.stands(readings, id, room, minute) { result is some(c) and sample.celsius <= c }
  }

  claim if result is some(c) {
    any sample: Sample {
      sample.stands(readings, id, room, minute) and sample.celsius == c
    }
  }

  standing = samples(readings, id).filter(it => it.stands(readings, id, room, minute))
  greatest(standing, it => it.celsius.units)?.celsius
}

// The warmest reading of the last minute that had any.
pub spec fn last_before(readings: Readings, id: Str, minute: Int) -> Celsius? {
  opaque

  claim every sample: Sample {
    if sample.is_last(readings, id, minute) { result is some(c) and sample.celsius <= c }
  }

  claim if result is some(c) {
    any sample: Sample { sample.is_last(readings, id, minute) and sample.celsius == c }
  }

  last = samples(readings, id).filter(it => it.is_last(readings, id, minute))
  greatest(last, it => it.celsius.units)?.celsius
}

pub spec fn air_at(readings: Readings, id: Str, room: Room, minute: Int) -> Air {
  opaque
  if measured_at(readings, id, room, minute) is some(celsius) {
    return Air { celsius, is_measured: true }
  }

  last = last_before(readings, id, minute) else room.assumed_celsius
  Air { celsius: max(last, room.assumed_celsius), is_measured: false }
}

// A minute is unmonitored exactly when the room has had no reading for its `reading_minutes`.
pub proof fn measured_means_recent(readings: Readings, id: Str, room: Room, minute: Int) {
  claim air_at(readings, id, room, minute).is_measured
    == any sample: Sample { sample.is_recent(readings, id, room, minute) }

  recent = samples(readings, id).filter(it => it.is_recent(readings, id, room, minute))
  if greatest(recent, it => it.minute()) is some(latest) {
    prove latest.stands(readings, id, room, minute)
  }
}

// A gap's last reading is the one that stood in the minute before it.
pub proof fn gap_follows(readings: Readings, id: Str, room: Room, minute: Int) {
  claim if measured_at(readings, id, room, minute + 1) is none {
    last_before(readings, id, minute + 1)
      == (measured_at(readings, id, room, minute) else last_before(readings, id, minute))
  }

  measured_means_recent(readings, id, room, minute + 1)
  if measured_at(readings, id, room, minute + 1) is none
      and measured_at(readings, id, room, minute) is not none {
    // All that stood has just run out, so it was all taken in one minute, which was the last.
    prove every sample: Sample {
      sample.is_last(readings, id, minute + 1) == sample.stands(readings, id, room, minute)
    }
  }
}
