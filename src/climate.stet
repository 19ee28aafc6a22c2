// Rooms, their readings, and how warm their air was in each minute.
part proofs/climate

import json { Json }
import server/store
import ./air_spec { air_at, last_before, measured_at, Offset, Sample }
import ./units { Celsius, Degrees, Minute }

pub type RoomKind = storage | dock
pub RoomKind is Json

pub type ReadingMinutes = Int where 1 <= it <= 240

pub data Room {
  kind: RoomKind,
  assumed_celsius: Celsius,  // The least that the air is taken to be while nothing measures it.
  reading_minutes: ReadingMinutes,  // How long a reading stands, unless its sensor sends another.
}

pub type Rooms = store.Table<Text, Room>

// One sensor's warmest reading in each minute of an hour, in hundredths of a degree. A row for each
// reading would take about fifty times the memory.
pub data SensorHour { hundredths: [i16?; 60] = [none; 60] }

// By room, hour and sensor.
pub type Readings = store.Table<(Text, Int, Text), SensorHour>

// Keeps the warmest of a sensor's readings in one minute, so sending one again changes nothing.
pub fn record(edit readings: Readings, room: Str, sensor: Str, minute: Minute, celsius: Celsius) {
  claim every id: Text {
    every sample: Sample {
      if id == room and sample.sensor == sensor and sample.minute() == minute {
        sample.is_saved(readings, id)
          == (sample.celsius.units
            == max(celsius.units, sample.slot(old readings, id) else celsius.units))
      } else {
        sample.is_saved(readings, id) == sample.is_saved(old readings, id)
      }
    }
  }

  key: (Text, Int, Text) = (room, minute.floor_div(60), sensor)
  var row = readings.get(key) else SensorHour {}
  (offset, hundredths) = (minute.floor_mod(60), i16(celsius.units))
  if row.hundredths[offset] is some(earlier) and earlier >= hundredths { return }
  row.hundredths[offset] = hundredths
  readings.put(key, row)
}

// Whether readings have only been added or made warmer, and only in the minutes `first..=last`.
pub fn only_adds(readings: Readings, before: Readings, first: Minute, last: Minute) -> Bool {
  readings.all_changes(before, ((_, hour, _), old_row, new_row) => {
    (was, saved) = (old_row else SensorHour {}, new_row else return false)
    every offset, slot in saved.hundredths {
      earlier = was.hundredths[offset]
      slot == earlier
        or (first <= hour * 60 + offset <= last and slot is some(new) and new >= (earlier else new))
    }
  })
}

pub data Air is Json { celsius: Celsius, is_measured: Bool }

// Returns a room's air in each minute of an hour. Where sensors disagree, the warmest counts.
// A failure of the cooling often stops the sensors too, so a gap is never taken to be colder than
// the reading before it.
pub fn air_in_hour(readings: Readings, id: Str, room: Room, hour: Int) -> [Air; 60] {
  claim every offset in 0..60 {
    result[offset] == air_at(readings, id, room, hour * 60 + offset)
  }

  var last_measured = last_reading_before(readings, id, hour)
  var air = [Air { celsius: room.assumed_celsius, is_measured: false }; 60]
  for offset, measured in measured_in_hour(readings, id, room, hour) {
    spec minute = hour * 60 + offset

    invariant if measured_at(readings, id, room, minute) is none {
      last_measured == last_before(readings, id, minute)
    }

    proof air_spec.gap_follows(readings, id, room, minute)
    if measured is some(celsius) {
      air[offset] = Air { celsius, is_measured: true }
      last_measured = celsius
    } else {
      celsius = max(last_measured else room.assumed_celsius, room.assumed_celsius)
      air[offset] = Air { celsius, is_measured: false }
    }
  }

  air
}

fn measured_in_hour(readings: Readings, id: Str, room: Room, hour: Int) -> [Celsius?; 60] {
  claim every offset in 0..60 {
    result[offset] == measured_at(readings, id, room, hour * 60 + offset)
  }

  first_hour = (hour * 60 - room.reading_minutes).floor_div(60)
  sensors = sensors_between(readings, id, first_hour, hour)
  var warmest: [Celsius?; 60] = [none; 60]
  for done, sensor in sensors {
    invariant every i in 0..60 {
      is_warmest(warmest[i], readings, id, room, hour * 60 + i, sensors[..done])
    }

    standing = standing_in_hour(readings, id, sensor, room, first_hour, hour)
    for offset in 0..60 { warmest[offset] = warmer(warmest[offset], standing[offset]) }

    prove every i in 0..60 {
      is_warmest(warmest[i], readings, id, room, hour * 60 + i, sensors[..done + 1])
    }
  }

  warmest
}

fn warmer(a: Celsius?, b: Celsius?) -> Celsius? { max(a else return b, b else return a) }

// The sensors that reported in any of these hours.
fn sensors_between(readings: Readings, id: Str, first_hour: Int, last_hour: Int) -> List<Text> {
  claim every sample: Sample {
    if sample.is_saved(readings, id) and first_hour <= sample.hour <= last_hour {
      result.has(sample.sensor)
    }
  }

  var sensors = Set<Text>()
  for hour in first_hour..last_hour + 1 {
    invariant every sample: Sample {
      if sample.is_saved(readings, id) and first_hour <= sample.hour < hour {
        sensors.has(sample.sensor)
      }
    }

    sensors.extend(readings.keys_in(:under((id, hour))).map(key => key.2))
  }

  sensors.keys()
}

data Reading { hour: Int, offset: Offset, celsius: Celsius }

// One sensor's reading that stands in each minute of `hour`. None from before `first_hour` can.
fn standing_in_hour(
  readings: Readings,
  id: Str,
  sensor: Text,
  room: Room,
  first_hour: Int,
  hour: Int,
) -> [Celsius?; 60] {
  require first_hour * 60 <= hour * 60 - room.reading_minutes

  claim every i in 0..60 {
    is_warmest(result[i], readings, id, room, hour * 60 + i, [sensor])
  }

  var latest: Reading? = none
  for earlier in first_hour..hour {
    row = readings.get((id, earlier, sensor)) else continue
    for offset, slot in row.hundredths {
      invariant is_latest(latest, readings, id, sensor, first_hour, earlier * 60 + offset)

      if slot is some(hundredths) {
        latest = Reading { hour: earlier, offset, celsius: Degrees.units(hundredths) }
      }
    }
  }

  var standing: [Celsius?; 60] = [none; 60]
  slots = readings.get((id, hour, sensor))?.hundredths else [none; 60]
  for offset, slot in slots {
    if slot is some(hundredths) {
      latest = Reading { hour, offset, celsius: Degrees.units(hundredths) }
    }

    proof latest_stands(latest, readings, id, sensor, room, first_hour, hour * 60 + offset)
    standing[offset] = if latest is some(it)
        and (hour - it.hour) * 60 + offset - it.offset < room.reading_minutes {
      it.celsius
    } else {
      none
    }
  }

  standing
}

// The warmest reading of the last minute that had any.
fn last_reading_before(readings: Readings, id: Str, hour: Int) -> Celsius? {
  claim result == last_before(readings, id, hour * 60)

  last_hour = try last_hour_before(readings, id, hour)
  last = last_reading_in(readings, id, last_hour) else panic("a saved hour has a reading")
  last.celsius
}

fn last_hour_before(readings: Readings, id: Str, hour: Int) -> Int? {
  claim if result is some(last) { last < hour }
  claim every sample: Sample {
    if sample.is_saved(readings, id) and sample.hour < hour {
      result is some(last) and sample.hour <= last
    }
  }

  earlier = readings.all().under(id).before((id, hour)).reversed().limit(1).keys()
  later = readings.all().under(id).from((id, hour)).limit(1).keys()

  // The prover doesn't know where the store cuts a range of three-part keys, so this checks it.
  if earlier.any(key => key.1 >= hour) or later.any(key => key.1 < hour) {
    panic("a walk stays in its range")
  }

  earlier.first()?.1
}

fn last_reading_in(readings: Readings, id: Str, hour: Int) -> Sample? {
  claim if result is some(last) {
    last.is_saved(readings, id) and last.hour == hour and every other: Sample {
      if other.is_saved(readings, id) and other.hour == hour {
        other.offset < last.offset
          or (other.offset == last.offset and other.celsius <= last.celsius)
      }
    }
  }

  rows = readings.all().under((id, hour)).to_list()
  lasts = rows.map(((key, row)) => row.last_sample(key.2, hour))
  lasts.max_by(it => (it.offset, it.celsius))
}

fn SensorHour.last_sample(self, sensor: Str, hour: Int) -> Sample {
  claim result.sensor == sensor and result.hour == hour
  claim @hundredths[result.offset] is some(it) and it == result.celsius.units
  claim every i in result.offset + 1..60 { @hundredths[i] is none }

  for offset, slot in reverse @hundredths {
    if slot is some(hundredths) {
      return Sample { sensor, hour, offset, celsius: Degrees.units(hundredths) }
    }
  }

  panic("a saved hour has a reading")
}
