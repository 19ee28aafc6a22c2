// Rooms, their readings, and how warm their air was in each minute.
import json { Json }
import server/store
import ./units { Celsius, Degrees, Minute }

pub type RoomKind = storage | dock
pub RoomKind is Json

pub type ReadingMinutes = Int where 1 <= it <= 240

pub data Room {
  kind: RoomKind,
  assumed_celsius: Celsius,  // The least that the air is taken to be while nothing measures it.
  reading_minutes: ReadingMinutes,  // How long a reading stands, unless its sensor sends another.
}

// One sensor's warmest reading in each minute of an hour, in hundredths of a degree. A row for each
// reading would take about fifty times the memory.
pub data SensorHour { hundredths: [i16?; 60] = [none; 60] }

// By room, hour and sensor.
pub type Readings = store.Table<(Text, Int, Text), SensorHour>

// Keeps the warmest of a sensor's readings in one minute, so sending one again changes nothing.
pub fn record(edit readings: Readings, room: Str, sensor: Str, minute: Minute, celsius: Celsius) {
  key: (Text, Int, Text) = (room, minute.floor_div(60), sensor)
  var row = readings.get(key) else SensorHour {}
  (offset, hundredths) = (minute.floor_mod(60), i16(celsius.units))
  if row.hundredths[offset] is some(earlier) and earlier >= hundredths { return }
  row.hundredths[offset] = hundredths
  readings.put(key, row)
}

data Reading { minute: Minute, celsius: Celsius }

fn SensorHour.readings(self, hour: Int) -> List<Reading> {
  var found = List<Reading>()
  for offset, slot in @hundredths {
    if slot is some(hundredths) {
      found.push(Reading { minute: hour * 60 + offset, celsius: Degrees.units(hundredths) })
    }
  }

  found
}

pub data Air is Json { celsius: Celsius, is_measured: Bool }

// Returns a room's air in each minute of an hour. Where sensors disagree, the warmest counts.
// A failure of the cooling often stops the sensors too, so a gap is never taken to be colder than
// the reading before it.
pub fn air_in_hour(readings: Readings, id: Str, room: Room, hour: Int) -> [Air; 60] {
  var last_measured = last_reading_before(readings, id, hour)
  var air = [Air { celsius: room.assumed_celsius, is_measured: false }; 60]
  for offset, measured in measured_in_hour(readings, id, room, hour) {
    if measured is some(celsius) {
      air[offset] = Air { celsius, is_measured: true }
      last_measured = celsius
    } else if last_measured is some(celsius) and celsius > room.assumed_celsius {
      air[offset].celsius = celsius
    }
  }

  air
}

fn measured_in_hour(readings: Readings, id: Str, room: Room, hour: Int) -> [Celsius?; 60] {
  start = hour * 60
  first_hour = (start - room.reading_minutes).floor_div(60)
  var by_sensor = Map<Text, List<Reading>>()
  for row in readings.all().under(id).from((id, first_hour)).through((id, hour)) {
    (_, row_hour, sensor) = row.key()
    by_sensor.get_or_insert(sensor, []).append(row.value().readings(row_hour))
  }

  var warmest: [Celsius?; 60] = [none; 60]
  for _, series in by_sensor {
    for index, reading in series {
      replaced = series.get(index + 1)?.minute else start + 60
      for minute in max(reading.minute, start)..min(
        reading.minute + room.reading_minutes,
        replaced,
      ) {
        edit slot = warmest[minute - start]
        if not (slot is some(other) and other > reading.celsius) { slot = reading.celsius }
      }
    }
  }

  warmest
}

// The warmest reading of the last minute that had any.
fn last_reading_before(readings: Readings, id: Str, hour: Int) -> Celsius? {
  earlier = readings.all().under(id).before((id, hour)).reversed().limit(1).keys()
  (_, last_hour, _) = try earlier.first()
  rows = readings.all().under((id, last_hour)).values()
  rows.flat_map(row => row.readings(last_hour)).max_by(it => (it.minute, it.celsius))?.celsius
}
