const chiller = Room { kind: :storage, assumed_celsius: 4, reading_minutes: 15 }

fn air_in_minute(readings: Readings, room: Room, minute: Minute) -> Air {
  air_in_hour(readings, "chiller", room, minute / 60)[minute % 60]
}

fn measured(celsius: Celsius) -> Air { Air { celsius, is_measured: true } }
fn assumed(celsius: Celsius) -> Air { Air { celsius, is_measured: false } }

test "a reading stands for its room's minutes, and a gap is no colder than it or the assumption" {
  var readings: Readings = store.Table()
  record(edit readings, "chiller", "a", 50, 2)
  record(edit readings, "chiller", "a", 100, 9)
  record(edit readings, "dock", "b", 70, 30)
  expect [49, 50, 64, 65, 114, 115, 100_000].map(minute => air_in_minute(readings, chiller, minute))
    == [assumed(4), measured(2), measured(2), assumed(4), measured(9), assumed(9), assumed(9)]
}

test "a sensor replaces its own reading, and can't hide another's" {
  var readings: Readings = store.Table()
  record(edit readings, "chiller", "door", 0, 8)
  record(edit readings, "chiller", "back", 1, 2)
  record(edit readings, "chiller", "door", 5, 1)
  expect [4, 5, 16].map(minute => air_in_minute(readings, chiller, minute))
    == [measured(8), measured(2), measured(1)]
}

type Sensor = door | back | ceiling
type TestMinute = Int where 0 <= it < 420
data Sent { sensor: Sensor, minute: TestMinute, celsius: Celsius }

fn plain_measurement(sent: [Sent], room: Room, minute: Minute) -> Celsius? {
  standing = Sensor.all.filter_map(sensor => {
    own = sent.filter(it => it.sensor == sensor and it.minute <= minute)
    latest = try own.max_by(it => (it.minute, it.celsius))
    if minute - latest.minute < room.reading_minutes { latest.celsius } else { none }
  })

  standing.max()
}

test "the air agrees with a plain search, whatever order readings come in" (
  sent: [Sent],
  room: Room,
) {
  var readings: Readings = store.Table(), in_gaps = room.assumed_celsius
  for it in sent {
    record(edit readings, "chiller", it.sensor.name, it.minute, it.celsius)
  }

  for hour in 0..12 {
    for offset, air in air_in_hour(readings, "chiller", room, hour) {
      if plain_measurement(sent, room, hour * 60 + offset) is some(celsius) {
        expect air == measured(celsius)
        in_gaps = max(celsius, room.assumed_celsius)
      } else {
        expect air == assumed(in_gaps)
      }
    }
  }
}
