// A slow, plain warehouse, written from README.md, which calls none of the server's code. It
// follows each case by itself, and keeps the room that the case was in for every minute.

pub type Place = dock | chiller
pub type Sensor = front | back
pub type Owner = ann | bo
pub type Food = milk | cheese

// Temperatures are in whole degrees, and minutes count from the start of the scene.
pub data Reading { room: Place, sensor: Sensor, minute: Int, celsius: Int }

// They apply from the minute `from`. The rate is 2 above `warm_above`, and 6 from six degrees more.
pub data Tables {
  food: Food,
  from: Int,
  life: Int,
  lag: Int,
  warm_above: Int,
  allowance: Int,
  base_rate: Int,
}

pub data Case {
  food: Food,
  received: Int,
  celsius: Int,
  life: Int,
  rooms: List<Place> = [],
  reviewed: Int? = none,
}

// A backdated scan is dated at the very start of its minute, so it comes before any live one.
pub data Time { minute: Int, is_live: Bool }

pub type Status = stored | emptied | shipped | discarded

// `lots` only says which cases a split may take.
pub data Load {
  owner: Owner,
  food: Food,
  room: Place,
  scanned: Time,
  lots: List<List<Case>>,
  status: Status = :stored,
}

pub fn Load.takes_scan(self, at: Time) -> Bool {
  @status == :stored and (at.minute, at.is_live) >= (@scanned.minute, @scanned.is_live)
}

pub fn Load.each_case(edit self, change: fn(edit Case)) {
  for edit lot in @lots {
    for edit case in lot { change(edit case) }
  }
}

pub data Model {
  now: Int = 0,
  readings: List<Reading> = [],
  loads: List<Load> = [],
  tables: List<Tables>,
}

pub data Totals {
  life_left: Int,
  warmth: Int = 0,
  dock: Int = 0,
  unmonitored: Int = 0,
  unreviewed: Int = 0,
}

pub fn Model.time(self, lateness: Int) -> Time {
  Time { minute: @now - lateness, is_live: lateness == 0 }
}

pub fn Model.wait(edit self, minutes: Int) {
  @now += minutes
  for edit load in @loads {
    room = load.room
    if load.status == :stored { load.each_case(case => case.rooms.grow_by(minutes, room)) }
  }
}

// A product's first tables also cover the minutes before they were set.
pub fn Model.tables_in(self, food: Food, minute: Int) -> Tables {
  @tables.last_where(it => it.food == food and it.from <= minute)
    else @tables.first_where(it => it.food == food)
    else panic("each food has tables")
}

// The warmest reading of the last minute that has any, up to `minute`.
fn Model.latest(self, room: Place, sensor: Sensor?, minute: Int) -> Reading? {
  var latest: Reading? = none
  for reading in @readings {
    if reading.room != room or reading.minute > minute { continue }
    if sensor is some(wanted) and reading.sensor != wanted { continue }
    if latest is some(best) and (best.minute, best.celsius) > (reading.minute, reading.celsius) {
      continue
    }

    latest = reading
  }

  latest
}

// Returns the air's temperature, and whether it was measured.
fn Model.air(self, room: Place, minute: Int) -> (Int, Bool) {
  assumed = if room == :dock { 25 } else { 4 }
  last = @latest(room, none, minute) else return (assumed, false)
  if minute - last.minute >= 15 { return (max(last.celsius, assumed), false) }

  var warmest = last.celsius
  for sensor in Sensor.all {
    if @latest(room, sensor, minute) is some(own) and minute - own.minute < 15 {
      warmest = max(warmest, own.celsius)
    }
  }

  (warmest, true)
}

// `warmth` is in hundredths.
pub fn Model.totals(self, case: Case) -> Totals {
  var totals = Totals { life_left: case.life }, millionths = case.celsius * 1_000_000
  for index, room in case.rooms {
    minute = case.received + index
    (air, is_measured) = @air(room, minute)
    tables = @tables_in(case.food, minute)
    gap = air * 1_000_000 - millionths
    millionths += gap.sign() * ((gap.abs() + tables.lag - 1) / tables.lag)
    hundredths = (millionths + 5_000).floor_div(10_000)

    above = max(hundredths - tables.warm_above * 100, 0)
    totals.life_left -= if above > 600 { 6 } else if above > 0 { 2 } else { tables.base_rate }
    totals.warmth += above
    if room == :dock { totals.dock += 1 }
    if not is_measured { totals.unmonitored += 1 }
    if not is_measured and minute >= (case.reviewed else minute) { totals.unreviewed += 1 }
  }

  totals
}

// `lots` has the totals of each of the load's lots.
pub fn Model.holds(self, load: Load, lots: [Totals]) -> List<Text> {
  var holds = List<Text>()
  if load.status != :stored { return holds }
  allowance = @tables_in(load.food, @now).allowance
  if lots.any(lot => lot.unreviewed > allowance) { holds.push("unmonitored") }
  if lots.any(lot => lot.life_left <= 0) { holds.push("expired") }
  holds
}

pub fn Model.holds_on(self, load: Load) -> List<Text> {
  @holds(load, load.lots.map(lot => @totals(lot[0])))
}
