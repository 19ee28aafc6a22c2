// A slow, plain warehouse, written from README.md, which calls none of the server's code. It
// follows each case by itself, and keeps the room that the case was in for every minute.

pub type Place = dock | chiller

pub const lag = 7
pub const allowance = 30
pub const full_life = 20_000

// Temperatures are in whole degrees, and minutes count from the start of the scene.
pub data Reading { room: Place, minute: Int, celsius: Int }
pub data Case { received: Int, rooms: List<Place> = [], reviewed: Int = 0 }

// `lots` only says which cases a split may take.
pub data Load { room: Place, lots: List<List<Case>>, is_stored: Bool = true }

pub data Model {
  now: Int = 0,
  readings: List<Reading> = [],
  loads: List<Load> = [],
  base_rates: List<(Int, Int)> = [(0, 1)],  // Each applies from its minute on.
}

pub data Totals {
  life_left: Int = full_life,
  warmth: Int = 0,
  dock: Int = 0,
  unmonitored: Int = 0,
  unreviewed: Int = 0,
}

pub fn Model.wait(edit self, minutes: Int) {
  @now += minutes
  for edit load in @loads {
    if not load.is_stored { continue }
    for edit lot in load.lots {
      for edit case in lot { case.rooms.grow_by(minutes, load.room) }
    }
  }
}

// Returns the air's temperature, and whether it was measured.
fn Model.air(self, room: Place, minute: Int) -> (Int, Bool) {
  assumed = if room == :dock { 25 } else { 4 }
  var latest: Reading? = none
  for reading in @readings {
    if reading.room != room or reading.minute > minute { continue }
    if latest is some(best) and (best.minute, best.celsius) > (reading.minute, reading.celsius) {
      continue
    }

    latest = reading
  }

  found = latest else return (assumed, false)
  if minute - found.minute < 15 {
    (found.celsius, true)
  } else {
    (max(found.celsius, assumed), false)
  }
}

// `warmth` is in hundredths.
pub fn Model.totals(self, case: Case) -> Totals {
  var totals = Totals {}, millionths = 2_000_000
  for index, room in case.rooms {
    minute = case.received + index
    (air, is_measured) = @air(room, minute)
    gap = air * 1_000_000 - millionths
    millionths += gap.sign() * ((gap.abs() + lag - 1) / lag)
    hundredths = (millionths + 5_000).floor_div(10_000)

    base_rate = @base_rates.last_where(it => it.0 <= minute)?.1 else panic("the first is from 0")
    totals.life_left -= if hundredths > 1_000 {
      6
    } else if hundredths > 400 {
      2
    } else {
      base_rate
    }

    if hundredths > 400 { totals.warmth += hundredths - 400 }
    if room == :dock { totals.dock += 1 }
    if not is_measured { totals.unmonitored += 1 }
    if not is_measured and minute >= case.reviewed { totals.unreviewed += 1 }
  }

  totals
}

pub fn Model.needs_review(self, load: Load) -> Bool {
  load.is_stored and load.lots.any(lot => @totals(lot[0]).unreviewed > allowance)
}

pub fn Model.is_held(self, load: Load) -> Bool {
  @needs_review(load) or (load.is_stored and load.lots.any(lot => @totals(lot[0]).life_left <= 0))
}
