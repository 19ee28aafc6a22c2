// A slow, plain warehouse, written from README.md, which calls none of the server's code. It
// follows each case by itself, and keeps the room that the case was in for every minute.

pub type Place = dock | chiller
pub type Sensor = front | back
pub type Owner = ann | bo
pub type Food = milk | cheese

// Codes that are `meant` the same match.
pub table LotCode | typed: Str         | meant: Int {
  plain           | "L1"               | 1
  sloppy          | " l1  "            | 1
  scanned         | "\tL1\r\n"         | 1
  barcode         | "\u{feff}L1\u{1d}" | 1
  other           | "L 1"              | 2
  separated       | "L\u{1d}1"         | 3
}

pub data Recall { food: Food, code: LotCode, owner: Owner?, is_open: Bool = true }

pub fn Recall.covers(self, case: Case) -> Bool {
  @food == case.food and @code.meant == case.code.meant and (@owner else case.owner) == case.owner
}

// Temperatures are in whole degrees, and minutes count from the start of the scene.
pub data Reading { room: Place, sensor: Sensor, minute: Int, celsius: Int }

// They apply from the minute `from`. The rate is 2 above `warm_above`, and 6 from six degrees more.
pub data Tables {
  food: Food,
  from: Int,
  life: Int,
  lag: Int,
  warm_above: Int,
  allowance: Int,
  warmth_limit: Int? = none,
  base_rate: Int,
}

// `label` and `room` are where the scan left the case.
pub data Scanned { event: Text, at: Time, label: Int, room: Place }

pub data Corrected { from: LotCode, to: LotCode, minute: Int }

pub data Case {
  owner: Owner,
  food: Food,
  arrival: Int,  // Cases that arrived together have the same number.
  code: LotCode,
  corrections: List<Corrected> = [],
  received: Int,
  celsius: Int,
  life: Int,
  rooms: List<Place> = [],
  scans: List<Scanned> = [],
  unplaced: List<Scanned> = [],
  reviewed: Int? = none,
  shown_warmth: Int = 0,  // Its total when it was last released.
  has_late_scan: Bool = false,
}

// A backdated scan is dated at the very start of its minute, so it comes before any live one.
pub data Time { minute: Int, is_live: Bool, recorded: Int }

fn Time.is_before(self, other: Time) -> Bool { (@minute, @is_live) < (other.minute, other.is_live) }

fn Case.was_on(self, label: Int, at: Time) -> Bool {
  @scans.filter(scan => not at.is_before(scan.at)).last()?.label == label
}

pub type Status = stored | emptied | shipped | discarded

// `lots` only says which cases a split may take.
pub data Load {
  owner: Owner,
  food: Food,
  room: Place,
  scanned: Time,
  lots: List<List<Case>>,
  status: Status = :stored,
}

pub fn Load.takes_scan(self, at: Time) -> Bool { @status == :stored and not at.is_before(@scanned) }

pub fn Load.each_case(edit self, change: fn(edit Case)) {
  for edit lot in @lots {
    for edit case in lot { change(edit case) }
  }
}

pub fn Load.scan(edit self, event: Str, label: Int, at: Time) {
  scan = Scanned { event, at, label, room: @room }
  @scanned = at
  @each_case(case => case.scans.push(scan))
}

pub data Model {
  now: Int = 0,
  readings: List<Reading> = [],
  loads: List<Load> = [],
  tables: List<Tables>,
  recalls: List<Recall> = [],
}

// `warmth` is in hundredths.
pub data Cost { minutes: Int = 0, life_used: Int = 0, warmth: Int = 0, unmonitored: Int = 0 }

fn Cost.add(edit self, other: Cost) {
  @minutes += other.minutes
  @life_used += other.life_used
  @warmth += other.warmth
  @unmonitored += other.unmonitored
}

// Temperatures are in hundredths. `stays` has the cost from each of the case's scans to the next.
pub data Totals {
  life_left: Int,
  celsius: Int,
  peak: Int,
  stays: List<Cost>,
  whole: Cost = Cost {},
  dock: Cost = Cost {},
  unreviewed: Int = 0,
  unreviewed_warmth: Int = 0,
  has_late_scan: Bool,
  is_recalled: Bool,
}

pub fn Model.time(self, lateness: Int) -> Time {
  Time { minute: @now - lateness, is_live: lateness == 0, recorded: @now }
}

pub fn Model.leave(edit self, label: Int, status: Status) {
  at = @time(0)
  @loads[label].scan(status.name, label, at)
  @loads[label].status = status
}

// Whether a move is one to keep for review.
pub fn Model.keeps(self, label: Int, room: Place, at: Time) -> Bool {
  cases = @loads.flat_map(load => load.lots.map(lot => lot[0]))
  is_repeat = cases.flat_map(case => case.scans + case.unplaced).any(it => {
    (it.event, it.label, it.room) == (Text("moved"), label, room)
      and (it.at.minute, it.at.is_live) == (at.minute, at.is_live)
  })

  at.is_before(@loads[label].scanned)
    and cases.any(case => case.was_on(label, at))
    and not is_repeat
}

pub fn Model.keep(edit self, label: Int, room: Place, at: Time) {
  for edit load in @loads {
    load.each_case(case => {
      if not case.was_on(label, at) { return }
      case.unplaced.push(Scanned { event: "moved", at, label, room })
      case.has_late_scan = true
    })
  }
}

// Whether an open recall that covers one of an arrival's cases wouldn't cover it with this code.
pub fn Model.escapes(self, arrival: Int, code: LotCode) -> Bool {
  cases = @loads.flat_map(load => load.lots.map(lot => lot[0]))
  cases.filter(case => case.arrival == arrival).any(case => {
    @recalls.any(it => it.is_open and it.covers(case) and not it.covers(Case { ..case, code }))
  })
}

pub fn Model.correct(edit self, arrival: Int, code: LotCode) {
  minute = @now
  for edit load in @loads {
    load.each_case(case => {
      if case.arrival != arrival { return }
      case.corrections.push(Corrected { from: case.code, to: code, minute })
      case.code = code
    })
  }
}

pub fn Model.wait(edit self, minutes: Int) {
  @now += minutes
  for edit load in @loads {
    room = load.room
    if load.status == :stored { load.each_case(case => case.rooms.grow_by(minutes, room)) }
  }
}

// A product's first tables also cover the minutes before they were set.
pub fn Model.tables_in(self, food: Food, minute: Int) -> Tables {
  @tables.last_where(it => it.food == food and it.from <= minute)
    else @tables.first_where(it => it.food == food)
    else panic("each food has tables")
}

// The warmest reading of the last minute that has any, up to `minute`.
fn Model.latest(self, room: Place, sensor: Sensor?, minute: Int) -> Reading? {
  var latest: Reading? = none
  for reading in @readings {
    if reading.room != room or reading.minute > minute { continue }
    if sensor is some(wanted) and reading.sensor != wanted { continue }
    if latest is some(best) and (best.minute, best.celsius) > (reading.minute, reading.celsius) {
      continue
    }

    latest = reading
  }

  latest
}

// Returns the air's temperature, and whether it was measured.
fn Model.air(self, room: Place, minute: Int) -> (Int, Bool) {
  assumed = if room == :dock { 25 } else { 4 }
  last = @latest(room, none, minute) else return (assumed, false)
  if minute - last.minute >= 15 { return (max(last.celsius, assumed), false) }

  var warmest = last.celsius
  for sensor in Sensor.all {
    if @latest(room, sensor, minute) is some(own) and minute - own.minute < 15 {
      warmest = max(warmest, own.celsius)
    }
  }

  (warmest, true)
}

pub fn Model.totals(self, case: Case) -> Totals {
  var millionths = case.celsius * 1_000_000, warmth_before_review = 0
  var totals = Totals {
    life_left: case.life,
    celsius: case.celsius * 100,
    peak: case.celsius * 100,
    stays: case.scans.map(_ => Cost {}),
    has_late_scan: case.has_late_scan,
    is_recalled: @recalls.any(recall => recall.is_open and recall.covers(case)),
  }

  for index, room in case.rooms {
    minute = case.received + index
    (air, is_measured) = @air(room, minute)
    tables = @tables_in(case.food, minute)
    gap = air * 1_000_000 - millionths
    millionths += gap.sign() * ((gap.abs() + tables.lag - 1) / tables.lag)
    totals.celsius = (millionths + 5_000).floor_div(10_000)
    totals.peak = max(totals.peak, totals.celsius)

    warmth = max(totals.celsius - tables.warm_above * 100, 0)
    life_used = if warmth > 600 { 6 } else if warmth > 0 { 2 } else { tables.base_rate }
    cost = Cost { minutes: 1, life_used, warmth, unmonitored: Int(not is_measured) }
    totals.life_left -= life_used
    totals.whole.add(cost)
    totals.stays[case.scans.count(scan => scan.at.minute <= minute) - 1].add(cost)
    if room == :dock { totals.dock.add(cost) }
    if not is_measured and minute >= (case.reviewed else minute) { totals.unreviewed += 1 }
    if minute < (case.reviewed else minute) { warmth_before_review += warmth }
  }

  totals.unreviewed_warmth = totals.whole.warmth - min(case.shown_warmth, warmth_before_review)
  totals
}

// `lots` has the totals of each of the load's lots.
pub fn Model.holds(self, load: Load, lots: [Totals]) -> List<Text> {
  var holds = List<Text>()
  if load.status != :stored { return holds }
  Tables { allowance, warmth_limit, .. } = @tables_in(load.food, @now)
  if lots.any(lot => lot.unreviewed > allowance) { holds.push("unmonitored") }
  if lots.any(lot => lot.life_left <= 0) { holds.push("expired") }
  if lots.any(lot => lot.has_late_scan) { holds.push("late_scan") }
  if warmth_limit is some(limit) and lots.any(lot => lot.unreviewed_warmth > limit * 100) {
    holds.push("too_warm")
  }

  if lots.any(lot => lot.is_recalled) { holds.push("recalled") }
  holds
}

pub fn Model.release(edit self, label: Int) {
  at = @time(0)
  @loads[label].scan("released", label, at)
  shown = @loads[label].lots.map(lot => @totals(lot[0]).whole.warmth)
  for index, edit lot in @loads[label].lots {
    for edit case in lot {
      case.reviewed = at.minute
      case.shown_warmth = shown[index]
      case.has_late_scan = false
    }
  }
}

// Call this just before a late move.
pub fn Model.hold_again(edit self, label: Int) {
  load = @loads[label]
  for index, lot in load.lots {
    if @holds(load, [@totals(lot[0])]).is_empty() { continue }
    for edit case in @loads[label].lots[index] { case.has_late_scan = true }
  }
}

pub fn Model.holds_on(self, load: Load) -> List<Text> {
  @holds(load, load.lots.map(lot => @totals(lot[0])))
}
