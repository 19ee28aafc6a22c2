// Values that several modules' tests use.
import ./climate { Room }
import ./pallet { Arrival, Cases, Pallet, Scan, Step }
import ./product { Band, Product, Profile }
import ./recall { Decision, Recall }
import ./state { State }

// It takes the air's temperature at once, so that tests can do its sums by hand.
pub const milk = Profile {
  shelf_life_minutes: 10_000,
  lag_minutes: 1,
  warm_above_celsius: 4,
  max_unmonitored_minutes: 30,
  base_rate: 1,
  bands: [Band { above_celsius: 4, rate: 2 }, Band { above_celsius: 10, rate: 6 }],
}

pub fn scan_at(minute: Int) -> Scan {
  at = Moment.from_seconds(minute * 60)
  Scan { at, recorded_at: at, by: "dan" }
}

// A pallet of Ann's milk, which arrives at 2 degrees. Its lot's id is its label.
pub fn arrives(label: Str, cases: Cases, room: Str, minute: Int) -> Pallet {
  arrival = Arrival { code: "L1", celsius: 2, shelf_life_minutes: milk.shelf_life_minutes }
  step = Step { event: :received, at: scan_at(minute).at, pallet: label, room, by: "dan" }
  Pallet("ann", "milk", label, cases, arrival, step)
}

pub fn decision() -> Decision {
  Decision { at: scan_at(0).at, by: "quinn", note: "Listeria." }
}

pub fn recall_of(lot_code: Str) -> Recall {
  Recall { product: "milk", lot_code, customer: none, opened: decision() }
}

// The dock is 20 degrees and the chiller 2, for the first ten hours. The shed has no sensor.
pub fn warehouse() -> State {
  var state = State {}
  state.products.insert("milk", Product { original: milk })
  state.rooms.insert("dock", Room { kind: :dock, assumed_celsius: 25, reading_minutes: 15 })
  state.rooms.insert("chiller", Room { kind: :storage, assumed_celsius: 4, reading_minutes: 15 })
  state.rooms.insert("shed", Room { kind: :storage, assumed_celsius: 8, reading_minutes: 15 })
  for minute in 0..600 by 15 {
    climate.record(edit state.readings, "dock", "a", minute, 20)
    climate.record(edit state.readings, "chiller", "b", minute, 2)
  }

  state
}
