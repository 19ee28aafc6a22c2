// The routes for scans. Each replies with the pallet as it is afterward.
import codec
import error
import json { Json }
import server/http { Request, Response, SignedIn }
import server/verbs { Verbs }
import ./access { Viewer }
import ./assessing { Condition, condition_of, held_lots, Hold, holds_on }
import ./inventory { Split }
import ./names { Code, LotCode, Note }
import ./pallet { Arrival, Cases, Pallet, Scan }
import ./pallet_writes { reaches_all_cases, reply, write_pallet }
import ./product { MinuteCount }
import ./state { long_change, State }
import ./timing { BadTime }
import ./units { Celsius, Minute, minute_of }

pub fn add_routes(edit router: http.Router<Text>) {
  router.with(http.Options { time_limit: long_change }, group => {
    group.write("POST /pallets", receive)
    group.write("POST /pallets/:label/split", split)
    group.write("POST /pallets/:label/combine", combine)
    group.write("POST /pallets/:label/ship", ship)
    group.write("POST /pallets/:label/release", release)
    group.write("POST /pallets/:label/discard", discard)
  })

  router.with(reaches_all_cases, group => group.write("POST /pallets/:label/move", move))
}

// Returns a scan that was made at this time, or else now. Any checkpoint after it becomes stale.
fn begin_scan(edit state: State, viewer: Viewer, at: Moment?, now: Moment) -> Scan {
  time = timing.happened_at(at, now) catch problem {
    fail error.new(422, problem.sentence, code: "{problem}")
  }

  state.inventory.reopen(minute_of(time))
  Scan { at: time, recorded_at: now, by: viewer.name() }
}

fn check_room(state: State, room: Str) {
  _ = error.check_field("room", state.rooms.get(room), "isn't a known room")
}

// Customers see these. The store's own ids are in sequence, so their gaps would count other
// customers' scans.
fn new_lot_id() -> Text { codec.hex(Random.bytes(16)) }

data NewPallet is Json {
  label: Code,
  customer: Code,
  product: Code,
  room: Code,
  lot_code: LotCode,
  cases: Cases,
  celsius: Celsius,
  shelf_life_minutes: MinuteCount?,  // For food that arrives with some already used.
  at: Moment?,
}

fn receive(caller: SignedIn<Text>, request: Request, new: NewPallet) -> Response {
  write_pallet(caller, request, (state, tx) => {
    viewer = access.permit(state, tx.user_id, :scan)
    scan = begin_scan(edit state, viewer, new.at, tx.now)
    _ = error.check_field("customer", state.customers.get(new.customer), "isn't a known customer")
    product = error.check_field("product", state.products.get(new.product), "isn't a known product")
    check_room(state, new.room)
    full_life = product.profile_at(minute_of(scan.at)).shelf_life_minutes
    shelf_life_minutes = new.shelf_life_minutes else full_life
    error.check(shelf_life_minutes <= full_life, "That's more shelf life than the product has.")

    arrival = Arrival { code: new.lot_code, celsius: new.celsius, shelf_life_minutes }
    step = scan.step(:received, new.label, new.room)

    state.inventory.receive(
      Pallet(new.customer, new.product, new_lot_id(), new.cases, arrival, step)
    )
    reply(201, state, viewer, new.label, tx.now)
  })
}

data Move is Json { room: Code, at: Moment? }

fn move(caller: SignedIn<Text>, request: Request, label: Code, wanted: Move) -> Response {
  write_pallet(caller, request, (state, tx) => {
    viewer = access.permit(state, tx.user_id, :scan)
    scan = begin_scan(edit state, viewer, wanted.at, tx.now)
    check_room(state, wanted.room)
    status = apply_move(edit state, viewer, label, wanted.room, scan)
    reply(status, state, viewer, label, tx.now)
  })
}

// Returns the reply's status.
fn apply_move(edit state: State, viewer: Viewer, label: Str, room: Str, scan: Scan) -> u16 {
  claim state.inventory.keeps_places((old state).inventory)
  claim if succeeds and (old state).is_sound() {
    state.inventory.keeps_holds(
      (old state).inventory,
      (old state).facts(),
      minute_of(scan.recorded_at),
    )
  }

  if state.inventory.add_unplaced_move(label, room, scan) { return 202 }
  if scan.is_late() {
    secure_holds(edit state, viewer, label, minute_of(scan.recorded_at))
  }

  state.inventory.move(label, room, scan)
  200
}

// A late move changes minutes that have been counted, which could end a hold. So each lot that's
// held first gets a hold that no scan can end.
fn secure_holds(edit state: State, viewer: Viewer, label: Str, now: Minute) {
  claim if succeeds and (old state).is_sound() {
    state.inventory.has_secured(label, state.facts(), now)
  }

  pallet = state.inventory.pallet(viewer, label)
  state.inventory.hold_for_late_scan(label, held_lots(state, pallet, now))
}

data NewSplit is Json { new_label: Code, cases: Cases, lot: Text?, at: Moment? }

fn split(caller: SignedIn<Text>, request: Request, label: Code, wanted: NewSplit) -> Response {
  write_pallet(caller, request, (state, tx) => {
    viewer = access.permit(state, tx.user_id, :scan)
    scan = begin_scan(edit state, viewer, wanted.at, tx.now)
    NewSplit { new_label, cases, lot, .. } = wanted
    state.inventory.split(label, Split { lot, cases, new_label, new_lot: new_lot_id() }, scan)
    reply(201, state, viewer, new_label, tx.now)
  })
}

data Combination is Json { other_label: Code, at: Moment? }

fn combine(caller: SignedIn<Text>, request: Request, label: Code, wanted: Combination) -> Response {
  write_pallet(caller, request, (state, tx) => {
    viewer = access.permit(state, tx.user_id, :scan)
    scan = begin_scan(edit state, viewer, wanted.at, tx.now)
    state.inventory.combine(label, wanted.other_label, scan)
    reply(200, state, viewer, label, tx.now)
  })
}

fn current_holds(state: State, viewer: Viewer, label: Str, now: Minute) -> List<Hold> {
  claim if succeeds and state.is_sound() {
    result.is_empty() == not state.inventory.is_held(label, state.facts(), now)
  }

  holds_on(state, state.inventory.pallet(viewer, label), now)
}

// This takes no time from the caller, who could otherwise date it from before a hold began.
fn ship(caller: SignedIn<Text>, request: Request, label: Code) -> Response {
  write_pallet(caller, request, (state, tx) => {
    viewer = access.permit(state, tx.user_id, :ship)
    scan = begin_scan(edit state, viewer, none, tx.now)
    holds = current_holds(state, viewer, label, minute_of(tx.now))
    state.inventory.ship(label, holds, scan)
    reply(200, state, viewer, label, tx.now)
  })
}

data Release is Json { lots: List<Text>, note: Note }

fn release(caller: SignedIn<Text>, request: Request, label: Code, wanted: Release) -> Response {
  write_pallet(caller, request, (state, tx) => {
    viewer = access.permit(state, tx.user_id, :review)
    scan = begin_scan(edit state, viewer, none, tx.now)
    pallet = state.inventory.pallet(viewer, label)
    Condition { lots, holds } = condition_of(state, pallet, minute_of(tx.now))
    warmth = lots.map(lot => lot.exposure.warmth)
    state.inventory.release(label, holds, warmth, wanted.lots, Scan { ..scan, note: wanted.note })
    reply(200, state, viewer, label, tx.now)
  })
}

data Disposal is Json { note: Note }

fn discard(caller: SignedIn<Text>, request: Request, label: Code, wanted: Disposal) -> Response {
  write_pallet(caller, request, (state, tx) => {
    viewer = access.permit(state, tx.user_id, :review)
    scan = begin_scan(edit state, viewer, none, tx.now)
    state.inventory.discard(label, Scan { ..scan, note: wanted.note })
    reply(200, state, viewer, label, tx.now)
  })
}
