// The routes for what's done to a pallet. Each replies with the pallet as it is afterward.
import codec
import error
import json { Json }
import system
import server/http { Request, Response, SignedIn }
import server/saved_state { Tx }
import server/verbs { Verbs }
import ./access { Action, Viewer }
import ./assessing { Condition, condition_of, held_lots, Hold, holds_on }
import ./inventory { Split }
import ./names { Code, LotCode, Note }
import ./pallet { Arrival, Cases, Correction, Pallet, Refusal, Scan }
import ./product { MinuteCount }
import ./state { database, long_change, State }
import ./timing { BadTime }
import ./units { Celsius, minute_of }
import ./views

// An unplaced move or a correction rewrites every pallet that has its cases, and can't be sent in
// smaller parts. So it may use the server's spare memory, and compute for all of its time, which is
// 40 times `cpu`.
const reaches_all_cases = http.Options {
  time_limit: long_change,
  cpu: long_change / 40,
  memory: system.no_limit,
}

pub fn add_routes(edit router: http.Router<Text>) {
  router.with(http.Options { time_limit: long_change }, group => {
    group.write("POST /pallets", receive)
    group.write("POST /pallets/:label/split", split)
    group.write("POST /pallets/:label/combine", combine)
    group.write("POST /pallets/:label/ship", ship)
    group.write("POST /pallets/:label/release", release)
    group.write("POST /pallets/:label/discard", discard)
  })

  router.with(reaches_all_cases, group => {
    group.write("POST /pallets/:label/move", move)
    group.write("POST /pallets/:label/correct_code", correct_code)
  })
}

table explain(refusal: Refusal) -> error.Sentence {
  :gone            => "That pallet is no longer in the warehouse."
  :out_of_order    => "That's earlier than the pallet's last scan."
  :same_pallet     => "A pallet can't be combined with itself."
  :different_goods => "Those pallets have different customers or products."
  :different_rooms => "Those pallets are in different rooms. Scan the move first."
  :too_many_lots   => "That would be too many lots for one pallet."
  :lot_needed      => "That pallet has several lots. Say which."
  :no_such_lot     => "That lot isn't on the pallet."
  :too_few_cases   => "The lot doesn't have that many cases."
  :nothing_left    => "A split has to leave some cases behind."
  :held            => "That pallet is on hold."
  :not_held        => "That pallet isn't held for unmonitored minutes, a late scan or warmth."
  :lots_changed    => "That pallet has a lot that you haven't named. Review it again."
  :unchanged       => "The lot already has that code."
  :recalled        => "A recall covers those cases, so only the quality manager can correct their code."
}

fn conflict(refusal: Refusal) -> error.Error { error.conflict(explain(refusal), code: "{refusal}") }

// Makes a scan in one change. `apply` returns the reply's status, and the label of its pallet.
fn write_scan(
  caller: SignedIn<Text>,
  request: Request,
  action: Action,
  at: Moment?,
  apply: fn(edit State, edit Tx, Scan) -> (u16, Text) fails error.Error | Refusal,
) -> Response {
  database.write(request, caller, (state, tx) => {
    viewer = access.permit(state, tx.user_id, action)
    time = timing.happened_at(at, tx.now) catch problem {
      fail error.new(422, problem.sentence, code: "{problem}")
    }

    state.inventory.reopen(minute_of(time))
    scan = Scan { at: time, recorded_at: tx.now, by: viewer.name() }
    (status, label) = apply(edit state, edit tx, scan) catch Refusal(refusal) {
      fail conflict(refusal)
    }

    view = views.pallet_at(state, state.inventory.pallet(viewer, label), tx.now)
    http.json_of(status, view)
  })
}

fn check_room(state: State, room: Str) {
  _ = error.check_field("room", state.rooms.get(room), "isn't a known room")
}

// Customers see these. The store's own ids are in sequence, so their gaps would count other
// customers' scans.
fn new_lot_id() -> Text { codec.hex(Random.bytes(16)) }

data NewPallet is Json {
  label: Code,
  customer: Code,
  product: Code,
  room: Code,
  lot_code: LotCode,
  cases: Cases,
  celsius: Celsius,
  shelf_life_minutes: MinuteCount?,  // For food that arrives with some already used.
  at: Moment?,
}

fn receive(caller: SignedIn<Text>, request: Request, new: NewPallet) -> Response {
  write_scan(caller, request, :scan, new.at, (state, _, scan) => {
    _ = error.check_field("customer", state.customers.get(new.customer), "isn't a known customer")
    product = error.check_field("product", state.products.get(new.product), "isn't a known product")
    check_room(state, new.room)
    full_life = product.profile_at(minute_of(scan.at)).shelf_life_minutes
    shelf_life_minutes = new.shelf_life_minutes else full_life
    error.check(shelf_life_minutes <= full_life, "That's more shelf life than the product has.")

    arrival = Arrival { code: new.lot_code, celsius: new.celsius, shelf_life_minutes }
    step = scan.step(:received, new.label, new.room)

    state.inventory.receive(
      Pallet(new.customer, new.product, new_lot_id(), new.cases, arrival, step)
    )
    (201, new.label)
  })
}

data Move is Json { room: Code, at: Moment? }

fn move(caller: SignedIn<Text>, request: Request, label: Code, wanted: Move) -> Response {
  write_scan(caller, request, :scan, wanted.at, (state, tx, scan) => {
    check_room(state, wanted.room)
    (apply_move(edit state, tx, label, wanted.room, scan), label)
  })
}

// Returns the reply's status.
fn apply_move(edit state: State, tx: Tx, label: Str, room: Str, scan: Scan) -> u16 {
  claim state.inventory.keeps_places((old state).inventory)
  claim if succeeds and (old state).is_sound() and scan.recorded_at == tx.now {
    state.inventory.keeps_holds((old state).inventory, (old state).facts(), minute_of(tx.now))
  }

  if state.inventory.add_unplaced_move(label, room, scan) { return 202 }
  if scan.is_late() { secure_holds(edit state, tx, label) }
  state.inventory.move(label, room, scan)
  200
}

// A late move changes minutes that have been counted, which could end a hold. So each lot that's
// held first gets a hold that no scan can end.
fn secure_holds(edit state: State, tx: Tx, label: Str) {
  claim if succeeds and (old state).is_sound() {
    state.inventory.has_secured(label, state.facts(), minute_of(tx.now))
  }

  pallet = state.inventory.pallet(access.permit(state, tx.user_id, :scan), label)
  state.inventory.hold_for_late_scan(label, held_lots(state, pallet, minute_of(tx.now)))
}

data NewSplit is Json { new_label: Code, cases: Cases, lot: Text?, at: Moment? }

fn split(caller: SignedIn<Text>, request: Request, label: Code, wanted: NewSplit) -> Response {
  write_scan(caller, request, :scan, wanted.at, (state, _, scan) => {
    NewSplit { new_label, cases, lot, .. } = wanted
    state.inventory.split(label, Split { lot, cases, new_label, new_lot: new_lot_id() }, scan)
    (201, new_label)
  })
}

data Combination is Json { other_label: Code, at: Moment? }

fn combine(caller: SignedIn<Text>, request: Request, label: Code, wanted: Combination) -> Response {
  write_scan(caller, request, :scan, wanted.at, (state, _, scan) => {
    state.inventory.combine(label, wanted.other_label, scan)
    (200, label)
  })
}

fn current_holds(state: State, tx: Tx, label: Str) -> List<Hold> {
  claim if succeeds and state.is_sound() {
    result.is_empty() == not state.inventory.is_held(label, state.facts(), minute_of(tx.now))
  }

  viewer = access.permit(state, tx.user_id, :ship)
  holds_on(state, state.inventory.pallet(viewer, label), minute_of(tx.now))
}

// This takes no time from the caller, who could otherwise date it from before a hold began.
fn ship(caller: SignedIn<Text>, request: Request, label: Code) -> Response {
  write_scan(caller, request, :ship, none, (state, tx, scan) => {
    holds = current_holds(state, tx, label)
    state.inventory.ship(label, holds, scan)
    (200, label)
  })
}

data Release is Json { lots: List<Text>, note: Note }

fn release(caller: SignedIn<Text>, request: Request, label: Code, wanted: Release) -> Response {
  write_scan(caller, request, :review, none, (state, tx, scan) => {
    pallet = state.inventory.pallet(access.permit(state, tx.user_id, :review), label)
    Condition { lots, holds } = condition_of(state, pallet, minute_of(tx.now))
    warmth = lots.map(lot => lot.exposure.warmth)
    state.inventory.release(label, holds, warmth, wanted.lots, Scan { ..scan, note: wanted.note })
    (200, label)
  })
}

data Disposal is Json { note: Note }

fn discard(caller: SignedIn<Text>, request: Request, label: Code, wanted: Disposal) -> Response {
  write_scan(caller, request, :review, none, (state, tx, scan) => {
    // A proof can't see which action `write_scan` checked.
    access.permit_change(state, tx, :review)
    state.inventory.discard(label, Scan { ..scan, note: wanted.note })
    (200, label)
  })
}

data NewCode is Json { lot_code: LotCode, lot: Text?, note: Note }

// This isn't a scan. It adds no step, so a move that's uploaded later may be dated before it.
fn correct_code(
  caller: SignedIn<Text>,
  request: Request,
  label: Code,
  wanted: NewCode,
) -> Response {
  database.write(request, caller, (state, tx) => {
    viewer = access.permit(state, tx.user_id, :correct_code)
    correction = Correction {
      code: wanted.lot_code,
      at: tx.now,
      by: viewer.name(),
      note: wanted.note,
    }

    apply_correction(edit state, viewer, label, wanted.lot, correction) catch Refusal(refusal) {
      fail conflict(refusal)
    }

    http.json_of(200, views.pallet_at(state, state.inventory.pallet(viewer, label), tx.now))
  })
}

fn apply_correction(
  edit state: State,
  viewer: Viewer,
  label: Str,
  lot_id: Str?,
  correction: Correction,
) {
  claim if fails { identical(state, old state) }
  claim if succeeds {
    any lot in (old state).inventory.lots_on(label) {
      (lot_id is not some(id) or lot.id == id)
        and state.inventory.has_corrected((old state).inventory, lot.origin(), correction)
    }
  }

  claim viewer.may_end_recall()
    or state.inventory.keeps_reports((old state).inventory, (old state).recalls)

  origin = state.inventory.pallet(viewer, label).origin_to_correct(lot_id, correction.code)
  if not viewer.may_end_recall()
      and state.inventory.would_escape(state.recalls, origin, correction.code) {
    fail Refusal.recalled
  }

  state.inventory.correct_code(origin, correction)
}
