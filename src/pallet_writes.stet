// What the routes that change a pallet share.
import error
import system
import server/http { Request, Response, SignedIn }
import server/saved_state { Tx }
import ./access { Viewer }
import ./pallet { Refusal }
import ./state { database, long_change, State }
import ./views

// An unplaced move or a correction rewrites every pallet that has its cases, and can't be sent in
// smaller parts. So it may use the server's spare memory, and compute for all of its time, which is
// 40 times `cpu`.
pub const reaches_all_cases = http.Options {
  time_limit: long_change,
  cpu: long_change / 40,
  memory: system.no_limit,
}

table explain(refusal: Refusal) -> error.Sentence {
  :gone            => "That pallet is no longer in the warehouse."
  :out_of_order    => "That's earlier than the pallet's last scan."
  :same_pallet     => "A pallet can't be combined with itself."
  :different_goods => "Those pallets have different customers or products."
  :different_rooms => "Those pallets are in different rooms. Scan the move first."
  :too_many_lots   => "That would be too many lots for one pallet."
  :lot_needed      => "That pallet has several lots. Say which."
  :no_such_lot     => "That lot isn't on the pallet."
  :too_few_cases   => "The lot doesn't have that many cases."
  :nothing_left    => "A split has to leave some cases behind."
  :held            => "That pallet is on hold."
  :not_held        => "That pallet isn't held for unmonitored minutes, a late scan or warmth."
  :lots_changed    => "That pallet has a lot that you haven't named. Review it again."
  :unchanged       => "The lot already has that code."
  :recalled        => "A recall covers those cases, so only the quality manager can correct their code."
}

// Makes one change, and answers a refusal with 409. `change` checks the caller's role itself, since
// the proofs of `State.rules` couldn't see which action was checked here.
pub fn write_pallet(
  caller: SignedIn<Text>,
  request: Request,
  change: fn(edit State, Tx) -> Response fails error.Error | Refusal,
) -> Response {
  database.write(request, caller, (state, tx) => {
    change(edit state, tx) catch Refusal(refusal) {
      fail error.conflict(explain(refusal), code: "{refusal}")
    }
  })
}

// Replies with the pallet as it is after the change.
pub fn reply(status: u16, state: State, viewer: Viewer, label: Str, now: Moment) -> Response {
  http.json_of(status, views.pallet_at(state, state.inventory.pallet(viewer, label), now))
}
