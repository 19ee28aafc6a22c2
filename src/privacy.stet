// Proves that what a customer is told about a label doesn't depend on anyone else's pallets.
// Nothing calls this code. The prover can't follow a list's pages, so scenes/access.tests compares
// those in two worlds.
import error
import ./inventory { Inventory }
import ./pallet_reads { HistoryView, Window }
import ./state { State }
import ./units { Minute, minute_of }
import ./views { PalletView }

pub type Get = pallet | history(Window)

type Outcome = pallet(PalletView) | history(HistoryView) | refused(error.Error)

fn outcome_of(state: State, user_id: Str, get: Get, label: Str, now: Moment) -> Outcome {
  {
    match get {
      :pallet => Outcome.pallet(pallet_reads.pallet_reply(state, user_id, label, now))
      :history(window) => :history(pallet_reads.history_reply(state, user_id, label, window, now))
    }
  } catch refusal {
    :refused(refusal)
  }
}

// Whether the label is the same pallet of this customer's in both, with the same checkpoints in
// use, or isn't theirs in either.
spec fn has_same_pallet(
  a: Inventory,
  b: Inventory,
  customer: Str,
  label: Str,
  now: Minute,
) -> Bool {
  pallet = a.own_pallet(customer, label) else return b.own_pallet(customer, label) is none
  identical(b.own_pallet(customer, label), some(pallet))
    and identical(
      pallet.checkpoints_by(min(a.final_before, now)),
      pallet.checkpoints_by(min(b.final_before, now)),
    )
}

// `other` may have any pallets at all, so long as this customer's own are the same. The reply or
// the refusal is then the same too, so it doesn't even show whether another's label exists.
pub fn other_pallets_change_no_reply(
  edit state: State,
  take other: Inventory,
  user_id: Str,
  get: Get,
  label: Str,
  now: Moment,
) -> ProofOnly<Bool> fails nothing {
  claim result

  customer = state.people.get(user_id)?.customer else return proof_only(true)
  spec has_same = has_same_pallet(state.inventory, other, customer, label, minute_of(now))
  before = outcome_of(state, user_id, get, label, now)
  state.inventory = other
  after = outcome_of(state, user_id, get, label, now)
  proof_only(not has_same or identical(before, after))
}
