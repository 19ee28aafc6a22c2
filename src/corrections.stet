// The route that corrects a lot code. A correction isn't a scan. It adds no step, so a move that's
// uploaded later may be dated before it.
import json { Json }
import server/http { Request, Response, SignedIn }
import server/verbs { Verbs }
import ./access { Viewer }
import ./names { Code, LotCode, Note }
import ./pallet { Correction, Refusal }
import ./pallet_writes { reaches_all_cases, reply, write_pallet }
import ./state { State }

pub fn add_routes(edit router: http.Router<Text>) {
  router.with(
    reaches_all_cases,
    group => group.write("POST /pallets/:label/correct_code", correct_code),
  )
}

data NewCode is Json { lot_code: LotCode, lot: Text?, note: Note }

fn correct_code(
  caller: SignedIn<Text>,
  request: Request,
  label: Code,
  wanted: NewCode,
) -> Response {
  write_pallet(caller, request, (state, tx) => {
    viewer = access.permit(state, tx.user_id, :correct_code)
    correction = Correction {
      code: wanted.lot_code,
      at: tx.now,
      by: viewer.name(),
      note: wanted.note,
    }

    apply_correction(edit state, viewer, label, wanted.lot, correction)
    reply(200, state, viewer, label, tx.now)
  })
}

fn apply_correction(
  edit state: State,
  viewer: Viewer,
  label: Str,
  lot_id: Str?,
  correction: Correction,
) {
  claim if fails { identical(state, old state) }
  claim if succeeds {
    any lot in (old state).inventory.lots_on(label) {
      (lot_id is not some(id) or lot.id == id)
        and state.inventory.has_corrected((old state).inventory, lot.origin(), correction)
    }
  }

  claim viewer.may_end_recall()
    or state.inventory.keeps_reports((old state).inventory, (old state).recalls)

  origin = state.inventory.pallet(viewer, label).origin_to_correct(lot_id, correction.code)
  if not viewer.may_end_recall()
      and state.inventory.would_escape(state.recalls, origin, correction.code) {
    fail Refusal.recalled
  }

  state.inventory.correct_code(origin, correction)
}
