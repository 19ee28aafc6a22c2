// The routes for recalls.
import error
import format
import json { Json }
import server/http { Request, Response, SignedIn }
import server/verbs { Verbs }
import ./access { Viewer }
import ./coverage { CaseCounts, count_cases, CoveredLot }
import ./listing { Listing, Wanted }
import ./names { Code, LotCode, Note }
import ./recall { Decision, Recall }
import ./state { database, long_change, State }

pub fn add_routes(edit router: http.Router<Text>) {
  router.read("GET /recalls", list_recalls)

  // These reply with a report, which goes through every pallet that has the code.
  router.with(http.Options { time_limit: long_change }, group => {
    group.read("GET /recalls/:id", show_recall)
    group.write("POST /recalls", open)
    group.write("POST /recalls/:id/lift", lift)
  })
}

type RecallStatus = open | lifted

data RecallView is Json {
  id: Text,
  product: Text,
  lot_code: Text,
  customer: Text?,
  note: Text,
  status: RecallStatus,
  opened: Decision,
  lifted: Decision?,
}

fn recall_view(id: Str, recall: Recall) -> RecallView {
  Recall { product, lot_code, customer, opened, lifted } = recall
  status: RecallStatus = if lifted is none { :open } else { :lifted }
  RecallView { id, product, lot_code, customer, note: opened.note, status, opened, lifted }
}

data Report is Json { recall: format.Flat<RecallView>, cases: CaseCounts, lots: List<CoveredLot> }

fn report(state: State, viewer: Viewer, id: Str) -> Report {
  // Each case that the recall covers is counted once, by what has become of it.
  claim if succeeds and viewer.is_staff() {
    state.recalls.row(id) is some(saved)
      and result.cases.stored == state.inventory.all_covered(saved, :stored)
      and result.cases.shipped == state.inventory.all_covered(saved, :shipped)
      and result.cases.discarded == state.inventory.all_covered(saved, :discarded)
  }

  recall = error.found(state.recalls.get(id))
  lots = state.inventory.covered_by(viewer, recall)
  Report { recall: format.Flat(recall_view(id, recall)), cases: count_cases(lots), lots }
}

fn list_recalls(caller: SignedIn<Text>, request: Request, wanted: Wanted) -> Listing<RecallView> {
  database.read(request, state => {
    _ = access.permit(state, caller.id, :see_recalls)
    listing.of(
      state.recalls.all().page(wanted.cursor, wanted.limit, (id, recall) => recall_view(id, recall))
    )
  })
}

fn show_recall(caller: SignedIn<Text>, request: Request, id: Code) -> Report {
  database.read(request, state => report(state, access.permit(state, caller.id, :see_recalls), id))
}

data NewRecall is Json { id: Code, product: Code, lot_code: LotCode, customer: Code?, note: Note }

fn open(caller: SignedIn<Text>, request: Request, new: NewRecall) -> Response {
  database.write(request, caller, (state, tx) => {
    viewer = access.permit(state, tx.user_id, :recall)
    NewRecall { id, product, lot_code, customer, note } = new
    _ = error.check_field("product", state.products.get(product), "isn't a known product")
    if customer is some(only) {
      _ = error.check_field("customer", state.customers.get(only), "isn't a known customer")
    }

    if state.recalls.has(id) { fail error.conflict("That id has been used.", code: "taken") }
    opened = Decision { at: tx.now, by: viewer.name(), note }
    state.recalls.insert(id, Recall { product, lot_code, customer, opened })
    http.json_of(201, report(state, viewer, id))
  })
}

data Lift is Json { note: Note }

fn lift(caller: SignedIn<Text>, request: Request, id: Code, wanted: Lift) -> Response {
  database.write(request, caller, (state, tx) => {
    viewer = access.permit(state, tx.user_id, :recall)
    var recall = error.found(state.recalls.get(id))
    if recall.lifted is not none {
      fail error.conflict("That recall has already been lifted.", code: "already_lifted")
    }

    recall.lifted = Decision { at: tx.now, by: viewer.name(), note: wanted.note }
    state.recalls.put(id, recall)
    http.json_of(200, report(state, viewer, id))
  })
}
