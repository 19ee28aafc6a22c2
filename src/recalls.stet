// The routes for recalls.
import error
import json { Json }
import server/http { Request, Response, SignedIn }
import server/verbs { Verbs }
import ./access
import ./listing { Listing, Wanted }
import ./names { Code, Name, Note }
import ./recall { Decision, Recall }
import ./state { database }

pub fn add_routes(edit router: http.Router<Text>) {
  router.read("GET /recalls", list_recalls)
  router.read("GET /recalls/:id", show_recall)
  router.write("POST /recalls", open)
  router.write("POST /recalls/:id/lift", lift)
}

type RecallStatus = open | lifted

data RecallView is Json {
  id: Text,
  product: Text,
  lot_code: Text,
  customer: Text?,
  note: Text,
  status: RecallStatus,
  opened: Decision,
  lifted: Decision?,
}

fn recall_view(id: Str, recall: Recall) -> RecallView {
  Recall { product, lot_code, customer, opened, lifted } = recall
  status: RecallStatus = if lifted is none { :open } else { :lifted }
  RecallView { id, product, lot_code, customer, note: opened.note, status, opened, lifted }
}

fn list_recalls(caller: SignedIn<Text>, request: Request, wanted: Wanted) -> Listing<RecallView> {
  database.read(request, state => {
    _ = access.permit(state, caller.id, :see_recalls)
    listing.of(
      state.recalls.all().page(wanted.cursor, wanted.limit, (id, recall) => recall_view(id, recall))
    )
  })
}

fn show_recall(caller: SignedIn<Text>, request: Request, id: Code) -> RecallView {
  database.read(request, state => {
    _ = access.permit(state, caller.id, :see_recalls)
    recall_view(id, error.found(state.recalls.get(id)))
  })
}

data NewRecall is Json { id: Code, product: Code, lot_code: Name, customer: Code?, note: Note }

fn open(caller: SignedIn<Text>, request: Request, new: NewRecall) -> Response {
  database.write(request, caller, (state, tx) => {
    viewer = access.permit(state, tx.user_id, :recall)
    NewRecall { id, product, lot_code, customer, note } = new
    _ = error.check_field("product", state.products.get(product), "isn't a known product")
    if customer is some(only) {
      _ = error.check_field("customer", state.customers.get(only), "isn't a known customer")
    }

    if state.recalls.has(id) { fail error.conflict("That id has been used.", code: "taken") }
    opened = Decision { at: tx.now, by: viewer.name(), note }
    recall = Recall { product, lot_code, customer, opened }
    state.recalls.insert(id, recall)
    http.json_of(201, recall_view(id, recall))
  })
}

data Lift is Json { note: Note }

fn lift(caller: SignedIn<Text>, request: Request, id: Code, wanted: Lift) -> Response {
  database.write(request, caller, (state, tx) => {
    viewer = access.permit(state, tx.user_id, :recall)
    var recall = error.found(state.recalls.get(id))
    if recall.lifted is not none {
      fail error.conflict("That recall has already been lifted.", code: "already_lifted")
    }

    recall.lifted = Decision { at: tx.now, by: viewer.name(), note: wanted.note }
    state.recalls.put(id, recall)
    http.json_of(200, recall_view(id, recall))
  })
}
