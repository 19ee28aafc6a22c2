// The routes for reading pallets. A customer gets only their own.
import json { Json }
import server/http { Request, SignedIn }
import server/verbs { Verbs }
import ./access
import ./assessing { Assessor }
import ./dispatch { Plan }
import ./inventory { Count }
import ./listing { Listing, PageSize }
import ./names { Code, Name }
import ./pallet { Pallet, Status }
import ./state { database, State }
import ./timeline { Timeline }
import ./tracing { Tracer }
import ./units { Minute, minute_of }
import ./views { PalletView }

pub fn add_routes(edit router: http.Router<Text>) {
  // These go through a week of minutes for each lot, or more, so a large one can take seconds.
  router.with(http.Options { slow: :finish }, group => {
    group.read("GET /pallets", list_pallets)
    group.read("GET /pallets/:label", show_pallet)
    group.read("GET /pallets/:label/history", show_history)
    group.read("GET /dispatch", show_plan)
    group.read("GET /stock", show_stock)
  })
}

data Search is http.Query {
  status: Status = :stored,
  customer: Code?,
  lot_code: Name?,
  cursor: Text = "",
  limit: PageSize = 100,
}

fn list_pallets(caller: SignedIn<Text>, request: Request, search: Search) -> Listing<PalletView> {
  now = minute_of(Clock.now())
  database.read(request, state => {
    viewer = access.permit(state, caller.id, :see_pallets)
    var assessor = Assessor(state)
    Search { status, customer, lot_code, cursor, limit } = search
    page = state.inventory.page(viewer, status, customer, lot_code, cursor, limit)
    items = page.items.map(pallet => views.pallet_view(pallet, assessor.assess(pallet, now)))
    Listing { items, next: page.next }
  })
}

fn show_pallet(caller: SignedIn<Text>, request: Request, label: Code) -> PalletView {
  now = Clock.now()
  database.read(request, state => pallet_reply(state, caller.id, label, now))
}

// privacy.stet covers this and `history_reply`, so put any new logic in them and not their
// handlers.
pub fn pallet_reply(state: State, user_id: Str, label: Str, now: Moment) -> PalletView {
  viewer = access.permit(state, user_id, :see_pallets)
  views.pallet_at(state, state.inventory.pallet(viewer, label), now)
}

pub data Window is http.Query { from: Moment?, to: Moment? }
pub data HistoryView is Json { label: Text, combined_into: Text?, lots: List<Timeline> }

fn show_history(
  caller: SignedIn<Text>,
  request: Request,
  label: Code,
  window: Window,
) -> HistoryView {
  now = Clock.now()
  database.read(request, state => history_reply(state, caller.id, label, window, now))
}

pub fn history_reply(
  state: State,
  user_id: Str,
  label: Str,
  window: Window,
  now: Moment,
) -> HistoryView {
  viewer = access.permit(state, user_id, :see_pallets)
  pallet = state.inventory.pallet(viewer, label)
  options = timeline.Options {
    from: window.from.map(moment => minute_of(moment)),
    to: window.to.map(moment => minute_of(moment)),
    shows_names: viewer.own_customer() is none,
  }

  HistoryView {
    label,
    combined_into: pallet.combined_into,
    lots: timelines(Tracer(state), pallet, minute_of(now), options),
  }
}

fn timelines(
  take tracer: Tracer,
  pallet: Pallet,
  now: Minute,
  options: timeline.Options,
) -> List<Timeline> {
  product = tracer.product_of(pallet)
  pallet.lots.map(lot => timeline.of(edit tracer, lot, product, now, options))
}

data Goods is http.Query { customer: Code?, product: Code? }

fn show_plan(caller: SignedIn<Text>, request: Request, goods: Goods) -> Plan {
  now = minute_of(Clock.now())
  database.read(request, state => {
    viewer = access.permit(state, caller.id, :see_dispatch)
    dispatch.plan_for(state, viewer, goods.customer, goods.product, now)
  })
}

data Owner is http.Query { customer: Code? }
data Stock is Json { stock: List<Count> }

fn show_stock(caller: SignedIn<Text>, request: Request, owner: Owner) -> Stock {
  database.read(request, state => {
    viewer = access.permit(state, caller.id, :see_pallets)
    Stock { stock: state.inventory.counts(viewer, owner.customer) }
  })
}
