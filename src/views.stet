// A pallet, as the routes send it.
import json { Json }
import ./assessing { Condition, condition_of, Hold, LotCondition }
import ./pallet { Lot, Pallet, Status }
import ./product { Life }
import ./state { State }
import ./units { Celsius, Degrees, minute_of }

pub data LotView is Json {
  id: Text,
  lot_code: Text,
  cases: Int,
  received_at: Moment,
  celsius: Celsius,
  peak_celsius: Celsius,
  warm_degree_minutes: Degrees,
  unreviewed_warm_degree_minutes: Degrees,
  dock_warm_degree_minutes: Degrees,
  dock_minutes: Int,
  unmonitored_minutes: Int,
  shelf_life_used_minutes: Life,
  shelf_life_left_minutes: Life,
  recalled: Bool,
}

pub data PalletView is Json {
  label: Text,
  customer: Text,
  product: Text,
  status: Status,
  combined_into: Text?,
  room: Text,
  cases: Int,
  shelf_life_left_minutes: Life?,
  holds: List<Hold>,
  lots: List<LotView>,
}

fn lot_view(lot: Lot, condition: LotCondition) -> LotView {
  exposure = condition.exposure
  LotView {
    id: lot.id,
    lot_code: lot.code(),
    cases: lot.cases,
    received_at: lot.history.steps[0].at,
    celsius: exposure.celsius(),
    peak_celsius: exposure.peak,
    warm_degree_minutes: exposure.warmth,
    unreviewed_warm_degree_minutes: exposure.unreviewed_warmth(),
    dock_warm_degree_minutes: exposure.dock_warmth,
    dock_minutes: exposure.dock_minutes,
    unmonitored_minutes: exposure.unmonitored_minutes,
    shelf_life_used_minutes: exposure.life_used,
    shelf_life_left_minutes: condition.life_left,
    recalled: condition.is_recalled,
  }
}

pub fn pallet_view(pallet: Pallet, condition: Condition) -> PalletView {
  PalletView {
    label: pallet.label(),
    customer: pallet.customer,
    product: pallet.product,
    status: pallet.status,
    combined_into: pallet.combined_into,
    room: pallet.room(),
    cases: pallet.cases(),
    shelf_life_left_minutes: condition.life_left(),
    holds: condition.holds,
    lots: List.filled_by(pallet.lots.size, i => lot_view(pallet.lots[i], condition.lots[i])),
  }
}

pub fn pallet_at(state: State, pallet: Pallet, now: Moment) -> PalletView {
  pallet_view(pallet, condition_of(state, pallet, minute_of(now)))
}
