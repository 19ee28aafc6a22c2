// How a pallet is doing, from what each of its lots has been through.
import json { Json }
import ./exposure { Exposure }
import ./journey { Facts }
import ./pallet { Lot, Pallet }
import ./product { Life, Profile }
import ./state { State }
import ./tracing { Tracer }
import ./units { Minute }

pub data LotCondition {
  exposure: Exposure,
  life_left: Life,
  has_late_scan: Bool,
  is_recalled: Bool,
}

// A reason why a pallet mustn't ship.
pub type Hold = unmonitored | expired | late_scan | too_warm | recalled
pub Hold is Json

// `lots` are in the pallet's order.
pub data Condition { lots: List<LotCondition>, holds: List<Hold> }

// Every pallet is assessed by one of these, so it's all that has to pass over stale checkpoints.
// Keep one for many pallets, since it remembers their rooms' air.
pub type Assessor { tracer: Tracer, pub readonly final_before: Minute }

pub fn Assessor.new(state: State) -> Assessor {
  Assessor { tracer: Tracer(state), final_before: state.inventory.final_before }
}

pub spec fn Assessor.facts(self) -> Facts { @tracer.facts() }

pub fn Assessor.assess(edit self, pallet: Pallet, now: Minute) -> Condition {
  spec facts = (old self).facts()
  claim identical(@facts(), facts) and @final_before == old @final_before

  // A stale checkpoint may have any totals at all.
  claim facts.products.row(pallet.product) is some(product) and every i, lot in pallet.lots {
    if facts.journey(lot.history, product).is_sound(lot.checkpoint_by(@final_before)) {
      facts.journey(lot.history, product).gives(result.lots[i].exposure, now)
        and result.lots[i].life_left.units == facts.journey(lot.history, product).life_left(now)
    }
  }

  claim if pallet.status == :stored and facts.can_assess(pallet, @final_before) {
    facts.gives_holds(pallet, result.holds, now)
  }

  assess_from(edit @tracer, pallet, pallet.checkpoints_by(min(@final_before, now)), now)
}

fn assess_from(
  edit tracer: Tracer,
  pallet: Pallet,
  checkpoints: [Exposure?],
  now: Minute,
) -> Condition {
  require checkpoints.size == pallet.lots.size

  claim identical(tracer.facts(), (old tracer).facts())
  claim result.lots.size == pallet.lots.size
  claim every i, lot in result.lots {
    lot.life_left
      == Life(pallet.lots[i].history.arrival.shelf_life_minutes) - lot.exposure.life_used
  }

  claim if pallet.status == :stored {
    result.holds.has(:unmonitored) == any lot in result.lots {
      lot.exposure.unreviewed_minutes
        > (old tracer).product_of(pallet).profile_at(now).max_unmonitored_minutes
    }
  }

  claim if pallet.status == :stored {
    result.holds.has(:expired) == any lot in result.lots { lot.life_left <= 0 }
  }

  claim every i, lot in result.lots { lot.has_late_scan == pallet.lots[i].has_late_scan }
  claim if pallet.status == :stored {
    result.holds.has(:late_scan) == any lot in pallet.lots { lot.has_late_scan }
  }

  claim if pallet.status == :stored {
    result.holds.has(:too_warm) == any lot in result.lots {
      (old tracer).product_of(pallet).profile_at(now).max_warm_degree_minutes is some(limit)
        and lot.exposure.warmth - lot.exposure.accepted_warmth > limit
    }
  }

  // Those totals are the ones that the lots' journeys give.
  spec facts = (old tracer).facts()
  claim facts.products.row(pallet.product) is some(product) and every i, lot in pallet.lots {
    if facts.journey(lot.history, product).can_start_from(checkpoints[i], now) {
      facts.journey(lot.history, product).gives(result.lots[i].exposure, now)
    }
  }

  claim every i, lot in pallet.lots {
    result.lots[i].is_recalled == facts.is_recalled(pallet.customer, pallet.product, lot)
  }

  claim if pallet.status == :stored {
    result.holds.has(:recalled) == any lot in result.lots { lot.is_recalled }
  }

  product = tracer.product_of(pallet)
  lots = List.filled_by(pallet.lots.size, i => {
    lot = pallet.lots[i]
    exposure = tracer.exposure(lot.history, checkpoints[i], product, now)
    LotCondition {
      exposure,
      life_left: life_left(lot, exposure),
      has_late_scan: lot.has_late_scan,
      is_recalled: tracer.is_recalled(pallet, lot),
    }
  })

  profile = product.profile_at(now)
  Condition { holds: if pallet.status == :stored { holds(lots, profile) } else { [] }, lots }
}

pub fn condition_of(state: State, pallet: Pallet, now: Minute) -> Condition {
  var assessor = Assessor(state)
  assessor.assess(pallet, now)
}

pub fn holds_on(state: State, pallet: Pallet, now: Minute) -> List<Hold> {
  spec facts = state.facts()
  claim state.products.row(pallet.product) is not none
  claim if pallet.status == :stored and facts.can_assess(pallet, state.inventory.final_before) {
    facts.gives_holds(pallet, result, now)
  }

  condition_of(state, pallet, now).holds
}

// Whether each of the pallet's lots has a hold of its own.
pub fn held_lots(state: State, pallet: Pallet, now: Minute) -> List<Bool> {
  spec facts = state.facts()
  claim result.size == pallet.lots.size
  claim state.products.row(pallet.product) is some(product) and every i, lot in pallet.lots {
    if facts.journey(lot.history, product)
        .is_sound(lot.checkpoint_by(state.inventory.final_before)) {
      result[i] == facts.holds_lot(pallet.customer, pallet.product, lot, now)
    }
  }

  product = Tracer(state).product_of(pallet)
  condition_of(state, pallet, now).lots
    .map(lot => not holds([lot], product.profile_at(now)).is_empty())
}

// One lot is enough to hold a pallet, so combining it with good ones doesn't hide it.
fn holds(lots: [LotCondition], profile: Profile) -> List<Hold> {
  claim result.has(:unmonitored) == any lot in lots {
    lot.exposure.unreviewed_minutes > profile.max_unmonitored_minutes
  }

  claim result.has(:expired) == any lot in lots { lot.life_left <= 0 }
  claim result.has(:late_scan) == any lot in lots { lot.has_late_scan }
  claim result.has(:too_warm) == any lot in lots {
    profile.max_warm_degree_minutes is some(limit)
      and lot.exposure.warmth - lot.exposure.accepted_warmth > limit
  }

  claim result.has(:recalled) == any lot in lots { lot.is_recalled }

  var found = List<Hold>()
  allowance = profile.max_unmonitored_minutes
  if lots.any(lot => lot.exposure.unreviewed_minutes > allowance) { found.push(:unmonitored) }
  if lots.any(lot => lot.life_left <= 0) { found.push(:expired) }
  if lots.any(lot => lot.has_late_scan) { found.push(:late_scan) }
  if profile.max_warm_degree_minutes is some(limit)
      and lots.any(lot => lot.exposure.unreviewed_warmth() > limit) {
    found.push(:too_warm)
  }

  if lots.any(lot => lot.is_recalled) { found.push(:recalled) }
  found
}

// It's negative once the lot is past its shelf life.
pub fn life_left(lot: Lot, exposure: Exposure) -> Life {
  Life(lot.history.arrival.shelf_life_minutes) - exposure.life_used
}

// A pallet is only as good as its worst lot, however few cases that has.
pub fn Condition.life_left(self) -> Life? {
  claim (result is none) == @lots.is_empty()
  claim if result is some(least) {
    @lots.all(lot => least <= lot.life_left) and @lots.any(lot => least == lot.life_left)
  }

  @lots.min_by(lot => lot.life_left)?.life_left
}
