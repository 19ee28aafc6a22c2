// How a pallet is doing, from what each of its lots has been through.
import ./exposure { Exposure }
import ./pallet { Lot, Pallet }
import ./product { Life }
import ./tracing { Tracer }
import ./units { Minute }

pub data LotCondition { exposure: Exposure, life_left: Life }

// `lots` are in the pallet's order.
pub data Condition { lots: List<LotCondition> }

pub fn assess(edit tracer: Tracer, pallet: Pallet, now: Minute) -> Condition {
  product = tracer.product_of(pallet)
  lots = pallet.lots.map(lot => {
    exposure = tracer.exposure(lot.history, product, now)
    LotCondition { exposure, life_left: life_left(lot, exposure) }
  })

  Condition { lots }
}

// It's negative once the lot is past its shelf life.
pub fn life_left(lot: Lot, exposure: Exposure) -> Life {
  Life(lot.history.arrival.shelf_life_minutes) - exposure.life_used
}

// A pallet is only as good as its worst lot, however few cases that has.
pub fn Condition.life_left(self) -> Life? {
  claim (result is none) == @lots.is_empty()
  claim if result is some(least) {
    @lots.all(lot => least <= lot.life_left) and @lots.any(lot => least == lot.life_left)
  }

  @lots.min_by(lot => lot.life_left)?.life_left
}
