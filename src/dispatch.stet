// The order to ship pallets in, and the pallets to hold.
import json { Json }
import ./access { Viewer }
import ./assessing { Assessor, Condition, Hold }
import ./journey { Facts }
import ./pallet { Pallet }
import ./product { Life }
import ./soundness { is_sound_pallet }
import ./state { State }
import ./units { Minute }

pub data Entry is Json {
  label: Text,
  customer: Text,
  product: Text,
  room: Text,
  cases: Int,
  shelf_life_left_minutes: Life,
  holds: List<Hold>,
}

// The pallet has to be a stored one.
fn Entry.new(pallet: Pallet, condition: Condition) -> Entry {
  claim result.label == pallet.label() and result.holds == condition.holds
  claim condition.life_left() == result.shelf_life_left_minutes

  Entry {
    label: pallet.label(),
    customer: pallet.customer,
    product: pallet.product,
    room: pallet.room(),
    cases: pallet.cases(),
    shelf_life_left_minutes: condition.life_left() else panic("a stored pallet has a lot"),
    holds: condition.holds,
  }
}

// Whether the entry has the shelf life and holds that the pallet's readings and scans give.
spec fn Entry.describes(self, pallet: Pallet, facts: Facts, now: Minute) -> Bool {
  @label == pallet.label()
    and facts.gives_life_left(pallet, @shelf_life_left_minutes, now)
    and (pallet.status != :stored or facts.gives_holds(pallet, @holds, now))
}

fn entry_for(edit assessor: Assessor, pallet: Pallet, now: Minute) -> Entry {
  spec facts = (old assessor).facts()
  claim identical(assessor.facts(), facts) and assessor.final_before == old assessor.final_before
  claim if is_sound_pallet(facts, pallet, assessor.final_before) {
    result.describes(pallet, facts, now)
  }

  Entry(pallet, assessor.assess(pallet, now))
}

spec fn Entry.is_right(self, state: State, now: Minute) -> Bool {
  any label: Text {
    state.inventory.saved(label) is some(pallet) and @describes(pallet, state.facts(), now)
  }
}

pub data Plan is Json { ship: List<Entry>, hold: List<Entry> }

// The reply to `GET /dispatch`, for one customer or product if that's given.
pub fn plan_for(
  state: State,
  viewer: Viewer,
  customer: Text?,
  product: Text?,
  now: Minute,
) -> Plan {
  // No checkpoint, stale or not, makes an entry differ from what the readings and scans give.
  claim if succeeds and state.is_sound() {
    result.ship.all(it => it.is_right(state, now))
      and result.hold.all(it => it.is_right(state, now))
  }

  var assessor = Assessor(state), entries = List<Entry>()
  state.inventory.each_stored(viewer, customer, pallet => {
    invariant identical(assessor.facts(), state.facts())
      and assessor.final_before == state.inventory.final_before
    invariant if state.is_sound() { entries.all(it => it.is_right(state, now)) }

    if product is some(id) and id != pallet.product { return }
    entries.push(entry_for(edit assessor, pallet, now))
  })

  plan(entries)
}

// Both lists begin with the least shelf life. Ties stay in the order that they're given in.
fn plan(entries: [Entry]) -> Plan {
  claim result.ship.all(it => it.holds.is_empty())
    and result.hold.all(it => not it.holds.is_empty())
  claim result.ship.size + result.hold.size == entries.size
  claim every entry in entries { result.ship.has(entry) or result.hold.has(entry) }
  claim every i in 1..result.ship.size {
    result.ship[i - 1].shelf_life_left_minutes <= result.ship[i].shelf_life_left_minutes
  }

  claim every i in 1..result.hold.size {
    result.hold[i - 1].shelf_life_left_minutes <= result.hold[i].shelf_life_left_minutes
  }

  Plan {
    ship: entries.filter(it => it.holds.is_empty()).sorted_by(it => it.shelf_life_left_minutes),
    hold: entries.filter(it => not it.holds.is_empty()).sorted_by(it => it.shelf_life_left_minutes),
  }
}
