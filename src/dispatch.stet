// The order to ship pallets in, and the pallets to hold.
import json { Json }
import ./assessing { Condition, Hold }
import ./pallet { Pallet }
import ./product { Life }

pub data Entry is Json {
  label: Text,
  customer: Text,
  product: Text,
  room: Text,
  cases: Int,
  shelf_life_left_minutes: Life,
  holds: List<Hold>,
}

// The pallet has to be a stored one.
pub fn Entry.new(pallet: Pallet, condition: Condition) -> Entry {
  claim result.label == pallet.label() and result.holds == condition.holds
  claim condition.life_left() == result.shelf_life_left_minutes

  Entry {
    label: pallet.label(),
    customer: pallet.customer,
    product: pallet.product,
    room: pallet.room(),
    cases: pallet.cases(),
    shelf_life_left_minutes: condition.life_left() else panic("a stored pallet has a lot"),
    holds: condition.holds,
  }
}

pub data Plan is Json { ship: List<Entry>, hold: List<Entry> }

// Both lists begin with the least shelf life. Ties stay in the order that they're given in.
pub fn plan(entries: [Entry]) -> Plan {
  claim result.ship.all(it => it.holds.is_empty())
    and result.hold.all(it => not it.holds.is_empty())
  claim result.ship.size + result.hold.size == entries.size
  claim every entry in entries { result.ship.has(entry) or result.hold.has(entry) }
  claim every i in 1..result.ship.size {
    result.ship[i - 1].shelf_life_left_minutes <= result.ship[i].shelf_life_left_minutes
  }

  claim every i in 1..result.hold.size {
    result.hold[i - 1].shelf_life_left_minutes <= result.hold[i].shelf_life_left_minutes
  }

  Plan {
    ship: entries.filter(it => it.holds.is_empty()).sorted_by(it => it.shelf_life_left_minutes),
    hold: entries.filter(it => not it.holds.is_empty()).sorted_by(it => it.shelf_life_left_minutes),
  }
}
