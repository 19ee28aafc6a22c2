// The routes never break these rules, so nothing else would notice if one were weakened.
import ./pallet { Refusal }
import ./samples { arrives, scan_at }

fn with_one_pallet() -> Inventory {
  var inventory = Inventory()
  inventory.receive(arrives("A", 10, "dock", 0))
  inventory.move("A", "chiller", scan_at(5))
  inventory
}

fn after_editing(change: fn(edit Pallet)) -> Inventory {
  var inventory = with_one_pallet()
  expect inventory.pallets.update("A", change)
  inventory
}

test "the rules allow a split and a combination" {
  var inventory = with_one_pallet()
  inventory.split("A", Split { lot: none, cases: 4, new_label: "B", new_lot: "new" }, scan_at(6))
  expect inventory.cases_balance(with_one_pallet()) and inventory.keeps_histories(with_one_pallet())

  before = copy inventory
  inventory.combine("B", "A", scan_at(7))
  expect inventory.cases_balance(before) and inventory.keeps_histories(before)
}

test "the rules refuse a case that appears, vanishes or changes hands" {
  before = with_one_pallet()
  expect not after_editing(pallet => pallet.lots[0].cases = 11).cases_balance(before)
  expect not after_editing(pallet => pallet.lots.clear()).cases_balance(before)
  expect not after_editing(pallet => pallet.customer = "bo").cases_balance(before)
}

test "the rules refuse a history that's cut short or rewritten" {
  before = with_one_pallet()
  expect not after_editing(it => it.lots[0].history.steps.truncate(1)).keeps_histories(before)
  expect not after_editing(it => it.lots[0].history.steps[0].room = "chiller")
    .keeps_histories(before)
  expect not after_editing(it => it.lots[0].history.arrival.celsius = 0).keeps_histories(before)
  expect not Inventory().keeps_histories(before)
}

test "a pallet takes a hundred lots, and no more" {
  var inventory = with_one_pallet()
  for number in 2..=101 { inventory.receive(arrives("P{number}", 1, "chiller", 0)) }
  for number in 2..=100 { inventory.combine("A", "P{number}", scan_at(6)) }
  expect inventory.combine("A", "P101", scan_at(6)) fails Refusal.too_many_lots
}
