// The routes never break these rules, so nothing else would notice if one were weakened.
import ./pallet { Refusal }
import ./samples { arrives, scan_at }

fn with_one_pallet() -> Inventory {
  var inventory = Inventory()
  inventory.receive(arrives("A", 10, "dock", 0))
  inventory.move("A", "chiller", scan_at(5))
  inventory
}

fn after_editing(change: fn(edit Pallet)) -> Inventory {
  var inventory = with_one_pallet()
  expect inventory.pallets.update("A", change)
  inventory
}

test "the rules allow a split and a combination" {
  var inventory = with_one_pallet()
  inventory.split("A", Split { lot: none, cases: 4, new_label: "B", new_lot: "new" }, scan_at(6))
  expect inventory.cases_balance(with_one_pallet()) and inventory.keeps_histories(with_one_pallet())

  before = copy inventory
  inventory.combine("B", "A", scan_at(7))
  expect inventory.cases_balance(before) and inventory.keeps_histories(before)
}

test "the rules refuse a case that appears, vanishes or changes hands" {
  before = with_one_pallet()
  expect not after_editing(pallet => pallet.lots[0].cases = 11).cases_balance(before)
  expect not after_editing(pallet => pallet.lots.clear()).cases_balance(before)
  expect not after_editing(pallet => pallet.customer = "bo").cases_balance(before)
}

test "the rules refuse a history that's cut short or rewritten" {
  before = with_one_pallet()
  expect not after_editing(it => it.lots[0].history.steps.truncate(1)).keeps_histories(before)
  expect not after_editing(it => it.lots[0].history.steps[0].room = "chiller")
    .keeps_histories(before)
  expect not after_editing(it => it.lots[0].history.arrival.celsius = 0).keeps_histories(before)
  expect not Inventory().keeps_histories(before)
}

test "the rules refuse an unplaced move that's dropped, or that doesn't hold its cases" {
  before = with_one_pallet()
  var after = copy before
  expect after.add_unplaced_move("A", "shed", scan_at(3)) and after.keeps_histories(before)
  expect not before.keeps_histories(after)

  expect after.pallets.update("A", it => it.lots[0].has_late_scan = false)
  expect not after.keeps_histories(before)
}

test "the rules refuse a lot code that's overwritten, or a correction that's dropped or edited" {
  before = with_one_pallet()
  var after = copy before
  after.correct_code("A", Correction { code: "L2", at: scan_at(6).at, by: "dan", note: "Misread" })
  expect after.keeps_histories(before) and not before.keeps_histories(after)
  expect not after_editing(it => it.lots[0].history.arrival.code = "L2").keeps_histories(before)

  var edited = copy after
  expect edited.pallets.update("A", it => it.lots[0].corrections[0].code = "L3")
  expect not edited.keeps_histories(after)
}

// Pallet A has 10 cases that came by the dock, and 10 that never left the chiller.
fn with_two_lots() -> Inventory {
  var inventory = with_one_pallet()
  inventory.receive(arrives("B", 10, "chiller", 0))
  inventory.combine("A", "B", scan_at(6))
  inventory
}

test "the rules refuse a split that gives its cases a fresh arrival, or the other lot's past" {
  before = with_two_lots()
  var fair = copy before
  fair.split("A", Split { lot: "A", cases: 4, new_label: "C", new_lot: "new" }, scan_at(7))
  expect fair.keeps_histories(before)

  var fresh = copy fair
  fresh.pallets.put("C", arrives("C", 4, "chiller", 7))
  expect fresh.cases_balance(before) and not fresh.keeps_histories(before)

  var swapped = copy fair
  expect swapped.pallets.update("C", it => it.lots[0].history.steps[0].room = "chiller")
  expect not swapped.keeps_histories(before)
}

test "the rules refuse to move cases from a warm lot to a cool one, with a scan or without" {
  before = with_two_lots()
  var after = copy before
  if each(false, true) { after.move("A", "chiller", scan_at(7)) }
  expect after.pallets.update("A", pallet => {
    pallet.lots[0].cases -= 3
    pallet.lots[1].cases += 3
  })

  expect after.cases_balance(before) and not after.keeps_histories(before)
}

test "the rules refuse a pallet that's moved or relabeled without its lots" {
  before = with_one_pallet()
  expect after_editing(it => it.move("dock", scan_at(6))).lots_follow_pallets(before)
  expect not after_editing(it => it.last_scan.room = "dock").lots_follow_pallets(before)
  expect not after_editing(it => it = arrives("B", 10, "dock", 0)).lots_follow_pallets(before)
}

test "a pallet takes a hundred lots, and no more" {
  var inventory = with_one_pallet()
  for number in 2..=101 { inventory.receive(arrives("P{number}", 1, "chiller", 0)) }
  for number in 2..=100 { inventory.combine("A", "P{number}", scan_at(6)) }
  expect inventory.combine("A", "P101", scan_at(6)) fails Refusal.too_many_lots
}
