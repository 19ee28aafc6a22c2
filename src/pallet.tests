import ./samples { arrives, scan_at }

fn Lot.route(self) -> Text {
  @history.steps.map(step => "{step.event.name} {step.pallet} {step.room}").join(", ")
}

test "cases keep their route through a split and a combination" {
  var first = arrives("A", 10, "dock", 0), second = arrives("B", 5, "chiller", 0)
  var part = first.split(0, 4, "C", "new", scan_at(5))
  part.move("chiller", scan_at(6))
  second.combine(edit part, scan_at(7))

  expect [first, second, part].map(it => it.cases()) == [6, 9, 0]
  expect first.lots[0].route() == "received A dock, split A dock"
  expect second.lots[0].route() == "received B chiller, combined B chiller"
  expect second.lots[1].route()
    == "received A dock, split C dock, moved C chiller, combined B chiller"
  expect part.move("dock", scan_at(8)) fails :gone

  expect second.find_lot(none) fails :lot_needed
  expect second.find_lot("A") fails :no_such_lot
  whole = second.split(second.find_lot("new"), 4, "D", "unused", scan_at(9))
  expect whole.lots[0].id == "new" and second.lots.map(lot => lot.id) == ["B"]
}

test "a scan that can't have happened is refused" {
  var pallet = arrives("A", 10, "dock", 10)
  expect pallet.move("chiller", scan_at(9)) fails :out_of_order
  expect pallet.split(0, 11, "B", "new", scan_at(10)) fails :too_few_cases
  expect pallet.split(0, 10, "B", "new", scan_at(10)) fails :nothing_left

  var same = copy pallet, elsewhere = arrives("B", 1, "chiller", 0)
  var later = arrives("B", 1, "dock", 11)
  var foreign = Pallet { ..arrives("B", 1, "dock", 0), customer: "bo" }
  var cheese = Pallet { ..arrives("B", 1, "dock", 0), product: "cheese" }
  expect pallet.combine(edit same, scan_at(10)) fails :same_pallet
  expect pallet.combine(edit elsewhere, scan_at(10)) fails :different_rooms
  expect pallet.combine(edit later, scan_at(10)) fails :out_of_order
  expect pallet.combine(edit foreign, scan_at(10)) fails :different_goods
  expect pallet.combine(edit cheese, scan_at(10)) fails :different_goods
  expect pallet == arrives("A", 10, "dock", 10)
}
