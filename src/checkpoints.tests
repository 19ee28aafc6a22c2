import ./access
import ./assessing { Condition, condition_of }
import ./climate
import ./samples { arrives, scan_at, warehouse }
import ./state { Person }
import ./units { Minute }

const week = 7 * 24 * 60

// The pallet was released in minute 200, so a checkpoint can fall on either side of that.
fn with_a_pallet() -> State {
  var state = warehouse()
  state.people.insert("dee", Person { name: "dee", role: :dispatcher })
  state.inventory.receive(arrives("A", 10, "dock", 100))
  state.inventory.move("A", "shed", scan_at(150))
  state.inventory.release("A", [:unmonitored], [900], ["A"], scan_at(200))
  state.inventory.move("A", "chiller", scan_at(210))
  state
}

fn State.pallet(self) -> Pallet {
  @inventory.pallet(access.permit(self, "dee", :see_pallets), "A")
}

fn State.condition(self, now: Minute) -> Condition { condition_of(self, @pallet(), now) }

fn State.save_checkpoint(edit self, until: Minute, label: Str = "A") {
  var tx = saved_state.fake_tx("", start_of(until) + age)
  advance(edit self, edit tx, label)
}

test "a checkpoint changes no answer, wherever it falls" {
  var state = with_a_pallet()
  until = each(101, 150, 199, 200, 201, 210, 700)
  state.save_checkpoint(until)
  expect state.pallet().lots[0].checkpoint?.until == until
  for now in [120, 200, 205, 1_000] {
    expect state.condition(now) == with_a_pallet().condition(now)
  }
}

// The shed turns out to have been measured while the pallet was there.
fn State.report_late(edit self) {
  @inventory.reopen(150)
  for minute in 150..210 by 15 { climate.record(edit @readings, "shed", "c", minute, 12) }
}

// The pallet's condition, by each way that a route can get it.
fn State.conditions(self, now: Minute) -> List<Condition> {
  viewer = access.permit(self, "dee", :see_pallets)
  var pallets: List<Pallet> = [@pallet()], assessor = Assessor(self)
  for code in [some("L1"), none] {
    pallets.append(@inventory.page(viewer, :stored, none, code, "", 10).items)
  }

  @inventory.each_stored(viewer, none, pallet => pallets.push(pallet))
  pallets.map(pallet => assessor.assess(pallet, now))
}

test "a stale checkpoint changes no answer while it waits to be dropped, however long that is" {
  var state = with_a_pallet(), plain = with_a_pallet()
  state.inventory.receive(arrives("B", 10, "chiller", 100))
  state.save_checkpoint(700)
  state.report_late()
  plain.report_late()
  expect state.inventory.find_stale() == "A"

  // Another pallet's checkpoint falls due, and would make the stale one's minutes final.
  state.save_checkpoint(800, "B")
  state.inventory.discard("B", scan_at(900))
  expect state.conditions(1_000) == plain.conditions(1_000)

  state.inventory.drop_stale("A")
  expect state.inventory.find_stale() is none
  state.save_checkpoint(800)
  expect state.pallet().lots[0].checkpoint?.until == 800
  expect state.conditions(1_000) == plain.conditions(1_000)
}

test "checkpoints are due daily, until they reach the end of the history" {
  var state = with_a_pallet()
  expect next_due(state.pallet()) == start_of(100 + week + 25 * 60)
  state.inventory.discard("A", scan_at(5_000))
  state.save_checkpoint(4_999)
  expect next_due(state.pallet()) == start_of(4_999 + week + 25 * 60)
  state.save_checkpoint(6_000)
  expect next_due(state.pallet()) is none
}
