// These tests break `State.rules` on purpose. The routes never do, so nothing else would notice if
// a rule were weakened or removed.
import ./pallet { Pallet, Step }
import ./product { Profile, Revision }
import ./samples { arrives, milk, scan_at, warehouse }

// Returns the rule that this edit breaks, in minute 100. Pallet A is then held, and B isn't.
fn broken_rule(make_edit: fn(edit State)) -> Text? {
  var before = warehouse()
  before.inventory.receive(arrives("A", 10, "shed", 0))
  before.inventory.receive(arrives("B", 10, "chiller", 0))
  var after = copy before, tx = saved_state.fake_tx("dan", scan_at(100).at)
  make_edit(edit after)
  saved_state.run_rules(before, after, edit tx)
  (tx.broken_rule?.text()).map(line => copy Str(line))
}

test "a held pallet doesn't ship, even if a route overlooks the hold" {
  expect broken_rule(state => state.inventory.ship("B", [], scan_at(100))) is none
  expect broken_rule(state => state.inventory.ship("A", [], scan_at(100))) is not none
}

test "a pallet doesn't come in with a made-up past, or in another room than its lot" {
  var pallet = arrives("C", 10, "dock", 90)
  expect broken_rule(state => state.inventory.receive(pallet)) is none

  elsewhere = Pallet { ..pallet, last_scan: Step { ..pallet.last_scan, room: "chiller" } }
  expect broken_rule(state => state.inventory.receive(elsewhere)) == "a lot is where its pallet is"

  pallet.move("chiller", scan_at(95))
  expect broken_rule(state => state.inventory.receive(pallet)) == "cases keep their history"
}

fn revise(edit state: State, from: Int) {
  revision = Revision { from, profile: Profile { ..milk, base_rate: 0 } }
  expect state.products.update("milk", product => product.revisions.push(revision))
}

test "nothing that histories are worked out from is rewritten" {
  expect broken_rule(state => revise(edit state, 100)) is none
  expect broken_rule(state => revise(edit state, 99)) is not none
  expect broken_rule(state => state.products.remove("milk")) is not none
  expect broken_rule(state => state.rooms.remove("dock")) is not none
}

test "only an admin gives out roles" {
  manager = Person { name: "dan", role: :quality_manager }
  expect broken_rule(state => state.people.put("dan", manager)) is not none
}
