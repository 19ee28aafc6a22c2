// These tests break `State.rules` on purpose. The routes never do, so nothing else would notice if
// a rule were weakened or removed.
import ./assessing { Assessor }
import ./pallet { Pallet, Step }
import ./product { Profile, Revision }
import ./recall { Recall }
import ./samples { arrives, decision, milk, recall_of, scan_at, warehouse }

// Returns the rule that this edit breaks. In minute 100, pallet A is held, and B isn't.
fn broken_rule(
  make_edit: fn(edit State),
  now: Int = 100,
  checkpoint: Int? = none,
  role: Role = :quality_manager,
  recalled: Str = "L2",
) -> Text? {
  var before = warehouse()
  before.people.insert("dan", Person { name: "dan", role })
  before.inventory.receive(arrives("A", 10, "shed", 0))
  before.inventory.receive(arrives("B", 10, "chiller", 0))
  before.recalls.insert("open", recall_of(recalled))
  before.recalls.insert("lifted", Recall { ..recall_of("L1"), lifted: decision() })
  if checkpoint is some(until) {
    unedited = copy before
    var assessor = Assessor(unedited)
    before.inventory.set_checkpoints("B", until, edit assessor)
  }

  var after = copy before, tx = saved_state.fake_tx("dan", scan_at(now).at)
  make_edit(edit after)
  saved_state.run_rules(before, after, edit tx)
  (tx.broken_rule?.text()).map(line => copy Str(line))
}

test "a held pallet doesn't ship, even if a route overlooks the hold" {
  expect broken_rule(state => state.inventory.ship("B", [], scan_at(100))) is none
  expect broken_rule(state => state.inventory.ship("A", [], scan_at(100))) is not none
}

test "a pallet doesn't ship while a recall covers it, even if a route overlooks that" {
  expect broken_rule(state => state.inventory.ship("B", [], scan_at(100)), recalled: " l1")
    == "a held pallet doesn't ship"
}

test "a pallet doesn't come in with a made-up past, or in another room than its lot" {
  var pallet = arrives("C", 10, "dock", 90)
  expect broken_rule(state => state.inventory.receive(pallet)) is none

  elsewhere = Pallet { ..pallet, last_scan: Step { ..pallet.last_scan, room: "chiller" } }
  expect broken_rule(state => state.inventory.receive(elsewhere)) == "a lot is where its pallet is"

  pallet.move("chiller", scan_at(95))
  expect broken_rule(state => state.inventory.receive(pallet)) == "cases keep their history"
}

fn revise(edit state: State, from: Int) {
  revision = Revision { from, profile: Profile { ..milk, base_rate: 0 } }
  expect state.products.update("milk", product => product.revisions.push(revision))
}

test "nothing that histories are worked out from is rewritten" {
  expect broken_rule(state => revise(edit state, 100)) is none
  expect broken_rule(state => revise(edit state, 99)) is not none
  expect broken_rule(state => state.products.remove("milk")) is not none
  expect broken_rule(state => state.rooms.remove("dock")) is not none
}

const week = 7 * 24 * 60

fn report(edit state: State, minute: Int) {
  climate.record(edit state.readings, "dock", "a", minute, 21)
}

test "no reading or scan is added to a minute that's final, or that hasn't come" {
  // The last two have a checkpoint from before the clock was set back.
  (now, checkpoint, minute, is_open) = each<(Int, Int?, Int, Bool)>(
    (100, none, 100, true),
    (100, none, 101, false),
    (week + 30, none, 30, true),
    (week + 31, none, 30, false),
    (100, 50, 50, true),
    (100, 50, 49, false),
  )

  reading = broken_rule(state => report(edit state, minute), now, checkpoint)
  scan = broken_rule(state => state.inventory.move("B", "dock", scan_at(minute)), now, checkpoint)
  if is_open {
    expect reading is none and scan is none
  } else {
    expect reading == "readings are only added, and not to final minutes"
    expect scan == "scans aren't added to final minutes"
  }
}

test "a reading isn't removed or made colder" {
  key: (Text, Int, Text) = ("dock", 0, "a")
  rule = "readings are only added, and not to final minutes"
  expect broken_rule(state => state.readings.remove(key)) == rule
  slot = each<i16?>(none, 1_999)
  expect broken_rule(state => _ = state.readings.update(key, row => row.hundredths[15] = slot))
    == rule
}

test "new tables don't apply to minutes that a checkpoint has counted" {
  expect broken_rule(state => revise(edit state, 100), checkpoint: 100) is none
  expect broken_rule(state => revise(edit state, 100), checkpoint: 101) is not none
}

test "only the quality manager can end a hold, even if a route forgets to ask" {
  role = each<Role>(:quality_manager, :admin, :dispatcher, :driver)
  expected: Text? = if role == :quality_manager {
    none
  } else {
    "only the quality manager releases pallets or sets tables"
  }

  expect broken_rule(
    state => state.inventory.release("A", [:unmonitored], [400], ["A"], scan_at(100)),
    role: role,
  ) == expected
  expect broken_rule(state => revise(edit state, 100), role: role) == expected
}

fn edit_recall(edit state: State, id: Str, change: fn(edit Recall)) {
  expect state.recalls.update(id, change)
}

test "only the quality manager opens or lifts a recall, even if a route forgets to ask" {
  role = each<Role>(:quality_manager, :admin, :dispatcher, :driver)
  expected: Text? = if role == :quality_manager {
    none
  } else {
    "only the quality manager opens or lifts recalls"
  }

  expect broken_rule(state => state.recalls.insert("new", recall_of("L3")), role: role) == expected
  expect broken_rule(
    state => edit_recall(edit state, "open", it => it.lifted = decision()),
    role: role,
  ) == expected
}

test "a recall isn't removed, narrowed or opened again" {
  rule = "a recall is only opened or lifted"
  expect broken_rule(state => state.recalls.remove("open")) == rule
  expect broken_rule(state => edit_recall(edit state, "open", it => it.customer = "bo")) == rule
  expect broken_rule(state => edit_recall(edit state, "lifted", it => it.lifted = none)) == rule
}

test "only an admin gives out roles" {
  manager = Person { name: "dan", role: :quality_manager }
  expect broken_rule(state => state.people.put("dan", manager), role: :driver)
    == "only an admin gives out roles"
}
