// The server's clock is set back, or runs ahead and is put right.
import json
import server/scenarios { day, kill, move_clock, start, stored_rows, wait }
import /src/main { has_checkpoint, with_server }
import /src/product { Profile }
import /src/samples { milk }
import /src/units
import ./helpers/clients { send_late_reading, send_reading, send_readings_ago }
import ./helpers/replies { codes_on, refusal, timeline_of }
import ./helpers/site {
  Site, correct, delivery, move_now, open_mistyped_site, open_readme_site, open_site, readme_milk,
  upload_missed_move,
}
import ./helpers/times { start_of_minute }

with scenarios

// ## Tables, holds and corrections

test "tables that are set after the clock has gone back replace those from before" {
  with_server(() => {
    site = open_site()
    move_clock(2h)
    lax = json.encode(Profile { ..milk, max_unmonitored_minutes: 10_000 })
    expect site.manager.put("/products/milk", lax).status() == 200

    move_clock(-2h)
    expect site.manager.put("/products/milk", json.encode(milk)).status() == 200
    site.receive("A", "chiller")
    wait(3h)
    expect site.plan() == "ship, hold A"
  })
}

test "setting the clock back doesn't let an old release cover a new unplaced move" {
  with_server(() => {
    site = open_readme_site()
    _ = upload_missed_move(site)
    expect site.manager.post("/pallets/P5/release", site.review("P5")).json_at("holds") == "[]"
    move_clock(-10m)
    expect move_now(site.driver, "P5", "dock").status() == 202
    wait(11m)
    expect site.holds("P5") == `["late_scan"]`
  })
}

test "setting the clock back doesn't end a recall, or bring one back" {
  with_server(() => {
    site = open_readme_site()
    site.receive_ago("A", "chiller", 600)
    _ = site.recall("R1", "L77")
    move_clock(-1h)
    expect refusal(site.driver.post("/pallets/A/ship", "")) == "409 held"
    _ = site.lift("R1")
    move_clock(-1h)
    expect site.holds("A") == "[]"
  })
}

test "corrections are listed in the order they were made, even if the clock was set back" {
  with_server(() => {
    site = open_mistyped_site(["P1"])
    expect correct(site.driver, "P1", "L17").status() == 200
    move_clock(-1h)
    expect correct(site.driver, "P1", "L77").status() == 200

    expect codes_on(site.driver, "P1") == "L77: L71 to L17 by dan, L17 to L77 by dan"
    expect timeline_of(site.driver, "P1").code_corrections is [first, second]
      and second.at < first.at
  })
}

// ## Which checkpoints are dropped

// A lot with no checkpoint is worked out from its arrival, while other writes wait.
test "a live reading drops no checkpoint after the clock is set back two hours" {
  with_server(() => {
    site = open_site()
    site.receive("A", "chiller")
    wait(8 * day + 70m)
    expect has_checkpoint()

    move_clock(-2h)
    send_reading(site.chiller, 2)
    expect has_checkpoint()
  })
}

type Write = reading | refused_reading | scan | tables

test "a write drops a checkpoint only if it changes a minute that was counted" {
  (write, set_back, late) = (each(Write.all), each(2h, 6 * day, 8 * day), each(0s, 1h, 167h))
  with_server(() => {
    site = open_site()
    site.receive("A", "chiller")
    wait(8 * day + 70m)
    counted_until = start_of_minute(24 * 60)

    move_clock(-set_back)
    now = start_of_minute(8 * 24 * 60 + 70) - set_back
    reply = match write {
      :reading => send_late_reading(site.dock, 2, now - late)
      :refused_reading => send_late_reading(site.dock, -127, now - late)
      :scan => site.driver.post("/pallets", delivery("B", "dock").put("at", now - late).finish())
      :tables => site.manager.put("/products/milk", json.encode(Profile { ..milk, base_rate: 2 }))
    }

    earliest_change = if write is :reading | :scan { now - late } else { now }
    expect reply.status() == if write == :scan { 201 } else { 200 }
    expect has_checkpoint() == (earliest_change >= counted_until)
  })
}

// ## A clock that ran ahead

test "readings still count after the server's clock has jumped ahead and back" {
  with_server(() => {
    site = open_site()
    site.receive("A", "chiller")
    move_clock(20 * day)
    wait(10m)
    expect has_checkpoint()

    move_clock(-20 * day)
    send_reading(site.chiller, 2)
    wait(21 * day)
    expect site.ann.get("/pallets/A").int_at("lots.0.unmonitored_minutes") == 21 * 24 * 60 + 10 - 15
    expect has_checkpoint()
  })
}

// Each pallet has 1,000 cases, and then one is split off it again and again.
fn Site.receive_and_pick(self, pallets: Int, picks: Int) {
  for number in 0..pallets {
    @receive_ago("P{number}", "chiller", 600, cases: 1_000)
    for pick in 0..picks { @split("P{number}", "P{number}-{pick}", 1) }
  }
}

// The clock goes 20 days ahead for a minute, in which nothing is sent, and returns to where it was.
fn run_ahead_and_back(restarts: Bool) {
  move_clock(20 * day)
  wait(1m)
  expect has_checkpoint()
  if restarts { kill() }
  move_clock(-20 * day - 1m)
  if restarts { start([]) }
}

// P0's shelf life, its unmonitored minutes and its holds.
fn Site.first_pallet(self) -> Text {
  pallet = @ann.get("/pallets/P0")
  ["shelf_life_left_minutes", "lots.0.unmonitored_minutes", "holds"]
    .map(path => pallet.json_at(path))
    .join(" ")
}

fn Site.expect_to_carry_on(self) {
  send_reading(@chiller, 3)
  send_readings_ago(@chiller, 3, [156 * 60])
  expect @first_pallet() == "19560.000 0 []"
  expect move_now(@driver, "P1", "dock").status() == 200
  expect @driver.post("/pallets/P2/ship", "").status() == 200
  expect @manager.post("/pallets/P3/discard", `{"note":"Crushed."}`).status() == 200
  @receive("N", "chiller")
  tables = json.encode(Profile { ..readme_milk, lag_minutes: 100 })
  expect @manager.put("/products/milk", tables).status() == 200
}

// A scene has less CPU time than the built server, so this is large enough to use it up.
test "a large warehouse carries on once a clock that ran ahead is put right" {
  set_time_limit(10m)
  with_server(() => {
    site = open_readme_site()
    site.receive_and_pick(40, 100)
    run_ahead_and_back(restarts: false)
    site.expect_to_carry_on()
  })
}

test "once a clock that ran ahead is put right, totals are as if it never had been" {
  restarts = each(false, true)
  with_server(() => {
    site = open_readme_site()
    site.receive_and_pick(4, 3)
    run_ahead_and_back(restarts)
    site.expect_to_carry_on()
    site.keep_chilled(0, 13 * 24 * 60)
    expect site.first_pallet() == "840.000 0 []"
  })
}

// ## New checkpoints for old stock

// The minutes that the saved checkpoints have reached, counted from the scene's first.
fn checkpoint_minutes() -> List<Int> {
  stored_rows("inventory.pallets").filter_map(row => {
    until = try json.parse(row.value).at("lots").item(0).at("checkpoint").at("until").opt_int()
    until - units.minute_of(start_of_minute(0))
  })
}

// Without them, it would be worked out from its arrival until the clock had caught up.
test "old stock soon has checkpoints again, even if the server is killed meanwhile" {
  with_server(() => {
    site = open_site()
    for label in ["A", "B", "C"] { site.receive(label, "chiller") }
    wait(10 * day)
    run_ahead_and_back(restarts: false)
    expect checkpoint_minutes() == List.filled(3, (23 * 24 - 1) * 60)

    simulate(
      only: [:crash],
      () => _ = site.chiller.post("/readings", `{"readings":[{"celsius":2}]}`),
    )
    send_reading(site.chiller, 2)
    wait(10s)
    expect checkpoint_minutes() == List.filled(3, (3 * 24 - 1) * 60)
  })
}

test "old stock soon has checkpoints again after a reading while the clock was behind" {
  with_server(() => {
    site = open_site()
    for label in ["A", "B", "C"] { site.receive(label, "chiller") }
    wait(10 * day)
    move_clock(-30 * day)
    send_reading(site.chiller, 2)
    move_clock(30 * day)
    wait(2m)
    expect checkpoint_minutes().map(minute => minute / 60) == List.filled(3, 3 * 24 - 1)
  })
}
