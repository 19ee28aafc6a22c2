// These tests run the real server on a simulated network, disk and clock.
import json
import tasks
import time
import server/access_test
import server/request_search
import server/scenarios { Reply, TestClient, day, kill, move_clock, start, stored_rows, wait }
import server/two_worlds
import ./inventory { Count }
import ./model {
  Case, Food, Load, LotCode, Model, Owner, Place, Reading, Recall, Sensor, Tables, Time, Totals,
}
import ./product { Band, Life, Profile, WarmthLimit }
import ./samples { milk }
import ./scenes/helpers/clients {
  add_customer, add_person, add_sensor, admin_settings, hire, log_in, send_reading, with_key,
}
import ./scenes/helpers/replies { codes_on, covered_lots, covered_text, listed, lot_ids, refusal }
import ./scenes/helpers/site {
  Site, correct, delivery, new_recall, open_mistyped_site, open_readme_site, open_site, send_split,
}
import ./scenes/helpers/times { ago, is_in_minute, start_of_minute }
import ./timeline { Timeline }
import ./units

pub fn with_server(scene: fn()) { scenarios.run(main, settings: admin_settings, scene) }

pub fn restart() {
  kill()
  start([])
}

test "a customer reads their own pallets' histories, and nobody else's" with scenarios {
  with_server(() => {
    site = open_site()
    bo = add_customer(site.admin, "bo")
    site.receive("A", "dock")
    site.receive("B", "chiller", "bo")
    site.pass(5)
    _ = site.driver.post("/pallets/A/move", `{"room":"chiller"}`)
    site.pass(5)

    history = site.ann.get("/pallets/A/history?from=2027-03-01T09:04:00Z")
    expect history.text_at("lots.0.stays.0.room") == "dock"
    expect history.json_at("lots.0.stays.0.shelf_life_used_minutes") == "30.000"
    expect history.int_at("lots.0.points.size") == 6
    expect history.json_at("lots.0.points.0.celsius") == "20.00"
    expect not history.contains(`"by"`)
    expect site.manager.get("/pallets/A/history").text_at("lots.0.stays.0.by") == "dan"

    for path in ["/pallets/A", "/pallets/A/history", "/pallets?customer=ann"] {
      expect site.ann.get(path).status() == 200
      expect bo.get(path).status() == 404 and bo.get(path).body == bo.get("/pallets/Z").body
    }

    expect bo.get("/pallets").int_at("items.size") == 1
    cursor = site.dispatcher.get("/pallets?limit=1").text_at("next")
    expect site.dispatcher.get("/pallets?limit=1&cursor={cursor}").text_at("items.0.label") == "B"
    expect site.dispatcher.get("/pallets?customer=bo").int_at("items.size") == 1
  })
}

pub fn has_checkpoint() -> Bool { stored_rows().any(row => row.value.contains("life_used")) }

// ## Late moves

// Starts the server on this data folder, with Sam as a new admin.
pub fn with_saved_data(folder: [(Str, [u8])], scene: fn()) {
  paths = folder.map(((name, _)) => "data/{name}")
  files = List.filled_by(paths.size, i => (paths[i][..], folder[i].1))
  settings = ["ADMIN_NAME=sam", "ADMIN_PASSWORD=sam password"]
  scenarios.run(main, settings: settings, files: files, scene)
}

// ## Who may do what

test "each role may do its own job, and no other" with scenarios {
  with_server(() => {
    site = open_site()
    people = [
      ("admin", site.admin),
      ("manager", site.manager),
      ("dispatcher", site.dispatcher),
      ("driver", site.driver),
      ("customer", site.ann),
    ]
    routes = [
      ("GET", "/people", "", "admin"),
      ("POST", "/people", `{"name":"eve","password":"eve password","role":"driver"}`, "admin"),
      ("DELETE", "/people/nobody", "", "admin"),
      ("POST", "/customers", `{"id":"bo","name":"Bo"}`, "admin"),
      ("POST", "/rooms", `{"id":"shed","kind":"storage","assumed_celsius":2}`, "admin"),
      ("GET", "/rooms/dock/sensors", "", "admin"),
      ("POST", "/rooms/dock/sensors", `{"label":"a"}`, "admin"),
      ("DELETE", "/rooms/dock/sensors/none", "", "admin"),
      ("GET", "/customers", "", "admin manager dispatcher driver"),
      ("GET", "/rooms", "", "admin manager dispatcher driver"),
      ("GET", "/rooms/dock/air", "", "admin manager dispatcher driver"),
      ("GET", "/products", "", "admin manager dispatcher driver"),
      ("PUT", "/products/milk", json.encode(milk), "manager"),
      ("POST", "/pallets", delivery("A", "dock").finish(), "driver"),
      ("POST", "/pallets/A/move", `{"room":"dock"}`, "driver"),
      ("POST", "/pallets/A/split", `{"new_label":"B","cases":1}`, "driver"),
      ("POST", "/pallets/A/combine", `{"other_label":"B"}`, "driver"),
      ("GET", "/dispatch", "", "manager dispatcher"),
      ("POST", "/pallets/A/release", `{"lots":[],"note":"Fine."}`, "manager"),
      ("POST", "/pallets/A/ship", "", "dispatcher driver"),
      ("POST", "/pallets/A/discard", `{"note":"Sour."}`, "manager"),
      ("POST", "/pallets/A/correct_code", `{"lot_code":"L2","note":"Misread"}`, "manager driver"),
      ("POST", "/recalls", new_recall("R1", "L77", "ann"), "manager"),
      ("GET", "/recalls", "", "admin manager dispatcher driver"),
      ("GET", "/recalls/R1", "", "admin manager dispatcher driver"),
      ("POST", "/recalls/R1/lift", `{"note":"Cleared."}`, "manager"),
    ]

    for (method, path, body, allowed) in routes {
      for (role, client) in people {
        expect (client.call(method, path, body).status() == 403) == not allowed.contains(role)
      }

      expect site.dock.call(method, path, body).status() == 401
    }
  })
}

// Staff are shared by all customers, so they're hired before any customer is set up.
fn with_site(scene: fn()) {
  with_server(() => {
    open_site().pass(1)
    scene()
  })
}

// A company with a login, and pallets that have been through each kind of scan.
fn set_up_customer(name: Str) -> access_test.Customer {
  (admin, manager, driver) = (log_in("root"), log_in("quinn"), log_in("dan"))
  (id, company) = ("{name}-co", add_customer(admin, "{name}-co"))
  spare_id = add_person(admin, "{name}-spare", "customer", id).text_at("id")
  for label in ["{name}-1", "{name}-2", "{name}-3"] {
    expect driver.post("/pallets", delivery(label, "dock", id).finish()).status() == 201
  }

  _ = send_split(driver, "{name}-1", "{name}-4", 2, minutes_ago: -2)
  _ = driver.post(
    "/pallets/{name}-2/combine",
    json.object().put("other_label", "{name}-3").finish(),
  )
  _ = driver.post("/pallets/{name}-2/move", `{"room":"chiller"}`)
  _ = driver.post("/pallets/{name}-4/ship", "")
  unmonitored = delivery("{name}-5", "dock", id).put("at", "2027-03-01T08:00:00Z")
  lot = driver.post("/pallets", unmonitored.finish()).text_at("lots.0.id")
  review = json.object().put("lots", [lot]).put("note", "Probed for {name}.").finish()
  expect manager.post("/pallets/{name}-5/release", review).status() == 200
  missed = ago(json.object().put("room", "chiller"), 30)
  expect driver.post("/pallets/{name}-5/move", missed).status() == 202
  for recall in [new_recall("{name}-r1", "{id} lot"), new_recall("{name}-r2", "{id} old", id)] {
    expect manager.post("/recalls", recall).status() == 201
  }

  expect manager.post("/recalls/{name}-r1/lift", `{"note":"Cleared."}`).status() == 200
  expect correct(driver, "{name}-1", "{id} corrected").status() == 200
  _ = company.get("/pallets/{name}-2/history")
  _ = manager.put("/products/milk", json.encode(milk))
  for role in ["quality_manager", "dispatcher"] { _ = add_person(admin, "{name}-{role}", role) }
  passwords =
    json.object().put("password", "{name}-driver password").put("new_password", "a new password")
  _ = hire(admin, "{name}-driver", "driver").post("/password", passwords.finish())
  sensor = add_sensor(admin, "dock")
  send_reading(sensor, 20)
  expect sensor.post("/readings", `{"readings":[{"celsius":19},{"celsius":18}]}`).status() == 200
  access_test.Customer {
    people: [company],
    staff: [admin, manager, driver, sensor],
    staff_only: [
      "/people/*", "/customers", "/rooms/*", "/products/*", "/readings", "/dispatch",
      "/recalls/*", "POST /pallets/*",
    ],
    leavers: [(log_in("{name}-spare"), admin.new_request("DELETE", "/people/{spare_id}", ""))],
  }
}

// This finds each route by itself, and fails if one customer can see or change another's data.
test "each route keeps customers apart" with scenarios {
  set_time_limit(5m)
  access_test.run(with_site, set_up_customer)
}

// This runs with another customer's pallets and without them, and fails if Ann is sent one
// different byte. She has pallets from before theirs and after, with labels on both sides of
// theirs.
test "a customer's replies, cursors and refusals don't depend on another's pallets" with scenarios {
  set_time_limit(5m)
  name = each("al", "bo")  // These come before her and after her in the index.
  two_worlds.run(with_server, worlds => {
    site = open_site()
    other = add_customer(site.admin, name)
    site.receive("A", "dock")
    move_clock(-1m)  // An id that's made from the time becomes a counter while the clock is behind.
    their_page = worlds.secretly(owner: other, outsiders: [site.ann], () => {
      for label in ["B1", "B2", "B3"] { site.receive(label, "dock", name) }
      expect site.driver.post("/pallets/B1/combine", `{"other_label":"B2"}`).status() == 200
      expect site.driver.post("/pallets/B3/ship", "").status() == 200
      expect site.driver.post("/pallets/B1/move", `{"room":"chiller"}`).status() == 200
      site.receive("B4", "dock", name)
      for label in ["B5", "E"] { _ = site.receive_lot(label, name, "milk", "ann lot", 10) }
      other.get("/pallets?limit=1")
    })

    site.receive("C", "dock")
    site.split("C", "D", 3)
    wait(2m)

    var cursor = ""
    for _ in 0..2 {
      cursor = site.ann.get("/pallets?limit=1&cursor={cursor}").text_at("next")
    }

    expect site.ann.get("/pallets?limit=1&cursor={cursor}").json_at("next") == "null"
    expect listed(site.ann, "/pallets?limit=1&lot_code=ann+lot") == "A C D"
    worlds.also_get([
      "/pallets?lot_code={name}+lot",
      "/pallets?limit=1&cursor={their_page.text_at("next")}",
      "/pallets?status=emptied",
      "/pallets?status=shipped",
    ])
  })
}

// This sends thousands of generated requests, and fails if one breaks a rule in state.stet, causes
// a panic or gets a 500.
test "no sequence of requests breaks a rule" (seed: request_search.Seed) with scenarios {
  set_time_limit(5m)
  request_search.run(with_site, seed, set_up_customer)
}

// ## Races and failures

test "drivers who split one pallet at once can't take the same cases" with scenarios {
  with_server(() => {
    site = open_site()
    site.receive("A", "dock")
    statuses = simulate(
      only: [],
      () => tasks.map_index(
        3,
        i => send_split(with_key(site.driver, "k{i}"), "A", "S{i}", 4).status(),
      ),
    )
    expect statuses.sorted() == [201, 201, 409]
    expect site.ann.get("/pallets/A").int_at("cases") == 2
    expect site.ann.get("/stock").int_at("stock.0.stored") == 10
  })
}

test "held cases don't leave on a pallet that ships as they're added to it" with scenarios {
  with_server(() => {
    site = open_site()
    site.receive("A", "dock")
    wait(31m)
    site.receive("B", "dock")
    statuses = simulate(only: [], () => tasks.map_index(2, i => match i {
      0 => site.dispatcher.post("/pallets/B/ship", "").status()
      else => site.driver.post("/pallets/B/combine", `{"other_label":"A"}`).status()
    }))

    expect statuses.sorted() == [200, 409]
    expect site.ann.get("/stock").int_at("stock.0.shipped")
      == if statuses[0] == 200 { 10 } else { 0 }
  })
}

test "a move that two scanners upload as its pallet ships is kept once, and holds what's left"
    with scenarios {
  with_server(() => {
    site = open_readme_site()
    site.receive_ago("A", "chiller", 600)
    site.split("A", "B", 12, minutes_ago: 100)
    statuses = simulate(only: [], () => tasks.map_index(3, i => match i {
      0 => site.dispatcher.post("/pallets/B/ship", "").status()
      else => site.move_ago("A", "dock", 400).status()
    }))

    expect statuses[1..].sorted() == [202, 409]
    expect site.unplaced("A") == [(36, 1)] and site.unplaced("B") == [(12, 1)]
    expect site.plan() == if statuses[0] == 200 { "ship, hold A" } else { "ship, hold A B" }
  })
}

test "pallets that ship as they're recalled are either held or reported as shipped" with scenarios {
  with_server(() => {
    site = open_site()
    for label in ["A", "B"] { site.receive(label, "chiller") }
    replies = simulate(only: [], () => tasks.map_index(4, i => match i {
      0 => site.dispatcher.post("/pallets/A/ship", "")
      1 => send_split(with_key(site.driver, "k1"), "A", "S1", 4)
      else => site.recall("R1", "ann lot")
    }))

    expect replies[2..].map(reply => reply.status()).sorted() == [201, 409]
    opened = replies[if replies[2].status() == 201 { 2 } else { 3 }]
    shipped = if replies[0].status() == 200 { replies[0].int_at("cases") } else { 0 }
    for report in [opened, site.driver.get("/recalls/R1")] {
      expect report.int_at("cases.shipped") == shipped
      expect report.int_at("cases.stored") == 20 - shipped
    }

    expect site.plan().starts_with("ship, hold")
  })
}

test "cases that are split, shipped and recalled as they're corrected end up with one code"
    with scenarios {
  with_server(() => {
    site = open_mistyped_site(["A"])
    site.split("A", "B", 12)
    statuses = simulate(only: [], () => tasks.map_index(5, i => match i {
      0 => correct(site.driver, "A", "L77").status()
      1 => correct(site.driver, "B", "L77").status()
      2 => site.recall("R1", "L71").status()
      3 => site.dispatcher.post("/pallets/B/ship", "").status()
      else => send_split(with_key(site.driver, "k1"), "A", "S1", 4).status()
    }))

    // Either the recall came first and still holds the cases, or just one correction was made.
    is_corrected = statuses[..2].has(200)
    expect statuses[..2].sorted() == if is_corrected { [200, 409] } else { [409, 409] }
    for label in ["A", "B", "S1"] {
      expect codes_on(site.driver, label)
        == if is_corrected { "L77: L71 to L77 by dan" } else { "L71" }
    }

    expect site.holds("A") == if is_corrected { "[]" } else { `["recalled"]` }
  })
}

test "whatever fails, a correction reaches all of its cases or none, and a retry is safe"
    with scenarios {
  with_server(() => {
    site = open_site()
    site.receive("A", "dock")
    site.split("A", "B", 4)
    driver = with_key(site.driver, "correction")
    reply = simulate(() => correct(driver, "A", "L77"))

    corrected = "L77: ann lot to L77 by dan"
    expect codes_on(site.driver, "A") == codes_on(site.driver, "B")
    if reply.end is :status(200) { expect codes_on(site.driver, "B") == corrected }
    expect correct(driver, "A", "L77").status() == 200 and codes_on(site.driver, "B") == corrected
  })
}

// This runs many times, with a crash, a power loss, a full disk or a failed sync at each write.
test "whatever fails, cases balance, what was acknowledged is kept, and a retry is safe"
    with scenarios {
  with_server(() => {
    site = open_site()
    site.receive("A", "dock")
    replies = simulate(() => tasks.map_index(3, i => match i {
      2 => site.dock.post("/readings", `{"readings":[{"celsius":7}]}`)
      else => send_split(with_key(site.driver, "k{i}"), "A", "S{i}", 3)
    }))

    expect site.ann.get("/stock").int_at("stock.0.stored") == 10
    for i in 0..2 {
      if replies[i].end is :status(201) {
        expect site.ann.get("/pallets/S{i}").int_at("cases") == 3
      }

      expect send_split(with_key(site.driver, "k{i}"), "A", "S{i}", 3).status() == 201
    }

    expect site.ann.get("/pallets/A").int_at("cases") == 4
    if replies[2].end is :status(200) {
      // This looks at what's saved, since a fault may have set the clock back to before the
      // reading.
      expect stored_rows("readings").count(row => row.value.contains("700")) == 1
    }
  })
}

// ## Against a plain model

type Pick = Int where 0 <= it < 6
type FewCases = Int where 1 <= it <= 10
type FewMinutes = Int where 1 <= it <= 45
type Lateness = Int where 0 <= it <= 60
type Warmth = Int where -5 <= it <= 30
type Allowance = Int where 0 <= it <= 90
type DegreeMinutes = Int where 0 <= it <= 600

// `life` is for food that arrives with little left.
data Delivery {
  owner: Owner = :ann,
  food: Food = :milk,
  code: LotCode = :plain,
  room: Place = :dock,
  celsius: Warmth = 2,
  life: Allowance? = none,
}

type Corrector = driver | manager

type Action =
  | receive(Delivery, Lateness)
  | move(Pick, Place, Lateness)
  | split(Pick, Pick, FewCases, Lateness)
  | combine(Pick, Pick, Lateness)
  | release(Pick)
  | ship(Pick)
  | discard(Pick)
  | read(Place, Sensor, Warmth, Lateness)
  | revise(Food, Pick, Allowance)
  | limit_warmth(Food, DegreeMinutes?)
  | recall(Food, LotCode, Owner?)
  | lift(Pick)
  | correct(Pick, Pick, LotCode, Corrector)
  | wait(FewMinutes)
  | wait_nine_days
  | crash

type Actions = List<Action>
  where it.size <= 30 and it.count(action => action == :wait_nine_days) <= 2

// The server's callers, and the model that it's compared with.
data Run {
  site: Site,
  bo: TestClient,
  back_dock: TestClient,
  back_chiller: TestClient,
  plain: Model,
}

fn Run.customer(self, owner: Owner) -> TestClient {
  if owner == :ann { @site.ann } else { @bo }
}

fn Run.sensor(self, room: Place, sensor: Sensor) -> TestClient {
  match (room, sensor) {
    (:dock, :front) => @site.dock
    (:dock, :back) => @back_dock
    (:chiller, :front) => @site.chiller
    (:chiller, :back) => @back_chiller
  }
}

fn minutes_ago(at: Time) -> Int? {
  if at.is_live { none } else { -at.minute }
}

fn dated(take body: json.Writer, at: Time) -> Text { ago(body, minutes_ago(at)) }

fn Run.set_tables(edit self, tables: Tables) {
  warm_above = units.Celsius(tables.warm_above)
  profile = Profile {
    shelf_life_minutes: tables.life,
    lag_minutes: tables.lag,
    warm_above_celsius: warm_above,
    max_unmonitored_minutes: tables.allowance,
    max_warm_degree_minutes: tables.warmth_limit.map(limit => WarmthLimit(limit)),
    base_rate: Life(tables.base_rate),
    bands: [
      Band { above_celsius: warm_above, rate: 2 },
      Band { above_celsius: warm_above + 6, rate: 6 },
    ],
  }

  status = if @plain.tables.any(it => it.food == tables.food) { 200 } else { 201 }
  expect @site.manager.put("/products/{tables.food.name}", json.encode(profile)).status() == status
  @plain.tables.push(tables)
}

// A pallet's label is its position in the model.
fn Run.receive(edit self, goods: Delivery, at: Time) {
  Delivery { owner, food, code, room, celsius, life } = goods
  var body =
    delivery("{@plain.loads.size}", room.name, owner.name, food.name, code.typed, 10, celsius)
  if life is some(minutes) { body = body.put("shelf_life_minutes", minutes) }
  expect @site.driver.post("/pallets", dated(body, at)).status() == 201

  case = Case {
    owner,
    food,
    arrival: @plain.loads.size,
    code,
    received: at.minute,
    celsius,
    life: life else @plain.tables_in(food, at.minute).life,
    rooms: List.filled(@plain.now - at.minute, room),
  }

  var load = Load { owner, food, room, scanned: at, lots: [List.filled(10, case)] }
  load.scan("received", @plain.loads.size, at)
  @plain.loads.push(load)
}

fn Run.move(edit self, label: Int, room: Place, at: Time) {
  (fits, is_kept) = (@plain.loads[label].takes_scan(at), @plain.keeps(label, room, at))
  reply =
    @site.driver.post("/pallets/{label}/move", dated(json.object().put("room", room.name), at))
  expect reply.status() == if fits { 200 } else if is_kept { 202 } else { 409 }
  if is_kept { @plain.keep(label, room, at) }
  if not fits { return }
  if at.minute < @plain.now { @plain.hold_again(label) }
  edit load = @plain.loads[label]
  load.room = room
  load.scan("moved", label, at)
  load.each_case(
    case => for index in at.minute - case.received..case.rooms.size { case.rooms[index] = room }
  )
}

fn Run.split(edit self, label: Int, lot_pick: Int, cases: Int, at: Time) {
  new_label = @plain.loads.size
  edit load = @plain.loads[label]
  if load.lots.is_empty() { return }
  lot = lot_pick % load.lots.size
  id = @site.driver.get("/pallets/{label}").text_at("lots.{lot}.id")
  fits =
    load.takes_scan(at) and cases <= load.lots[lot].size and cases < load.lots.sum(it => it.size)
  reply = send_split(@site.driver, "{label}", "{new_label}", cases, id, minutes_ago(at))
  expect reply.status() == if fits { 201 } else { 409 }
  if not fits { return }
  taken = load.lots[lot].split_off(load.lots[lot].size - cases)
  load.lots.retain(it => not it.is_empty())
  load.scan("split", label, at)
  var new = Load { ..load, lots: [taken] }
  new.scan("split", new_label, at)
  @plain.loads.push(new)
}

fn Run.combine(edit self, into: Int, from: Int, at: Time) {
  (target, source) = (@plain.loads[into], @plain.loads[from])
  fits = into != from
    and target.takes_scan(at)
    and source.takes_scan(at)
    and (target.owner, target.food, target.room) == (source.owner, source.food, source.room)
  body = dated(json.object().put("other_label", "{from}"), at)
  expect @site.driver.post("/pallets/{into}/combine", body).status() == if fits { 200 } else { 409 }
  if not fits { return }
  @plain.loads[into] = Load { ..target, lots: target.lots + source.lots }
  @plain.loads[into].scan("combined", into, at)
  @plain.loads[from] = Load { ..source, lots: [], status: :emptied, scanned: at }
}

fn Run.release(edit self, label: Int) {
  holds = @plain.holds_on(@plain.loads[label])
  fits = holds.has("unmonitored") or holds.has("late_scan") or holds.has("too_warm")
  reply = @site.manager.post("/pallets/{label}/release", @site.review("{label}"))
  expect reply.status() == if fits { 200 } else { 409 }
  if fits { @plain.release(label) }
}

fn Run.ship(edit self, label: Int) {
  load = @plain.loads[label]
  fits = load.status == :stored and @plain.holds_on(load).is_empty()
  expect @site.driver.post("/pallets/{label}/ship", "").status() == if fits { 200 } else { 409 }
  if fits { @plain.leave(label, :shipped) }
}

fn Run.discard(edit self, label: Int) {
  fits = @plain.loads[label].status == :stored
  reply = @site.manager.post("/pallets/{label}/discard", `{"note":"Sour."}`)
  expect reply.status() == if fits { 200 } else { 409 }
  if fits { @plain.leave(label, :discarded) }
}

// A recall's id is its position in the model.
fn Run.recall(edit self, recall: Recall) {
  customer = recall.owner.map(owner => owner.name)
  expect @site.recall("{@plain.recalls.size}", recall.code.typed, customer, recall.food.name)
      .status()
    == 201
  @plain.recalls.push(recall)
}

fn Run.lift(edit self, id: Int) {
  status = @site.lift("{id}").status()
  edit recall = @plain.recalls.get(id) else {
    expect status == 404
    return
  }

  expect status == if recall.is_open { 200 } else { 409 }
  recall.is_open = false
}

fn Run.correct(edit self, label: Int, lot_pick: Int, code: LotCode, by: Corrector) {
  client = if by == :driver { @site.driver } else { @site.manager }
  lots = @plain.loads[label].lots
  if lots.is_empty() {
    expect refusal(correct(client, "{label}", code.typed)) == "409 gone"
    return
  }

  lot = lot_pick % lots.size
  case = lots[lot][0]
  reply = correct(client, "{label}", code.typed, lot_ids(client.get("/pallets/{label}"))[lot])
  if case.code == code {
    expect refusal(reply) == "409 unchanged"
  } else if by == :driver and @plain.escapes(case.arrival, code) {
    expect refusal(reply) == "409 recalled"
  } else {
    expect reply.status() == 200
    @plain.correct(case.arrival, code)
  }
}

// Does the same to the server and to the model.
fn Run.act(edit self, action: Action) {
  count = @plain.loads.size
  match action {
    :receive(goods, late) => @receive(goods, @plain.time(late))
    :move(pick, room, late) => @move(pick % count, room, @plain.time(late))
    :split(pick, lot, cases, late) => @split(pick % count, lot, cases, @plain.time(late))
    :combine(pick, other, late) => @combine(pick % count, other % count, @plain.time(late))
    :release(pick) => @release(pick % count)
    :ship(pick) => @ship(pick % count)
    :discard(pick) => @discard(pick % count)
    :read(room, sensor, celsius, late) => {
      reading = dated(json.object().put("celsius", celsius), @plain.time(late))
      expect @sensor(room, sensor).post("/readings", "\{\"readings\":[{reading}]\}").status() == 200
      @plain.readings.push(Reading { room, sensor, minute: @plain.now - late, celsius })
    }
    :revise(food, number, allowance) => @set_tables(Tables {
      food,
      from: @plain.now,
      life: 20_000 + number,
      lag: 7 + number * 3,
      warm_above: 4 + number,
      allowance,
      base_rate: number,
    })
    :limit_warmth(food, warmth_limit) => {
      @set_tables(Tables { ..@plain.tables_in(food, @plain.now), from: @plain.now, warmth_limit })
    }
    :recall(food, code, owner) => @recall(Recall { food, code, owner })
    :lift(pick) => @lift(pick % max(@plain.recalls.size, 1))
    :correct(pick, lot, code, by) => @correct(pick % count, lot, code, by)
    :wait(minutes) => {
      wait(1m * minutes)
      @plain.wait(minutes)
    }
    :wait_nine_days => {
      wait(9 * day)
      @plain.wait(9 * 24 * 60)
    }
    :crash => restart()
  }
}

fn degrees(hundredths: Int) -> Text { "{units.Degrees.units(hundredths)}" }

fn expect_totals(pallet: Reply, lot: Str, totals: Totals) {
  expect pallet.json_at("{lot}.celsius") == degrees(totals.celsius)
  expect pallet.json_at("{lot}.peak_celsius") == degrees(totals.peak)
  expect pallet.json_at("{lot}.shelf_life_left_minutes") == "{totals.life_left}.000"
  expect pallet.json_at("{lot}.shelf_life_used_minutes") == "{totals.whole.life_used}.000"
  expect pallet.json_at("{lot}.warm_degree_minutes") == degrees(totals.whole.warmth)
  expect pallet.json_at("{lot}.unreviewed_warm_degree_minutes") == degrees(totals.unreviewed_warmth)
  expect pallet.json_at("{lot}.dock_warm_degree_minutes") == degrees(totals.dock.warmth)
  expect pallet.int_at("{lot}.dock_minutes") == totals.dock.minutes
  expect pallet.int_at("{lot}.unmonitored_minutes") == totals.whole.unmonitored
  expect pallet.json_at("{lot}.recalled") == "{totals.is_recalled}"
}

fn expect_history(history: Timeline, case: Case, totals: Totals) {
  expect history.stays.size == case.scans.size
  for index, stay in history.stays {
    (scan, cost) = (case.scans[index], totals.stays[index])
    expect stay.event.name == scan.event
      and stay.pallet == "{scan.label}"
      and stay.room == scan.room.name
    expect is_in_minute(stay.at, scan.at.minute)
    expect stay.recorded_at is some(recorded_at) and is_in_minute(recorded_at, scan.at.recorded)
    expect stay.minutes == cost.minutes and stay.unmonitored_minutes == cost.unmonitored
    expect stay.warm_degree_minutes.units == cost.warmth
    expect stay.shelf_life_used_minutes == Life(cost.life_used)
  }

  expect history.points.sum(point => point.minutes) == totals.whole.minutes
  expect history.points.sum(point => point.unmonitored_minutes) == totals.whole.unmonitored
  if history.points.last() is some(last) {
    expect last.celsius.units == totals.celsius
      and last.shelf_life_left_minutes == Life(totals.life_left)
    warmest =
      history.points.map(point => point.max_celsius.units).max() else panic("it has a point")
    expect max(warmest, case.celsius * 100) == totals.peak
  }
}

fn expect_unplaced_moves(history: Reply, lot: Str, case: Case) {
  expect history.int_at("{lot}.unplaced_moves.size") == case.unplaced.size
  for index, kept in case.unplaced.sorted_by(it => it.at.minute) {
    move = "{lot}.unplaced_moves.{index}"
    expect history.text_at("{move}.pallet") == "{kept.label}"
    expect history.text_at("{move}.room") == kept.room.name
    expect time.parse(history.text_at("{move}.at")) == start_of_minute(kept.at.minute)
    expect time.parse(history.text_at("{move}.recorded_at")) is some(recorded_at)
      and is_in_minute(recorded_at, kept.at.recorded)
  }
}

fn expect_codes(history: Timeline, case: Case) {
  expect history.lot_code == case.code.typed
    and history.code_corrections.size == case.corrections.size
  for index, shown in history.code_corrections {
    made = case.corrections[index]
    expect shown.from == made.from.typed and shown.to == made.to.typed
    expect is_in_minute(shown.at, made.minute)
  }
}

fn Run.expect_search(self, code: LotCode) {
  var labels = List<Text>()
  for label, load in @plain.loads {
    if load.status == :stored and load.lots.any(lot => lot[0].code.meant == code.meant) {
      labels.push("{label}")
    }
  }

  expect listed(@site.driver, "/pallets?lot_code={code.typed.percent_encode()}")
    == labels.sorted().join(" ")
}

fn Run.expect_stock(self, owner: Owner) {
  loads = @plain.loads.filter(load => load.owner == owner)
  var stock = List<Count>()
  for food in [Food.cheese, :milk] {
    var count = Count { customer: owner.name, product: food.name, received: 0 }
    for load in loads.filter(load => load.food == food) {
      cases = load.lots.sum(lot => lot.size)
      count.received += cases
      match load.status {
        :stored | :emptied => count.stored += cases
        :shipped => count.shipped += cases
        :discarded => count.discarded += cases
      }
    }

    if count.received > 0 { stock.push(count) }
  }

  expect @customer(owner).get("/stock").json_at("stock") == json.encode(stock)
}

fn Run.expect_report(self, id: Int, recall: Recall) {
  report = @site.driver.get("/recalls/{id}")
  expect report.text_at("status") == if recall.is_open { "open" } else { "lifted" }

  var lots = List<Text>(), cases = Map<Text, Int>()
  for label in List.filled_by(@plain.loads.size, i => i).sorted_by(i => "{i}") {
    load = @plain.loads[label]
    for lot in load.lots.filter(lot => recall.covers(lot[0])) {
      lots.push("{label} {load.owner.name} {lot.size} {load.status.name} {load.room.name}")
      cases.get_or_insert(load.status.name, 0) += lot.size
    }
  }

  expect covered_lots(report).map(it => covered_text(it)) == lots
  for status in ["stored", "shipped", "discarded"] {
    expect report.int_at("cases.{status}") == (cases.get(status) else 0)
  }
}

fn Run.expect_agreement(self) {
  var queue = List<(Int, Text, Text, Bool)>()  // Shelf life, owner, label, and whether it's held.
  for label, load in @plain.loads {
    (owner, other) = (@customer(load.owner), @customer(if load.owner == :ann { :bo } else { :ann }))
    (pallet, history) = (owner.get("/pallets/{label}"), owner.get("/pallets/{label}/history"))
    expect other.get("/pallets/{label}").status() == 404

    lots = load.lots.map(lot => @plain.totals(lot[0]))
    holds = @plain.holds(load, lots)
    expect pallet.text_at("status") == load.status.name and pallet.text_at("room") == load.room.name
    expect pallet.int_at("lots.size") == lots.size and pallet.json_at("holds") == json.encode(holds)
    for index, totals in lots {
      expect pallet.int_at("lots.{index}.cases") == load.lots[index].size
      expect_totals(pallet, "lots.{index}", totals)
      timeline = json.decode<Timeline>(history.json_at("lots.{index}"))
      expect_history(timeline, load.lots[index][0], totals)
      expect_codes(timeline, load.lots[index][0])
      expect_unplaced_moves(history, "lots.{index}", load.lots[index][0])
    }

    if lots.map(lot => lot.life_left).min() is some(least) {
      expect pallet.json_at("shelf_life_left_minutes") == "{least}.000"
      if load.status == :stored {
        queue.push((least, load.owner.name, "{label}", not holds.is_empty()))
      }
    }
  }

  queue.sort()
  ship = queue.filter(it => not it.3).map(it => " {it.2}").join("")
  hold = queue.filter(it => it.3).map(it => " {it.2}").join("")
  expect @site.plan() == "ship{ship}, hold{hold}"
  for owner in Owner.all { @expect_stock(owner) }
  for code in [LotCode.plain, :other] { @expect_search(code) }
  for id, recall in @plain.recalls { @expect_report(id, recall) }
}

// Pallets 0 and 1 are Ann's milk, 2 is Bo's, and 3 is Ann's cheese. They've been on the dock for
// twenty minutes, so that a scan can be backdated.
const opening: List<Action> = [
  :revise(:milk, 1, 30),
  :revise(:cheese, 3, 60),
  :receive(Delivery {}, 20),
  :receive(Delivery {}, 20),
  :receive(Delivery { owner: :bo }, 20),
  :receive(Delivery { food: :cheese }, 20),
]

fn compare_with_model(actions: [Action]) {
  with_server(() => {
    site = open_site()
    first = Tables {
      food: :milk,
      from: 0,
      life: 10_000,
      lag: 1,
      warm_above: 4,
      allowance: 30,
      base_rate: 1,
    }

    var run = Run {
      bo: add_customer(site.admin, "bo"),
      back_dock: add_sensor(site.admin, "dock"),
      back_chiller: add_sensor(site.admin, "chiller"),
      site,
      plain: Model { tables: [first] },
    }

    for action in opening + actions { run.act(action) }
    run.expect_agreement()
    run.act(:wait(20))
    run.expect_agreement()
  })
}

test "the server agrees with a model that follows each case" (actions: Actions) with scenarios {
  set_time_limit(2m)
  compare_with_model(actions)
}

// There are few times, so that scans often tie or are repeated.
type Fives = Int where 0 <= it <= 5

type Upload =
  | move(Pick, Place, Fives)
  | move_twice(Pick, Place, Fives)
  | split(Pick, Pick, FewCases, Fives)
  | combine(Pick, Pick, Fives)
  | release(Pick)
  | ship(Pick)

type Uploads = List<Upload> where 10 <= it.size <= 24

fn Upload.actions(self) -> List<Action> {
  match self {
    :move(pick, room, late) => [:move(pick, room, late * 5)]
    :move_twice(pick, room, late) => [:move(pick, room, late * 5), :move(pick, room, late * 5)]
    :split(pick, lot, cases, late) => [:split(pick, lot, cases, late * 5)]
    :combine(pick, other, late) => [:combine(pick, other, late * 5)]
    :release(pick) => [:release(pick)]
    :ship(pick) => [:ship(pick)]
  }
}

test "it still agrees when scanners upload in any order" (uploads: Uploads) with scenarios {
  set_time_limit(2m)
  compare_with_model(uploads.flat_map(upload => upload.actions()))
}

// Pallets 4 and 5 are Ann's milk too, with other codes. They're combined, so lots start out mixed.
const recalled_opening: List<Action> = [
  :limit_warmth(:milk, 100),
  :receive(Delivery { code: :sloppy }, 20),
  :receive(Delivery { code: :other }, 20),
  :combine(5, 4, 20),
  :recall(:milk, :plain, some(:ann)),
]

test "it still agrees when they do that during a recall" (before: Uploads, after: Uploads)
    with scenarios {
  set_time_limit(2m)
  lift: List<Action> = [:lift(0), :recall(:milk, :other, none), :wait(10)]
  compare_with_model(
    recalled_opening
      + before.flat_map(it => it.actions())
      + lift
      + after.flat_map(it => it.actions())
  )
}

data Retyping { pallet: Pick, lot: Pick, code: LotCode, by: Corrector }
type Retypings = List<Retyping> where 4 <= it.size <= 10

test "it still agrees when codes are corrected between those uploads" (
  uploads: Uploads,
  retypings: Retypings,
) with scenarios {
  set_time_limit(2m)
  var actions = copy recalled_opening
  for index, upload in uploads {
    actions.append(upload.actions())
    if retypings.get(index / 2) is some(it) and index % 2 == 1 {
      actions.push(:correct(it.pallet, it.lot, it.code, it.by))
    }
  }

  compare_with_model(actions)
}

test "it still agrees when lots with checkpoints are split, combined and read late" with scenarios {
  compare_with_model([
    :read(:dock, :front, 18, 0),
    :wait(40),
    :move(0, :chiller, 0),
    :release(0),
    :wait_nine_days,
    :split(0, 0, 3, 0),
    :move(1, :chiller, 0),
    :receive(Delivery { room: :chiller }, 0),
    :combine(5, 4, 0),
    :combine(5, 1, 0),
    :revise(:milk, 3, 30),
    :wait(45),
    :read(:chiller, :front, -2, 60),
    :crash,
    :release(0),
    :ship(0),
    :wait_nine_days,
    :split(5, 1, 3, 0),
    :correct(0, 0, :other, :driver),
  ])
}

test "it still agrees when scans are backdated, sensors differ and allowances change"
    with scenarios {
  compare_with_model([
    :read(:chiller, :front, 2, 10),
    :read(:chiller, :back, 12, 18),
    :split(0, 0, 4, 15),
    :move(4, :chiller, 12),
    :move(1, :chiller, 10),
    :combine(1, 4, 11),
    :combine(1, 4, 10),
    :combine(0, 2, 0),
    :combine(0, 3, 0),
    :receive(Delivery { owner: :bo, food: :cheese, celsius: 28, life: 50 }, 5),
    :revise(:milk, 0, 9),
    :ship(1),
    :ship(2),
    :wait(10),
    :revise(:milk, 2, 90),
    :ship(2),
    :discard(0),
  ])
}

test "it still agrees when late readings change the warmth that a release accepted" with scenarios {
  compare_with_model([
    :limit_warmth(:milk, 100),
    :receive(Delivery { celsius: 12 }, 10),
    :combine(0, 4, 0),
    :wait(15),
    :release(0),
    :release(1),
    :read(:dock, :front, 30, 30),
    :split(0, 1, 3, 0),
    :move(0, :dock, 5),
    :release(0),
    :wait(5),
    :read(:dock, :back, 24, 10),
    :wait_nine_days,
    :release(1),
  ])
}
