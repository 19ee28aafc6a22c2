// A warehouse with its people and sensors, and the requests that several subjects' scenes send.
import json
import server/scenarios { Reply, TestClient, wait }
import /src/product { Profile }
import /src/samples { milk }
import /src/timeline { Timeline }
import ./clients {
  add_customer, add_room, add_sensor, hire, log_in, send_reading, send_readings_ago,
}
import ./replies { lot_ids }
import ./times { ago }

pub data Site {
  admin: TestClient,
  manager: TestClient,
  dispatcher: TestClient,
  driver: TestClient,
  ann: TestClient,
  dock: TestClient,
  chiller: TestClient,
}

// ## Setting up

// A warehouse that keeps milk for Ann. Its sensors haven't reported yet.
pub fn open_site(tables: Profile = milk) -> Site {
  admin = log_in("root")
  add_room(admin, "dock", "dock", 25)
  add_room(admin, "chiller", "storage", 4)
  manager = hire(admin, "quinn", "quality_manager")
  expect manager.put("/products/milk", json.encode(tables)).status() == 201
  Site {
    admin,
    manager,
    dispatcher: hire(admin, "dee", "dispatcher"),
    driver: hire(admin, "dan", "driver"),
    ann: add_customer(admin, "ann"),
    dock: add_sensor(admin, "dock"),
    chiller: add_sensor(admin, "chiller"),
  }
}

pub const readme_milk = Profile {
  ..milk,
  shelf_life_minutes: 20_160,
  lag_minutes: 120,
  max_unmonitored_minutes: 60,
}

// README.md's warehouse and milk. The dock has no readings, and the chiller has read 3 degrees
// every ten minutes for four days.
pub fn open_readme_site() -> Site {
  site = open_site(readme_milk)
  send_readings_ago(site.chiller, 3, List.filled_by(4 * 24 * 6 + 1, i => i * 10))
  site
}

pub const cream = Profile { ..readme_milk, lag_minutes: 1, max_warm_degree_minutes: 600 }

// This adds cream, and the dock has read 14 degrees every ten minutes for the last 300.
pub fn open_cream_site() -> Site {
  site = open_readme_site()
  expect site.manager.put("/products/cream", json.encode(cream)).status() == 201
  send_readings_ago(site.dock, 14, List.filled_by(31, i => i * 10))
  site
}

// README.md's warehouse, where each of these pallets came to the chiller 600 minutes ago as "L71".
pub fn open_mistyped_site(labels: [Str]) -> Site {
  site = open_readme_site()
  for label in labels { site.receive_ago(label, "chiller", 600, code: "L71") }
  site
}

// Ann's milk L77 is spread over P1, P3 (beside L78), P5, which has shipped, and P6, which has been
// discarded. P2 is Bo's milk with the same code, and P4 is cream with it.
pub fn open_scattered_site() -> Site {
  site = open_cream_site()
  _ = add_customer(site.admin, "bo")
  _ = site.receive_lot("P1", "ann", "milk", "L77", 48)
  _ = site.receive_lot("P2", "bo", "milk", " l77", 20)
  _ = site.receive_lot("P3", "ann", "milk", "L78", 48)
  _ = site.receive_lot("P4", "ann", "cream", "L77", 48)
  for (label, cases) in [("P5", 12), ("P6", 6), ("P7", 10)] { site.split("P1", label, cases) }
  expect site.driver.post("/pallets/P5/ship", "").status() == 200
  expect site.manager.post("/pallets/P6/discard", `{"note":"Crushed."}`).status() == 200
  expect site.driver.post("/pallets/P3/combine", `{"other_label":"P7"}`).status() == 200
  site
}

// ## Letting time pass

// Lets time pass, with the dock at 20 degrees and the chiller at 2.
pub fn Site.pass(self, minutes: Int) {
  for done in 0..minutes by 10 {
    send_reading(@dock, 20)
    send_reading(@chiller, 2)
    scenarios.wait(1m * min(minutes - done, 10))
  }
}

// Lets the scene's minutes `from..until` pass, with the chiller at 3 degrees. It sends a day's
// readings at a time.
pub fn Site.keep_chilled(self, from: Int, until: Int) {
  for first in from..until by 24 * 60 {
    minutes = min(until - first, 24 * 60)
    wait(1m * minutes)
    send_readings_ago(@chiller, 3, List.filled_by(minutes / 10 + 1, i => -first - i * 10))
  }
}

// ## Scans

// The body of an arrival. Its code is the customer's own, as in "ann lot", unless one is given.
pub fn delivery(
  label: Str,
  room: Str,
  customer: Str = "ann",
  product: Str = "milk",
  code: Str? = none,
  cases: Int = 10,
  celsius: Int = 2,
) -> json.Writer {
  json.object()
    .put("label", label)
    .put("customer", customer)
    .put("product", product)
    .put("room", room)
    .put("lot_code", code else "{customer} lot")
    .put("cases", cases)
    .put("celsius", celsius)
}

pub fn Site.receive(self, label: Str, room: Str, customer: Str = "ann") {
  expect @driver.post("/pallets", delivery(label, room, customer).finish()).status() == 201
}

// Receives a pallet as README.md does, for Ann and at 3 degrees.
pub fn Site.receive_ago(
  self,
  label: Str,
  room: Str,
  minutes: Int,
  product: Str = "milk",
  code: Str = "L77",
  cases: Int = 48,
) {
  body = delivery(label, room, "ann", product, code, cases, celsius: 3)
  expect @driver.post("/pallets", ago(body, minutes)).status() == 201
}

// Receives these goods into the chiller now, at 3 degrees.
pub fn Site.receive_lot(
  self,
  label: Str,
  customer: Str,
  product: Str,
  code: Str,
  cases: Int,
) -> Reply {
  body = delivery(label, "chiller", customer, product, code, cases, celsius: 3)
  reply = @driver.post("/pallets", body.finish())
  expect reply.status() == 201
  reply
}

pub fn move_now(driver: TestClient, label: Str, room: Str) -> Reply {
  driver.post("/pallets/{label}/move", json.object().put("room", room).finish())
}

pub fn Site.move_ago(self, label: Str, room: Str, minutes: Int) -> Reply {
  @driver.post("/pallets/{label}/move", ago(json.object().put("room", room), minutes))
}

pub fn send_split(
  driver: TestClient,
  label: Str,
  new_label: Str,
  cases: Int,
  lot: Str? = none,
  minutes_ago: Int? = none,
) -> Reply {
  var body = json.object().put("new_label", new_label).put("cases", cases)
  if lot is some(id) { body = body.put("lot", id) }
  driver.post("/pallets/{label}/split", ago(body, minutes_ago))
}

// Makes a split that has to succeed.
pub fn Site.split(
  self,
  label: Str,
  new_label: Str,
  cases: Int,
  lot: Str? = none,
  minutes_ago: Int? = none,
) {
  expect send_split(@driver, label, new_label, cases, lot, minutes_ago).status() == 201
}

// Returns the ids of the lots that are then on the pallet.
pub fn Site.combine_ago(self, label: Str, other_label: Str, minutes: Int) -> List<Text> {
  body = json.object().put("other_label", other_label)
  lot_ids(@driver.post("/pallets/{label}/combine", ago(body, minutes)))
}

// P5 was scanned into the chiller twice, and a move to the dock between the two has come since.
pub fn upload_missed_move(site: Site) -> Reply {
  site.receive_ago("P5", "chiller", 600)
  expect site.move_ago("P5", "chiller", 100).status() == 200
  site.move_ago("P5", "dock", 400)
}

// ## Releases, recalls and corrections

// The body that releases a pallet with the lots that it has now.
pub fn Site.review(self, label: Str) -> Text {
  lots = lot_ids(@manager.get("/pallets/{label}"))
  json.object().put("lots", lots).put("note", "Probed at 3 degrees.").finish()
}

pub fn Site.release(self, label: Str) -> Reply {
  @manager.post("/pallets/{label}/release", @review(label))
}

pub fn new_recall(id: Str, code: Str, customer: Str? = none, product: Str = "milk") -> Text {
  var body = json.object().put("id", id).put("product", product).put("lot_code", code)
  if customer is some(only) { body = body.put("customer", only) }
  body.put("note", "Listeria.").finish()
}

pub fn Site.recall(
  self,
  id: Str,
  code: Str,
  customer: Str? = none,
  product: Str = "milk",
) -> Reply {
  @manager.post("/recalls", new_recall(id, code, customer, product))
}

pub fn Site.lift(self, id: Str) -> Reply {
  @manager.post("/recalls/{id}/lift", `{"note":"Cleared."}`)
}

pub fn correct(client: TestClient, label: Str, code: Str, lot: Str? = none) -> Reply {
  var body = json.object().put("lot_code", code).put("note", "Misread")
  if lot is some(id) { body = body.put("lot", id) }
  client.post("/pallets/{label}/correct_code", body.finish())
}

// ## Looking at pallets

// The labels in each of the dispatcher's lists, as in "ship B A, hold C".
pub fn Site.plan(self, query: Str = "") -> Text {
  reply = @dispatcher.get("/dispatch{query}")
  ["ship", "hold"]
    .map(list => {
      var words = Text(list)
      for i in 0..reply.int_at("{list}.size") { words.add(" {reply.text_at("{list}.{i}.label")}") }
      words
    })
    .join(", ")
}

pub fn Site.holds(self, label: Str) -> Text { @ann.get("/pallets/{label}").json_at("holds") }

// The cases in each lot, and how many unplaced moves it lists.
pub fn Site.unplaced(self, label: Str) -> List<(Int, Int)> {
  json.decode<List<Timeline>>(@ann.get("/pallets/{label}/history").json_at("lots"))
    .map(lot => (lot.cases, lot.unplaced_moves.size))
}
