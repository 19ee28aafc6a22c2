// The people who call the server in its scenes.
import json
import server/scenarios { Reply, TestClient, anonymous, as_user }
import ./product { Profile }
import ./samples { milk }

pub const admin_settings: List<Text> = ["ADMIN_NAME=root", "ADMIN_PASSWORD=root password"]

pub fn log_in(name: Str) -> TestClient {
  as_user(name)
    .with_login(anonymous().post("/login", "name={name}&password={name}+password", :form))
}

pub fn add_person(admin: TestClient, name: Str, role: Str, customer: Str? = none) -> Reply {
  var body = json.object().put("name", name).put("password", "{name} password").put("role", role)
  if customer is some(id) { body = body.put("customer", id) }
  admin.post("/people", body.finish())
}

pub fn hire(admin: TestClient, name: Str, role: Str) -> TestClient {
  expect add_person(admin, name, role).status() == 201
  log_in(name)
}

// Adds a company, and a login for it that has the same name.
pub fn add_customer(admin: TestClient, name: Str) -> TestClient {
  company = json.object().put("id", name).put("name", "{name} foods").finish()
  expect admin.post("/customers", company).status() == 201
  expect add_person(admin, name, "customer", name).status() == 201
  log_in(name)
}

pub fn add_room(admin: TestClient, id: Str, kind: Str, assumed_celsius: Int) {
  room = json.object().put("id", id).put("kind", kind).put("assumed_celsius", assumed_celsius)
  expect admin.post("/rooms", room.finish()).status() == 201
}

pub fn add_sensor(admin: TestClient, room: Str) -> TestClient {
  added = admin.post("/rooms/{room}/sensors", `{"label":"by the door","password":"root password"}`)
  as_user("sensor in {room}").with_header("authorization", "Bearer {added.text_at("key")}")
}

pub fn report(sensor: TestClient, celsius: Int) {
  expect sensor.post("/readings", "\{\"readings\":[\{\"celsius\":{celsius}\}]\}").status() == 200
}

pub data Site {
  admin: TestClient,
  manager: TestClient,
  dispatcher: TestClient,
  driver: TestClient,
  ann: TestClient,
  dock: TestClient,
  chiller: TestClient,
}

// A warehouse that keeps milk for Ann. Its sensors haven't reported yet.
pub fn open_site(tables: Profile = milk) -> Site {
  admin = log_in("root")
  add_room(admin, "dock", "dock", 25)
  add_room(admin, "chiller", "storage", 4)
  manager = hire(admin, "quinn", "quality_manager")
  expect manager.put("/products/milk", json.encode(tables)).status() == 201
  Site {
    admin,
    manager,
    dispatcher: hire(admin, "dee", "dispatcher"),
    driver: hire(admin, "dan", "driver"),
    ann: add_customer(admin, "ann"),
    dock: add_sensor(admin, "dock"),
    chiller: add_sensor(admin, "chiller"),
  }
}

// Lets time pass, with the dock at 20 degrees and the chiller at 2.
pub fn Site.pass(self, minutes: Int) {
  for done in 0..minutes by 10 {
    report(@dock, 20)
    report(@chiller, 2)
    scenarios.wait(1m * min(minutes - done, 10))
  }
}

// The body that receives ten cases of milk at 2 degrees.
pub fn delivery(label: Str, room: Str, customer: Str = "ann") -> json.Writer {
  json.object()
    .put("label", label)
    .put("customer", customer)
    .put("product", "milk")
    .put("room", room)
    .put("lot_code", "{customer} lot")
    .put("cases", 10)
    .put("celsius", 2)
}

pub fn Site.receive(self, label: Str, room: Str, customer: Str = "ann") {
  expect @driver.post("/pallets", delivery(label, room, customer).finish()).status() == 201
}

// The labels in each of the dispatcher's lists, as in "ship B A, hold C".
pub fn Site.plan(self, query: Str = "") -> Text {
  reply = @dispatcher.get("/dispatch{query}")
  ["ship", "hold"]
    .map(list => {
      var words = Text(list)
      for i in 0..reply.int_at("{list}.size") { words.add(" {reply.text_at("{list}.{i}.label")}") }
      words
    })
    .join(", ")
}

pub fn lot_ids(pallet: Reply) -> List<Text> {
  List.filled_by(pallet.int_at("lots.size"), i => pallet.text_at("lots.{i}.id"))
}

// The body that releases a pallet with the lots that it has now.
pub fn Site.review(self, label: Str) -> Text {
  lots = lot_ids(@manager.get("/pallets/{label}"))
  json.object().put("lots", lots).put("note", "Probed at 3 degrees.").finish()
}
