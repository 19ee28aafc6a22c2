// The people and sensors who call the server in its scenes.
import json
import server/scenarios { Reply, TestClient, anonymous, as_user }
import ./times { ago }

pub const admin_settings: List<Text> = ["ADMIN_NAME=root", "ADMIN_PASSWORD=root password"]

pub fn log_in(name: Str) -> TestClient {
  as_user(name)
    .with_login(anonymous().post("/login", "name={name}&password={name}+password", :form))
}

pub fn id_of(client: TestClient) -> Text { client.get("/me").text_at("id") }

pub fn with_key(client: TestClient, key: Str) -> TestClient {
  client.with_header("idempotency-key", key)
}

pub fn add_person(admin: TestClient, name: Str, role: Str, customer: Str? = none) -> Reply {
  var body = json.object().put("name", name).put("password", "{name} password").put("role", role)
  if customer is some(id) { body = body.put("customer", id) }
  admin.post("/people", body.finish())
}

pub fn hire(admin: TestClient, name: Str, role: Str) -> TestClient {
  expect add_person(admin, name, role).status() == 201
  log_in(name)
}

// Adds a company, and a login for it that has the same name.
pub fn add_customer(admin: TestClient, name: Str) -> TestClient {
  company = json.object().put("id", name).put("name", "{name} foods").finish()
  expect admin.post("/customers", company).status() == 201
  expect add_person(admin, name, "customer", name).status() == 201
  log_in(name)
}

pub fn add_room(admin: TestClient, id: Str, kind: Str, assumed_celsius: Int) {
  room = json.object().put("id", id).put("kind", kind).put("assumed_celsius", assumed_celsius)
  expect admin.post("/rooms", room.finish()).status() == 201
}

pub fn add_sensor(admin: TestClient, room: Str) -> TestClient {
  added = admin.post("/rooms/{room}/sensors", `{"label":"by the door","password":"root password"}`)
  as_user("sensor in {room}").with_header("authorization", "Bearer {added.text_at("key")}")
}

pub fn send_reading(sensor: TestClient, celsius: Int) {
  expect sensor.post("/readings", "\{\"readings\":[\{\"celsius\":{celsius}\}]\}").status() == 200
}

// Sends one batch, with a reading from each of these minutes before the scene's first.
pub fn send_readings_ago(sensor: TestClient, celsius: Int, minutes: [Int]) {
  readings = minutes.map(it => ago(json.object().put("celsius", celsius), it))
  expect sensor.post("/readings", "\{\"readings\":[{readings.join(",")}]\}").status() == 200
}

// Sends a live reading, and then a dated one in the same batch.
pub fn send_late_reading(sensor: TestClient, celsius: Int, at: Moment) -> Reply {
  late = json.object().put("celsius", celsius).put("at", at).finish()
  sensor.post("/readings", "\{\"readings\":[\{\"celsius\":2\},{late}]\}")
}
