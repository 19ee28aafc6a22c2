// The people who call the server in its scenes.
import json
import server/scenarios { Reply, TestClient, anonymous, as_user }

pub const admin_settings: List<Text> = ["ADMIN_NAME=root", "ADMIN_PASSWORD=root password"]

pub fn log_in(name: Str) -> TestClient {
  as_user(name)
    .with_login(anonymous().post("/login", "name={name}&password={name}+password", :form))
}

pub fn add_person(admin: TestClient, name: Str, role: Str, customer: Str? = none) -> Reply {
  var body = json.object().put("name", name).put("password", "{name} password").put("role", role)
  if customer is some(id) { body = body.put("customer", id) }
  admin.post("/people", body.finish())
}

pub fn hire(admin: TestClient, name: Str, role: Str) -> TestClient {
  expect add_person(admin, name, role).status() == 201
  log_in(name)
}

// Adds a company, and a login for it that has the same name.
pub fn add_customer(admin: TestClient, name: Str) -> TestClient {
  company = json.object().put("id", name).put("name", "{name} foods").finish()
  expect admin.post("/customers", company).status() == 201
  expect add_person(admin, name, "customer", name).status() == 201
  log_in(name)
}

pub fn add_room(admin: TestClient, id: Str, kind: Str, assumed_celsius: Int) {
  room = json.object().put("id", id).put("kind", kind).put("assumed_celsius", assumed_celsius)
  expect admin.post("/rooms", room.finish()).status() == 201
}

pub fn add_sensor(admin: TestClient, room: Str) -> TestClient {
  added = admin.post("/rooms/{room}/sensors", `{"label":"by the door","password":"root password"}`)
  as_user("sensor in {room}").with_header("authorization", "Bearer {added.text_at("key")}")
}

pub fn report(sensor: TestClient, celsius: Int) {
  expect sensor.post("/readings", "\{\"readings\":[\{\"celsius\":{celsius}\}]\}").status() == 200
}
