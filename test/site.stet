// What the scripts share. Each starts in an empty folder, with the program's path in PROGRAM and
// its address in URL.
import exec
import json { Json }
import settings
import web
import ./replies { Pallet, Report, Sensor, Session }

const most_bands = 100
pub const longest_note: Text = "n".repeat(1_000)

pub data Reading is Json { celsius: F64, at: Moment }
data Band is Json { above_celsius: Int, rate: Int }

// Starts the server, and waits until it says that it's ready.
pub fn start() -> exec.Child {
  program = settings.program("PROGRAM") else panic("PROGRAM isn't set")
  env = [
    exec.Variable { name: "ADMIN_NAME", value: "root" },
    exec.Variable { name: "ADMIN_PASSWORD", value: "a long password" },
  ]
  options = exec.Start { output: :pipe, error: :inherit, env, overrides: exec.any_environment() }
  :started(server) = exec.start(program, options) else panic("the server didn't start")
  if Exec.stream(server, :output)?.next() is none { panic("the server didn't start") }
  server
}

fn client(token: Text? = none) -> web.Client {
  url = settings.url("URL") else panic("URL isn't set")
  var api = web.Client { site: web.site(url), timeout: 2m }
  if token is some(secret) { api.auth = web.bearer_from_secret(copy secret, url) }
  api
}

fn log_in(name: Str) -> web.Client {
  login = json.object().put("name", name).put("password", "a long password")
  client(client().post_json<Session>("/login", login.finish()).token)
}

fn hire(admin: web.Client, role: Str) -> web.Client {
  person = json.object().put("name", role).put("password", "a long password").put("role", role)
  _ = admin.post("/people", :json(person.finish()))
  log_in(role)
}

fn set_tables(manager: web.Client) {
  tables = json.object()
    .put("shelf_life_minutes", 1_000_000)
    .put("lag_minutes", 240)
    .put("warm_above_celsius", 4)
    .put("max_unmonitored_minutes", 60)
    .put("base_rate", 1)
    .put("bands", List.filled_by(most_bands, i => Band { above_celsius: i, rate: i + 1 }))
  _ = manager.request("/products/milk", web.Request { method: "PUT", body: :json(tables.finish()) })
}

pub fn add_sensor(admin: web.Client, room: Str) -> web.Client {
  client(admin.post_json<Sensor>("/rooms/{room}/sensors", `{"label":"a"}`).key)
}

// Gives the chiller a day of readings, so that nothing in it is held as unmonitored.
pub fn monitor_chiller(admin: web.Client) {
  now = Clock.now()
  readings = List.filled_by(144, i => Reading { celsius: 3.0, at: now - 10m * i })
  sensor = add_sensor(admin, "chiller")
  _ = sensor.post("/readings", :json(json.object().put("readings", readings).finish()))
}

pub fn receive(
  driver: web.Client,
  label: Str,
  room: Str,
  at: Moment,
  code: Str = "L1",
  cases: Int = 1_000_000,
) {
  pallet = json.object()
    .put("label", label)
    .put("customer", "ann")
    .put("product", "milk")
    .put("room", room)
    .put("lot_code", code)
    .put("cases", cases)
    .put("celsius", 3)
    .put("at", at)
  _ = driver.post("/pallets", :json(pallet.finish()))
}

pub fn scan(by: web.Client, label: Str, event: Str, take body: json.Writer) -> Pallet {
  by.post_json<Pallet>("/pallets/{label}/{event}", body.finish())
}

pub fn recall(manager: web.Client, id: Str, code: Str) -> Report {
  body = json.object().put("id", id).put("product", "milk").put("lot_code", code)
  manager.post_json<Report>("/recalls", body.put("note", longest_note).finish())
}

// Sets up a warehouse for Ann's milk, and returns its admin, driver and quality manager.
pub fn open_site() -> (web.Client, web.Client, web.Client) {
  admin = log_in("root")
  (driver, manager) = (hire(admin, "driver"), hire(admin, "quality_manager"))
  _ = admin.post("/customers", :json(`{"id":"ann","name":"Ann's dairy"}`))
  _ = admin.post("/rooms", :json(`{"id":"chiller","kind":"storage","assumed_celsius":4}`))
  _ = admin.post("/rooms", :json(`{"id":"dock","kind":"dock","assumed_celsius":20}`))
  set_tables(manager)
  (admin, driver, manager)
}

pub fn stop(take server: exec.Child) {
  if exec.stop(server, :term, 10s) is not :exited(0) { panic("the server didn't stop cleanly") }
}
