// Runs the built server on real sockets and files, with the largest requests that it takes and a
// week-old warehouse. Tests of behavior, races and failures are in src/main.tests.
//
// It starts in an empty folder, with the program's path in PROGRAM and its address in URL.
import exec
import json { Json }
import settings
import web

const pallet_count = 1_000
const most_readings = 20_000
const most_lots = 100
const most_bands = 100
const most_sensors = 100
const busy_rooms = 7

data Session is Json { token: Text }
data Sensor is Json { key: Text }
data Reading is Json { celsius: F64, at: Moment }
data Outcome is Json { accepted: Int }
data Band is Json { above_celsius: Int, rate: Int }
data Entry is Json { label: Text }
data Plan is Json { ship: List<Entry>, hold: List<Entry> }
data Point is Json { minutes: Int }
data Timeline is Json { points: List<Point> }
data History is Json { lots: List<Timeline> }
data Lot is Json { id: Text }
data Pallet is Json { status: Text, lots: List<Lot> }
data Count is Json { received: Int, stored: Int, shipped: Int }
data Stock is Json { stock: List<Count> }

// Starts the server, and waits until it says that it's ready.
fn start() -> exec.Child {
  program = settings.program("PROGRAM") else panic("PROGRAM isn't set")
  env = [
    exec.Variable { name: "ADMIN_NAME", value: "root" },
    exec.Variable { name: "ADMIN_PASSWORD", value: "a long password" },
  ]
  options = exec.Start { output: :pipe, error: :inherit, env, overrides: exec.any_environment() }
  :started(server) = exec.start(program, options) else panic("the server didn't start")
  if Exec.stream(server, :output)?.next() is none { panic("the server didn't start") }
  server
}

fn client(token: Text? = none) -> web.Client {
  url = settings.url("URL") else panic("URL isn't set")
  var api = web.Client { site: web.site(url), timeout: 2m }
  if token is some(secret) { api.auth = web.bearer_from_secret(copy secret, url) }
  api
}

fn log_in(name: Str) -> web.Client {
  login = json.object().put("name", name).put("password", "a long password")
  client(client().post_json<Session>("/login", login.finish()).token)
}

fn hire(admin: web.Client, role: Str) -> web.Client {
  person = json.object().put("name", role).put("password", "a long password").put("role", role)
  _ = admin.post("/people", :json(person.finish()))
  log_in(role)
}

fn set_tables(manager: web.Client) {
  tables = json.object()
    .put("shelf_life_minutes", 1_000_000)
    .put("lag_minutes", 240)
    .put("warm_above_celsius", 4)
    .put("max_unmonitored_minutes", 60)
    .put("base_rate", 1)
    .put("bands", List.filled_by(most_bands, i => Band { above_celsius: i, rate: i + 1 }))
  _ = manager.request("/products/milk", web.Request { method: "PUT", body: :json(tables.finish()) })
}

fn send_backlog(sensor: web.Client, now: Moment) {
  readings =
    List.filled_by(most_readings, i => Reading { celsius: F64(i % 80) / 16.0, at: now - 30s * i })
  outcome = sensor.post_json<Outcome>("/readings", json.object().put("readings", readings).finish())
  if outcome.accepted != most_readings { panic("some readings were refused") }
}

fn receive(driver: web.Client, label: Str, room: Str, at: Moment) {
  pallet = json.object()
    .put("label", label)
    .put("customer", "ann")
    .put("product", "milk")
    .put("room", room)
    .put("lot_code", "L1")
    .put("cases", 1_000_000)
    .put("celsius", 3)
    .put("at", at)
  _ = driver.post("/pallets", :json(pallet.finish()))
}

fn scan(by: web.Client, label: Str, event: Str, take body: json.Writer) -> Pallet {
  by.post_json<Pallet>("/pallets/{label}/{event}", body.finish())
}

// Adds rooms that are full of sensors, each with a week of readings, and returns their ids.
fn add_busy_rooms(admin: web.Client, now: Moment) -> List<Text> {
  week = List.filled_by(167, hour => Reading { celsius: 2.0, at: now - 1h * hour })
  backlog = json.object().put("readings", week).finish()
  rooms = List.filled_by(busy_rooms, number => "busy{number}")
  for id in rooms {
    room = json.object().put("id", id).put("kind", "storage").put("assumed_celsius", 4)
    _ = admin.post("/rooms", :json(room.put("reading_minutes", 240).finish()))
    for _ in 0..most_sensors {
      sensor = admin.post_json<Sensor>("/rooms/{id}/sensors", `{"label":"a"}`)
      _ = client(sensor.key).post("/readings", :json(backlog))
    }
  }

  rooms
}

// Makes a held pallet with a lot from each room, whose condition takes about a second to work out.
// Its scans have to go through all the same.
fn scan_mixed_pallet(driver: web.Client, manager: web.Client, rooms: [Text], now: Moment) {
  receive(driver, "mixed", "dock", now - 2h)
  for room in rooms {
    receive(driver, room, room, now - 166h)
    _ = scan(driver, room, "move", json.object().put("room", "dock"))
    _ = scan(driver, "mixed", "combine", json.object().put("other_label", room))
  }

  lots = scan(driver, "mixed", "move", json.object().put("room", "chiller")).lots.map(lot => lot.id)
  _ = scan(manager, "mixed", "release", json.object().put("lots", lots).put("note", "Probed."))
  split = json.object().put("new_label", "sample").put("cases", 1).put("lot", lots[1])
  _ = scan(driver, "mixed", "split", split)
  _ = scan(manager, "sample", "discard", json.object().put("note", "Tasted."))
  shipped = scan(driver, "mixed", "ship", json.object())
  if shipped.status != "shipped" or shipped.lots.size != rooms.size + 1 {
    panic("the mixed pallet didn't ship whole")
  }
}

fn main() {
  var server = start()
  (admin, now) = (log_in("root"), Clock.now())
  (driver, manager) = (hire(admin, "driver"), hire(admin, "quality_manager"))
  _ = admin.post("/customers", :json(`{"id":"ann","name":"Ann's dairy"}`))
  _ = admin.post("/rooms", :json(`{"id":"chiller","kind":"storage","assumed_celsius":4}`))
  _ = admin.post("/rooms", :json(`{"id":"dock","kind":"dock","assumed_celsius":20}`))
  set_tables(manager)
  send_backlog(client(admin.post_json<Sensor>("/rooms/chiller/sensors", `{"label":"a"}`).key), now)

  receive(driver, "unmonitored", "dock", now - 2h)
  for number in 0..pallet_count { receive(driver, "P{number}", "chiller", now - 166h) }
  for number in 1..most_lots {
    _ = driver.post(
      "/pallets/P0/combine",
      :json(json.object().put("other_label", "P{number}").finish()),
    )
  }

  // It's all really on the disk.
  _ = exec.stop(server, :kill, 0s)
  server = start()
  plan = manager.get_json<Plan>("/dispatch")
  if plan.ship.size != pallet_count - most_lots + 1
      or plan.hold != [Entry { label: "unmonitored" }] {
    panic("the dispatcher's lists are wrong")
  }

  lots = manager.get_json<History>("/pallets/P0/history").lots
  if lots.count(lot => lot.points.sum(point => point.minutes) >= 166 * 60) != most_lots {
    panic("a history is incomplete")
  }

  _ = driver.post("/pallets/P0/ship", :json("\{\}"))
  (received, shipped) = ((pallet_count + 1) * 1_000_000, most_lots * 1_000_000)
  if manager.get_json<Stock>("/stock").stock
      != [Count { received, stored: received - shipped, shipped }] {
    panic("the cases don't balance")
  }

  scan_mixed_pallet(driver, manager, add_busy_rooms(admin, now), now)

  if exec.stop(server, :term, 10s) is not :exited(0) { panic("the server didn't stop cleanly") }
}
