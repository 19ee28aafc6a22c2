// Rooms, their sensors and the batches that those send.
import json
import server/scenarios { wait }
import /src/main { with_server }
import ./helpers/clients { add_room, add_sensor, hire, log_in, send_readings_ago }
import ./helpers/site { open_readme_site, open_site }

with scenarios

test "an admin adds rooms and sensors, and a sensor's key isn't a login" {
  with_server(() => {
    admin = log_in("root")
    driver = hire(admin, "dan", "driver")
    add_room(admin, "dock", "dock", 20)
    expect driver.get("/rooms").json_at("items.0")
      == `{"id":"dock","kind":"dock","assumed_celsius":20.00,"reading_minutes":15}`
    expect admin.post("/rooms", `{"id":"dock","kind":"storage","assumed_celsius":2}`).status()
      == 409
    expect admin.post("/rooms", `{"id":"a/b","kind":"storage","assumed_celsius":2}`).status() == 400

    expect add_sensor(admin, "dock").get("/rooms").status() == 401
    expect admin.post("/rooms/attic/sensors", `{"label":"a"}`).status() == 404
    expect driver.post("/rooms/dock/sensors", `{"label":"a"}`).status() == 403

    id = admin.get("/rooms/dock/sensors").text_at("items.0.id")
    expect admin.delete("/rooms/dock/sensors/{id}").status() == 204
    expect admin.get("/rooms/dock/sensors").int_at("items.size") == 0
  })
}

test "a sensor reports for its own room, until its key is revoked" {
  with_server(() => {
    admin = log_in("root")
    add_room(admin, "dock", "dock", 20)
    add_room(admin, "chiller", "storage", 4)
    sensor = add_sensor(admin, "dock")
    expect sensor.post("/readings", `{"readings":[{"celsius":12.0625}]}`).status() == 200
    expect admin.get("/rooms/dock/air").body == `{"celsius":12.06,"is_measured":true}`
    expect admin.get("/rooms/chiller/air").body == `{"celsius":4.00,"is_measured":false}`
    expect admin.post("/readings", `{"readings":[{"celsius":1}]}`).status() == 401

    _ = admin.delete("/rooms/dock/sensors/{admin.get("/rooms/dock/sensors").text_at("items.0.id")}")
    expect sensor.post("/readings", `{"readings":[{"celsius":1}]}`).status() == 401
  })
}

test "a revoked sensor's reading still stands for its room's minutes, and no longer" {
  with_server(() => {
    site = open_readme_site()
    shed = `{"id":"shed","kind":"storage","assumed_celsius":4,"reading_minutes":240}`
    expect site.admin.post("/rooms", shed).status() == 201
    send_readings_ago(add_sensor(site.admin, "shed"), 3, [300])
    site.receive_ago("P1", "shed", 300)
    sensor = site.admin.get("/rooms/shed/sensors").text_at("items.0.id")
    expect site.admin.delete("/rooms/shed/sensors/{sensor}").status() == 204

    pallet = site.ann.get("/pallets/P1")
    expect pallet.int_at("lots.0.unmonitored_minutes") == 60
    expect pallet.json_at("shelf_life_left_minutes") == "19860.000"
    expect pallet.json_at("holds") == "[]"
    wait(1m)
    expect site.holds("P1") == `["unmonitored"]`
  })
}

test "a batch's good readings are saved, and its bad ones are named" {
  with_server(() => {
    admin = log_in("root")
    add_room(admin, "dock", "dock", 20)
    sensor = add_sensor(admin, "dock")
    reply = sensor.post(
      "/readings",
      """
        \{"readings": [
          \{"celsius": 30, "at": "2027-02-01T00:00:00Z"\},
          \{"celsius": 7, "at": "2027-03-01T09:55:00+01:00"\},
          \{"celsius": -127\},
          \{"celsius": 30, "at": "2099-01-01T00:00:00Z"\}
        ]\}
        """,
    )

    expect reply.int_at("accepted") == 1
    expect reply.json_at("refused.0") == `{"index":0,"error":"too_late"}`
    expect reply.json_at("refused.1") == `{"index":2,"error":"out_of_range"}`
    expect reply.json_at("refused.2") == `{"index":3,"error":"in_future"}`
    expect admin.get("/rooms/dock/air").json_at("celsius") == "7.00"
    expect sensor.post("/readings", `{"readings":[{"celsius":1e300}]}`).status() == 422
  })
}

test "a reading with no temperature doesn't lose the rest of its batch" {
  with_server(() => {
    site = open_site()
    reply = site.dock.post("/readings", `{"readings":[{"celsius":null},{"celsius":31}]}`)
    expect reply.status() == 200 and reply.int_at("accepted") == 1
    expect reply.int_at("refused.0.index") == 0
    expect reply.text_at("refused.0.error") == "unreadable"
    expect site.admin.get("/rooms/dock/air").body == `{"celsius":31.00,"is_measured":true}`
  })
}

test "a batch that isn't strict JSON, is empty or is too large is refused whole" {
  with_server(() => {
    site = open_readme_site()
    too_many = List.filled(20_001, Text(`{"celsius":7}`)).join(",")
    for readings in [`{"celsius":7},{"celsius":NaN}`, "", too_many] {
      expect site.dock.post("/readings", "\{\"readings\":[{readings}]\}").status() == 400
    }

    expect site.admin.get("/rooms/dock/air").body == `{"celsius":25.00,"is_measured":false}`
  })
}

// What a faulty logger might send in place of a good reading.
table Fault       | sent: Str {
  no_temperature  | `{"celsius":null}`
  empty           | `{}`
  not_a_number    | `{"celsius":"NaN"}`
  overflow        | `{"celsius":1e999}`
  fault_code      | `{"celsius":-127}`
  unset_clock     | `{"celsius":99,"at":"0000-00-00T00:00:00Z"}`
  no_time_zone    | `{"celsius":99,"at":"2027-03-01T09:00:00"}`
  misspelled_time | `{"celsius":99,"time":"2027-03-01T08:00:00Z"}`
  too_late        | `{"celsius":99,"at":"1970-01-01T00:00:00Z"}`
}

type WholeDegrees = Int where -5 <= it <= 30
type Sent = good(WholeDegrees) | faulty(Fault) | number(Int) | text(Text) | list(List<Int>) | null

fn Sent.json(self) -> Text {
  match self {
    :good(celsius) => json.object().put("celsius", celsius).finish()
    :faulty(fault) => fault.sent
    :number(number) => json.encode(number)
    :text(text) => json.encode(text)
    :list(list) => json.encode(list)
    :null => "null"
  }
}

type Batch = List<Sent> where 1 <= it.size <= 12

test "whatever else is in a batch, just its good readings are saved" (batch: Batch) {
  with_server(() => {
    admin = log_in("root")
    add_room(admin, "dock", "dock", 50)
    readings = batch.map(sent => sent.json()).join(",")
    reply = add_sensor(admin, "dock").post("/readings", "\{\"readings\":[{readings}]\}")

    var good = List<Int>(), bad = List<Int>()
    for index, sent in batch {
      if sent is :good(celsius) { good.push(celsius) } else { bad.push(index) }
    }

    expect reply.status() == if good.is_empty() { 422 } else { 200 }
    expect reply.int_at("accepted") == good.size
    expect List.filled_by(reply.int_at("refused.size"), i => reply.int_at("refused.{i}.index"))
      == bad
    expect admin.get("/rooms/dock/air").json_at("celsius") == "{good.max() else 50}.00"
  })
}

test "a late reading fills the gap that it covers" {
  with_server(() => {
    site = open_site()
    site.receive("A", "chiller")
    wait(20m)
    expect site.ann.get("/pallets/A").int_at("lots.0.unmonitored_minutes") == 20
    _ = site.chiller.post("/readings", `{"readings":[{"celsius":12,"at":"2027-03-01T09:00:00Z"}]}`)
    expect site.ann.get("/pallets/A").int_at("lots.0.unmonitored_minutes") == 5
    expect site.ann.get("/pallets/A").json_at("lots.0.shelf_life_used_minutes") == "120.000"
  })
}
