// What each role may do, and what a customer can see.
import json
import server/access_test
import server/request_search
import server/scenarios { move_clock, wait }
import server/two_worlds
import /src/main { with_server }
import /src/samples { milk }
import ./helpers/clients { add_customer, add_person, add_sensor, hire, log_in, send_reading }
import ./helpers/replies { listed }
import ./helpers/site { correct, delivery, move_now, new_recall, open_site, send_split }
import ./helpers/times { ago }

with scenarios

test "each role may do its own job, and no other" {
  with_server(() => {
    site = open_site()
    people = [
      ("admin", site.admin),
      ("manager", site.manager),
      ("dispatcher", site.dispatcher),
      ("driver", site.driver),
      ("customer", site.ann),
    ]
    routes = [
      ("GET", "/people", "", "admin"),
      ("POST", "/people", `{"name":"eve","password":"eve password","role":"driver"}`, "admin"),
      ("DELETE", "/people/nobody", "", "admin"),
      ("POST", "/customers", `{"id":"bo","name":"Bo"}`, "admin"),
      ("POST", "/rooms", `{"id":"shed","kind":"storage","assumed_celsius":2}`, "admin"),
      ("GET", "/rooms/dock/sensors", "", "admin"),
      ("POST", "/rooms/dock/sensors", `{"label":"a"}`, "admin"),
      ("DELETE", "/rooms/dock/sensors/none", "", "admin"),
      ("GET", "/customers", "", "admin manager dispatcher driver"),
      ("GET", "/rooms", "", "admin manager dispatcher driver"),
      ("GET", "/rooms/dock/air", "", "admin manager dispatcher driver"),
      ("GET", "/products", "", "admin manager dispatcher driver"),
      ("PUT", "/products/milk", json.encode(milk), "manager"),
      ("POST", "/pallets", delivery("A", "dock").finish(), "driver"),
      ("POST", "/pallets/A/move", `{"room":"dock"}`, "driver"),
      ("POST", "/pallets/A/split", `{"new_label":"B","cases":1}`, "driver"),
      ("POST", "/pallets/A/combine", `{"other_label":"B"}`, "driver"),
      ("GET", "/dispatch", "", "manager dispatcher"),
      ("POST", "/pallets/A/release", `{"lots":[],"note":"Fine."}`, "manager"),
      ("POST", "/pallets/A/ship", "", "dispatcher driver"),
      ("POST", "/pallets/A/discard", `{"note":"Sour."}`, "manager"),
      ("POST", "/pallets/A/correct_code", `{"lot_code":"L2","note":"Misread"}`, "manager driver"),
      ("POST", "/recalls", new_recall("R1", "L77", "ann"), "manager"),
      ("GET", "/recalls", "", "admin manager dispatcher driver"),
      ("GET", "/recalls/R1", "", "admin manager dispatcher driver"),
      ("POST", "/recalls/R1/lift", `{"note":"Cleared."}`, "manager"),
    ]

    for (method, path, body, allowed) in routes {
      for (role, client) in people {
        expect (client.call(method, path, body).status() == 403) == not allowed.contains(role)
      }

      expect site.dock.call(method, path, body).status() == 401
    }
  })
}

test "a customer reads their own pallets' histories, and nobody else's" {
  with_server(() => {
    site = open_site()
    bo = add_customer(site.admin, "bo")
    site.receive("A", "dock")
    site.receive("B", "chiller", "bo")
    site.pass(5)
    _ = move_now(site.driver, "A", "chiller")
    site.pass(5)

    history = site.ann.get("/pallets/A/history?from=2027-03-01T09:04:00Z")
    expect history.text_at("lots.0.stays.0.room") == "dock"
    expect history.json_at("lots.0.stays.0.shelf_life_used_minutes") == "30.000"
    expect history.int_at("lots.0.points.size") == 6
    expect history.json_at("lots.0.points.0.celsius") == "20.00"
    expect not history.contains(`"by"`)
    expect site.manager.get("/pallets/A/history").text_at("lots.0.stays.0.by") == "dan"

    for path in ["/pallets/A", "/pallets/A/history", "/pallets?customer=ann"] {
      expect site.ann.get(path).status() == 200
      expect bo.get(path).status() == 404 and bo.get(path).body == bo.get("/pallets/Z").body
    }

    expect bo.get("/pallets").int_at("items.size") == 1
    cursor = site.dispatcher.get("/pallets?limit=1").text_at("next")
    expect site.dispatcher.get("/pallets?limit=1&cursor={cursor}").text_at("items.0.label") == "B"
    expect site.dispatcher.get("/pallets?customer=bo").int_at("items.size") == 1
  })
}

// This runs with another customer's pallets and without them, and fails if Ann is sent one
// different byte. She has pallets from before theirs and after, with labels on both sides of
// theirs.
test "a customer's replies, cursors and refusals don't depend on another's pallets" {
  set_time_limit(5m)
  name = each("al", "bo")  // These come before her and after her in the index.
  two_worlds.run(with_server, worlds => {
    site = open_site()
    other = add_customer(site.admin, name)
    site.receive("A", "dock")
    move_clock(-1m)  // An id that's made from the time becomes a counter while the clock is behind.
    their_page = worlds.secretly(owner: other, outsiders: [site.ann], () => {
      for label in ["B1", "B2", "B3"] { site.receive(label, "dock", name) }
      expect site.driver.post("/pallets/B1/combine", `{"other_label":"B2"}`).status() == 200
      expect site.driver.post("/pallets/B3/ship", "").status() == 200
      expect move_now(site.driver, "B1", "chiller").status() == 200
      site.receive("B4", "dock", name)
      for label in ["B5", "E"] { _ = site.receive_lot(label, name, "milk", "ann lot", 10) }
      other.get("/pallets?limit=1")
    })

    site.receive("C", "dock")
    site.split("C", "D", 3)
    wait(2m)

    var cursor = ""
    for _ in 0..2 {
      cursor = site.ann.get("/pallets?limit=1&cursor={cursor}").text_at("next")
    }

    expect site.ann.get("/pallets?limit=1&cursor={cursor}").json_at("next") == "null"
    expect listed(site.ann, "/pallets?limit=1&lot_code=ann+lot") == "A C D"
    worlds.also_get([
      "/pallets?lot_code={name}+lot",
      "/pallets?limit=1&cursor={their_page.text_at("next")}",
      "/pallets?status=emptied",
      "/pallets?status=shipped",
    ])
  })
}

// ## Every route, found automatically

// Staff are shared by all customers, so they're hired before any customer is set up.
fn with_site(scene: fn()) {
  with_server(() => {
    open_site().pass(1)
    scene()
  })
}

// A company with a login, and pallets that have been through each kind of scan.
fn set_up_customer(name: Str) -> access_test.Customer {
  (admin, manager, driver) = (log_in("root"), log_in("quinn"), log_in("dan"))
  (id, company) = ("{name}-co", add_customer(admin, "{name}-co"))
  spare_id = add_person(admin, "{name}-spare", "customer", id).text_at("id")
  for label in ["{name}-1", "{name}-2", "{name}-3"] {
    expect driver.post("/pallets", delivery(label, "dock", id).finish()).status() == 201
  }

  _ = send_split(driver, "{name}-1", "{name}-4", 2, minutes_ago: -2)
  _ = driver.post(
    "/pallets/{name}-2/combine",
    json.object().put("other_label", "{name}-3").finish(),
  )
  _ = move_now(driver, "{name}-2", "chiller")
  _ = driver.post("/pallets/{name}-4/ship", "")
  unmonitored = delivery("{name}-5", "dock", id).put("at", "2027-03-01T08:00:00Z")
  lot = driver.post("/pallets", unmonitored.finish()).text_at("lots.0.id")
  review = json.object().put("lots", [lot]).put("note", "Probed for {name}.").finish()
  expect manager.post("/pallets/{name}-5/release", review).status() == 200
  missed = ago(json.object().put("room", "chiller"), 30)
  expect driver.post("/pallets/{name}-5/move", missed).status() == 202
  for recall in [new_recall("{name}-r1", "{id} lot"), new_recall("{name}-r2", "{id} old", id)] {
    expect manager.post("/recalls", recall).status() == 201
  }

  expect manager.post("/recalls/{name}-r1/lift", `{"note":"Cleared."}`).status() == 200
  expect correct(driver, "{name}-1", "{id} corrected").status() == 200
  _ = company.get("/pallets/{name}-2/history")
  _ = manager.put("/products/milk", json.encode(milk))
  for role in ["quality_manager", "dispatcher"] { _ = add_person(admin, "{name}-{role}", role) }
  passwords =
    json.object().put("password", "{name}-driver password").put("new_password", "a new password")
  _ = hire(admin, "{name}-driver", "driver").post("/password", passwords.finish())
  sensor = add_sensor(admin, "dock")
  send_reading(sensor, 20)
  expect sensor.post("/readings", `{"readings":[{"celsius":19},{"celsius":18}]}`).status() == 200
  access_test.Customer {
    people: [company],
    staff: [admin, manager, driver, sensor],
    staff_only: [
      "/people/*", "/customers", "/rooms/*", "/products/*", "/readings", "/dispatch",
      "/recalls/*", "POST /pallets/*",
    ],
    leavers: [(log_in("{name}-spare"), admin.new_request("DELETE", "/people/{spare_id}", ""))],
  }
}

// This finds each route by itself, and fails if one customer can see or change another's data.
test "each route keeps customers apart" {
  set_time_limit(5m)
  access_test.run(with_site, set_up_customer)
}

// This sends thousands of generated requests, and fails if one breaks a rule in state.stet, causes
// a panic or gets a 500.
test "no sequence of requests breaks a rule" (seed: request_search.Seed) {
  set_time_limit(5m)
  request_search.run(with_site, seed, set_up_customer)
}
