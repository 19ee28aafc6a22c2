// Writes that are sent again with the same idempotency key.
import json
import server/scenarios { Reply, TestClient, day, stored_rows, wait }
import /src/main { restart, with_server }
import ./helpers/clients { hire, id_of, log_in, with_key }
import ./helpers/replies { codes_on, refusal, timeline_of }
import ./helpers/site {
  Site, correct, cream, delivery, move_now, new_recall, open_mistyped_site, open_readme_site,
}

with scenarios

fn outcome(reply: Reply) -> Text { "{reply.status()} {reply.body}" }

test "a correction that's retried days later doesn't undo the one after it" {
  with_server(() => {
    site = open_mistyped_site(["P1"])
    driver = with_key(site.driver, "k1")
    first = correct(driver, "P1", "L17")
    expect first.status() == 200 and correct(site.manager, "P1", "L77").status() == 200

    site.keep_chilled(0, 25 * 60)
    expect outcome(correct(driver, "P1", "L17")) == outcome(first)
    site.keep_chilled(25 * 60, 191 * 60)
    restart()
    expect outcome(correct(with_key(log_in("dan"), "k1"), "P1", "L17")) == outcome(first)

    expect codes_on(site.driver, "P1") == "L77: L71 to L17 by dan, L17 to L77 by quinn"
    expect site.recall("R1", "L77").int_at("cases.stored") == 48
    expect refusal(site.driver.post("/pallets/P1/ship", "")) == "409 held"
  })
}

test "a move or a release that's retried a day later isn't made again" {
  with_server(() => {
    site = open_readme_site()
    site.receive_ago("P2", "chiller", 600)
    site.receive_ago("P3", "dock", 70)
    (driver, manager) = (with_key(site.driver, "k2"), with_key(site.manager, "k3"))
    review = site.review("P3")
    moved = move_now(driver, "P2", "chiller")
    expect move_now(site.driver, "P2", "dock").status() == 200
    released = manager.post("/pallets/P3/release", review)
    expect moved.status() == 200 and released.status() == 200

    site.keep_chilled(0, 25 * 60)
    expect outcome(move_now(driver, "P2", "chiller")) == outcome(moved)
    expect outcome(manager.post("/pallets/P3/release", review)) == outcome(released)
    pallet = site.ann.get("/pallets/P2")
    expect pallet.text_at("room") == "dock" and pallet.int_at("lots.0.dock_minutes") == 1_500
    expect timeline_of(site.ann, "P2").stays.size == 3
    for label in ["P2", "P3"] { expect site.holds(label) == `["unmonitored"]` }
  })
}

// The pallet's room, and how many stays its lot has.
fn Site.whereabouts(self, label: Str) -> (Text, Int) {
  (@ann.get("/pallets/{label}").text_at("room"), timeline_of(@ann, label).stays.size)
}

test "a key is used up only by a write that's done, and only for the caller who sent it" {
  with_server(() => {
    site = open_readme_site()
    driver = with_key(site.driver, "k1")
    expect move_now(driver, "P1", "dock").status() == 404
    site.receive_ago("P1", "chiller", 600)
    expect move_now(driver, "P1", "dock").status() == 200

    expect refusal(move_now(driver, "P1", "chiller")) == "409 key_reused"
    expect site.whereabouts("P1") == ("dock", 2)

    other = with_key(hire(site.admin, "dora", "driver"), "k1")
    expect move_now(other, "P1", "chiller").status() == 200
    expect site.whereabouts("P1") == ("chiller", 3)
  })
}

test "after eight days a key is forgotten, and a repeat is done as a new write" {
  with_server(() => {
    site = open_readme_site()
    site.receive_ago("P1", "chiller", 600)
    driver = with_key(site.driver, "k1")
    expect move_now(driver, "P1", "chiller").status() == 200
    expect move_now(site.driver, "P1", "dock").status() == 200

    wait(8 * day + 1h)
    expect move_now(driver, "P1", "chiller").status() == 200
    expect site.whereabouts("P1") == ("chiller", 4)
  })
}

// One call of each route that writes, each with a key of its own. They succeed in this order.
fn every_write(site: Site) -> List<(TestClient, Str, Text, Text)> {
  Site { admin, manager, driver, .. } = site
  site.receive_ago("H", "dock", 70)
  sensor = admin.get("/rooms/chiller/sensors").text_at("items.0.id")
  passwords = `{"password":"dee password","new_password":"a new password"}`
  var writes: List<(TestClient, Str, Text, Text)> = [
    (admin, "POST", "/customers", `{"id":"bo","name":"Bo"}`),
    (admin, "POST", "/people", `{"name":"eve","password":"eve password","role":"driver"}`),
    (admin, "DELETE", "/people/{id_of(site.ann)}", ""),
    (admin, "POST", "/rooms", `{"id":"shed","kind":"storage","assumed_celsius":2}`),
    (admin, "POST", "/rooms/shed/sensors", `{"label":"a","password":"root password"}`),
    (admin, "DELETE", "/rooms/chiller/sensors/{sensor}", ""),
    (site.dispatcher, "POST", "/password", passwords),
    (log_in("dan"), "POST", "/logout", ""),
    (site.dock, "POST", "/readings", `{"readings":[{"celsius":7}]}`),
    (manager, "PUT", "/products/cream", json.encode(cream)),
    (driver, "POST", "/pallets", delivery("A", "dock").finish()),
    (driver, "POST", "/pallets/A/correct_code", `{"lot_code":"L2","note":"Misread"}`),
    (driver, "POST", "/pallets/A/split", `{"new_label":"B","cases":1}`),
    (driver, "POST", "/pallets/A/combine", `{"other_label":"B"}`),
    (driver, "POST", "/pallets/H/move", `{"room":"chiller"}`),
    (manager, "POST", "/pallets/H/release", site.review("H")),
    (driver, "POST", "/pallets/H/ship", ""),
    (manager, "POST", "/pallets/A/discard", `{"note":"Sour."}`),
    (manager, "POST", "/recalls", new_recall("R1", "L77")),
    (manager, "POST", "/recalls/R1/lift", `{"note":"Cleared."}`),
  ]

  for index, edit write in writes { write.0 = with_key(write.0, "k{index}") }
  writes
}

fn warehouse_rows() -> List<scenarios.StoredRow> {
  stored_rows().filter(row => not row.table.starts_with("kit_"))
}

test "for eight days, a repeat of any write is treated as it is at once" {
  (later, restarts) = (each(25h, 7 * day, 8 * day - 1m), each(false, true))
  with_server(() => {
    writes = every_write(open_readme_site())

    // A route that's added has to be listed. The one that's left out is `POST /login`.
    expect writes.size == scenarios.served_routes().count(route => route.0 != "GET") - 1
    for (client, method, path, body) in writes {
      expect client.call(method, path, body).status() < 300
    }

    at_once = writes.map(((client, method, path, body)) => outcome(client.call(method, path, body)))
    wait(later)
    if restarts { restart() }

    before = warehouse_rows()
    for index, (client, method, path, body) in writes {
      expect outcome(client.call(method, path, body)) == at_once[index]
    }

    expect warehouse_rows() == before
  })
}
