// A product's limit on warmth, and what a release accepts.
import json
import server/scenarios { wait }
import /src/main { restart, with_server }
import /src/product { Profile, WarmthLimit }
import ./helpers/clients { add_sensor, send_reading, send_readings_ago }
import ./helpers/replies { refusal, warmth_of }
import ./helpers/site { Site, cream, move_now, open_cream_site }

with scenarios

fn Site.limit_cream(self, limit: WarmthLimit?) {
  tables = json.encode(Profile { ..cream, max_warm_degree_minutes: limit })
  expect @manager.put("/products/cream", tables).status() == 200
}

fn Site.warmth(self, label: Str) -> Text { warmth_of(@ann.get("/pallets/{label}")) }

test "a lot is held while its warmth is over the limit that its product has now" {
  with_server(() => {
    site = open_cream_site()
    site.receive_ago("A", "dock", 60, "cream")
    site.receive_ago("B", "dock", 61, "cream")
    expect site.warmth("A") == "600.00 600.00 []"
    expect site.warmth("B") == `610.00 610.00 ["too_warm"]`
    expect site.plan() == "ship A, hold B"
    expect refusal(site.driver.post("/pallets/B/ship", "")) == "409 held"
    expect refusal(site.release("A")) == "409 not_held"
    expect move_now(site.driver, "B", "chiller").json_at("holds") == `["too_warm"]`

    limits: List<(WarmthLimit?, Bool)> = [
      (610, false),
      (609.99, true),
      (600, true),
      (none, false),
      (0, true),
      (100_000_000, false),
    ]
    for (limit, is_held) in limits {
      site.limit_cream(limit)
      expect site.holds("B") == if is_held { `["too_warm"]` } else { "[]" }
    }
  })
}

test "a limit on warmth is optional, and is written and shown in degrees" {
  with_server(() => {
    site = open_cream_site()
    products = site.driver.get("/products")
    expect products.json_at("items.0.max_warm_degree_minutes") == "600.00"
    expect not products.json_at("items.1").contains("max_warm")
    for limit in ["-1", "100000000.01"] {
      reply = site.manager.put("/products/cream", json.encode(cream).replace("600.00", limit))
      expect reply.status() == 400 and reply.text_at("field") == "max_warm_degree_minutes"
    }
  })
}

test "a late move doesn't let a lot that was too warm ship unreviewed" {
  with_server(() => {
    site = open_cream_site()
    site.receive_ago("C", "dock", 100, "cream")
    expect site.warmth("C") == `1000.00 1000.00 ["too_warm"]`
    expect warmth_of(site.move_ago("C", "chiller", 90)) == `100.00 100.00 ["late_scan"]`
  })
}

test "a late reading can end a hold for warmth" {
  with_server(() => {
    site = open_cream_site()
    site.receive_ago("A", "dock", 61, "cream")
    send_readings_ago(site.dock, 4, [31])
    expect site.warmth("A") == "600.00 600.00 []"
  })
}

test "late bad news counts against a lot that was released, wherever its cases are" {
  with_server(() => {
    site = open_cream_site()
    site.receive_ago("D", "dock", 100, "cream")
    expect move_now(site.driver, "D", "chiller").status() == 200
    expect warmth_of(site.release("D")) == "1000.00 0.00 []"
    site.split("D", "E", 12)

    second = add_sensor(site.admin, "dock")
    send_readings_ago(second, 24, [90, 75, 60, 45])
    for label in ["D", "E"] { expect site.warmth(label) == "1600.00 600.00 []" }
    send_readings_ago(second, 24, [30])
    for _ in 0..2 {
      for label in ["D", "E"] { expect site.warmth(label) == `1750.00 750.00 ["too_warm"]` }
      restart()
    }

    // Each lot on a pallet has its own total accepted.
    site.receive_ago("G", "chiller", 0, "cream")
    expect site.driver.post("/pallets/G/combine", `{"other_label":"E"}`).json_at("holds")
      == `["too_warm"]`
    released = site.release("G")
    expect warmth_of(released) == "0.00 0.00 []"
    expect released.json_at("lots.1.unreviewed_warm_degree_minutes") == "0.00"
    expect site.plan() == "ship G, hold D"
  })
}

test "late good news gives a lot that was released no credit" {
  with_server(() => {
    site = open_cream_site()
    site.receive_ago("F", "dock", 400, "cream")
    expect site.warmth("F") == `5100.00 5100.00 ["unmonitored","too_warm"]`
    expect site.release("F").status() == 200
    send_readings_ago(site.dock, 14, List.filled_by(10, i => 310 + i * 10))
    expect site.warmth("F") == "4000.00 0.00 []"

    for _ in 0..6 {
      wait(10m)
      send_reading(site.dock, 14)
    }

    expect site.warmth("F") == "4600.00 600.00 []"
    wait(1m)
    expect site.warmth("F") == `4610.00 610.00 ["too_warm"]`
  })
}
