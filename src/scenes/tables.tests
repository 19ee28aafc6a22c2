// The quality manager's tables for a product.
import json
import server/scenarios { Reply, wait }
import /src/main { with_server }
import /src/product { Profile }
import /src/samples { milk }
import ./helpers/clients { hire, log_in }
import ./helpers/replies { refusal }
import ./helpers/site { Site, open_readme_site, open_site, readme_milk }

with scenarios

test "only the quality manager sets a product's tables, and they have to make sense" {
  with_server(() => {
    admin = log_in("root")
    manager = hire(admin, "quinn", "quality_manager")
    tables = json.encode(milk)
    expect admin.put("/products/milk", tables).status() == 403
    expect manager.put("/products/milk", tables).status() == 201
    expect manager.put("/products/milk", json.encode(Profile { ..milk, lag_minutes: 90 })).status()
      == 200
    expect admin.get("/products").int_at("items.0.lag_minutes") == 90

    restores_life = tables.replace(`"rate":2.000`, `"rate":-2`)
    expect manager.put("/products/milk", restores_life).text_at("field") == "bands[0].rate"
    out_of_order = tables.replace(`"above_celsius":10.00`, `"above_celsius":4`)
    expect manager.put("/products/milk", out_of_order).text_at("field") == "bands"
  })
}

test "a new allowance applies to the minutes already counted, both ways" {
  with_server(() => {
    site = open_site()
    site.receive("A", "chiller")
    wait(20m)
    for (allowance, plan) in [(20, "ship A, hold"), (19, "ship, hold A"), (60, "ship A, hold")] {
      tables = json.encode(Profile { ..milk, max_unmonitored_minutes: allowance })
      expect site.manager.put("/products/milk", tables).status() == 200
      expect site.plan() == plan
    }
  })
}

fn Site.set_lag(self, lag_minutes: Int) -> Reply {
  @manager.put("/products/milk", json.encode(Profile { ..readme_milk, lag_minutes }))
}

test "a product takes a thousand revisions, and after that only the tables that it has" {
  with_server(() => {
    site = open_readme_site()
    for lag in 121..=1_120 { expect site.set_lag(lag).status() == 200 }
    expect refusal(site.set_lag(1_121)) == "409 too_many_revisions"
    expect site.set_lag(1_120).status() == 200
    expect site.manager.get("/products").int_at("items.0.lag_minutes") == 1_120
  })
}
