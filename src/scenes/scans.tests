// Receiving, moving, splitting and combining pallets, and counting their cases.
import server/scenarios
import /src/main { with_server }
import ./helpers/clients { add_customer }
import ./helpers/site { delivery, move_now, open_site }

with scenarios

test "cases carry their time on the dock through a split and a combination" {
  with_server(() => {
    site = open_site()
    site.receive("A", "dock")
    site.receive("B", "chiller")
    site.pass(20)
    site.split("A", "C", 3)
    expect move_now(site.driver, "C", "chiller").text_at("room") == "chiller"
    site.pass(10)

    combined = site.driver.post("/pallets/B/combine", `{"other_label":"C"}`)
    expect combined.int_at("cases") == 13
    expect combined.json_at("lots.0.shelf_life_left_minutes") == "9970.000"
    expect combined.json_at("lots.1.shelf_life_left_minutes") == "9870.000"
    expect combined.json_at("shelf_life_left_minutes") == "9870.000"
    expect combined.json_at("lots.1.celsius") == "2.00"
    expect combined.json_at("lots.1.peak_celsius") == "20.00"
    expect combined.json_at("lots.0.peak_celsius") == "2.00"
    expect combined.int_at("lots.1.dock_minutes") == 20
    expect combined.json_at("lots.1.dock_warm_degree_minutes") == "320.00"
  })
}

test "a scan that's refused says why" {
  with_server(() => {
    site = open_site()
    site.receive("A", "dock")
    refusals = [
      ("/pallets", delivery("A", "dock").finish(), 409, "taken"),
      ("/pallets", delivery("B", "attic").finish(), 400, "room"),
      ("/pallets", delivery("B", "dock", "nobody").finish(), 400, "customer"),
      ("/pallets", delivery("B", "dock").put("shelf_life_minutes", 10_001).finish(), 400, "shelf"),
      ("/pallets/Z/move", `{"room":"dock"}`, 404, "not_found"),
      ("/pallets/A/move", `{"room":"dock","at":"2027-03-01T08:00:00Z"}`, 409, "out_of_order"),
      ("/pallets/A/move", `{"room":"dock","at":"2027-03-01T10:00:00Z"}`, 422, "in_future"),
      ("/pallets/A/split", `{"new_label":"A","cases":1}`, 409, "taken"),
      ("/pallets/A/split", `{"new_label":"B","cases":0}`, 400, "cases"),
      ("/pallets/A/split", `{"new_label":"B","cases":11}`, 409, "too_few_cases"),
      ("/pallets/A/combine", `{"other_label":"A"}`, 409, "same_pallet"),
    ]

    for (path, body, status, word) in refusals {
      reply = site.driver.post(path, body)
      expect reply.status() == status and reply.contains(word)
    }
  })
}

test "an emptied pallet says where its cases went" {
  with_server(() => {
    site = open_site()
    for label in ["A", "B"] { site.receive(label, "dock") }
    _ = site.driver.post("/pallets/A/combine", `{"other_label":"B"}`)
    expect site.ann.get("/pallets/B/history").text_at("combined_into") == "A"
    expect site.ann.get("/pallets?status=emptied").text_at("items.0.label") == "B"
    expect site.ann.get("/pallets/A/history").text_at("lots.1.stays.0.pallet") == "B"
  })
}

test "every case that came in is stored, shipped or discarded" {
  with_server(() => {
    site = open_site()
    bo = add_customer(site.admin, "bo")
    for label in ["A", "B"] { site.receive(label, "dock") }
    site.split("A", "C", 3)
    site.split("A", "D", 2)
    _ = site.driver.post("/pallets/B/combine", `{"other_label":"C"}`)
    _ = site.driver.post("/pallets/B/ship", "")
    _ = site.manager.post("/pallets/D/discard", `{"note":"Crushed."}`)
    expect site.ann.get("/stock").json_at("stock.0")
      == `{"customer":"ann","product":"milk","received":20,"stored":5,"shipped":13,"discarded":2}`
    expect bo.get("/stock").int_at("stock.size") == 0
    expect bo.get("/stock?customer=ann").status() == 404
  })
}
