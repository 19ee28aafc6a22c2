// Opening and lifting recalls, what they hold, and their reports.
import server/scenarios { wait }
import /src/main { restart, with_server }
import ./helpers/clients { log_in }
import ./helpers/replies {
  covered_lots, covered_text, listed, lot_ids, recalled_on, refusal, timeline_of,
}
import ./helpers/site { new_recall, open_readme_site, open_scattered_site, open_site }

with scenarios

test "a recall says who opened and lifted it, and each happens once" {
  with_server(() => {
    site = open_site()
    opened = site.recall("R2", " l77", "ann")
    expect opened.status() == 201 and not opened.contains("lifted")
    expect ["id", "product", "lot_code", "customer", "note", "status", "opened.by", "opened.note"]
        .map(field => opened.text_at(field))
        .join(",")
      == "R2,milk, l77,ann,Listeria.,open,quinn,Listeria."
    expect opened.text_at("opened.at").starts_with("2027-03-01T09:00:")
    expect site.driver.get("/recalls/R2").body == opened.body

    wait(5m)
    lifted = site.lift("R2")
    expect lifted.status() == 200 and lifted.text_at("status") == "lifted"
    expect lifted.json_at("opened") == opened.json_at("opened")
    expect lifted.text_at("lifted.by") == "quinn" and lifted.text_at("lifted.note") == "Cleared."
    expect lifted.text_at("lifted.at").starts_with("2027-03-01T09:05:")
    expect refusal(site.lift("R2")) == "409 already_lifted"
    expect refusal(site.recall("R2", "L1")) == "409 taken"
    expect site.driver.get("/recalls/R2").body == lifted.body

    expect not site.recall("R1", "L1").contains("customer")
    expect listed(site.admin, "/recalls?limit=1", "id") == "R1 R2"
    expect listed(site.admin, "/recalls?limit=5", "status") == "open lifted"
  })
}

test "a recall that's refused says why, and isn't saved" {
  with_server(() => {
    site = open_site()
    for (field, reply) in [
      ("product", site.recall("R1", "L77", product: "eggs")),
      ("customer", site.recall("R1", "L77", "nobody")),
      ("lot_code", site.recall("R1", "  ")),
      ("id", site.recall("R/1", "L77")),
    ] {
      expect reply.status() == 400 and reply.text_at("field") == field
    }

    expect site.driver.get("/recalls/R1").status() == 404 and site.lift("R1").status() == 404
    expect site.ann.get("/recalls/R1").status() == 403
    expect site.driver.get("/recalls").int_at("items.size") == 0
  })
}

test "a recall holds its cases wherever they are, and no release ends that" {
  with_server(() => {
    site = open_scattered_site()
    expect site.recall("R1", "L77").status() == 201
    for label in ["P1", "P2"] {
      expect recalled_on(site.driver, label) == `["recalled"] true`
    }

    expect recalled_on(site.ann, "P3") == `["recalled"] false true`
    expect recalled_on(site.ann, "P4") == "[] false"
    for label in ["P5", "P6"] { expect recalled_on(site.ann, label) == "[] true" }
    expect site.plan() == "ship P4, hold P1 P3 P2"
    expect refusal(site.release("P1")) == "409 not_held"
    expect refusal(site.driver.post("/pallets/P3/ship", "")) == "409 held"

    site.split("P3", "P8", 48, lot_ids(site.driver.get("/pallets/P3"))[0])
    expect site.driver.post("/pallets/P8/ship", "").text_at("status") == "shipped"
    for (path, body) in [("move", `{"room":"chiller"}`), ("combine", `{"other_label":"P3"}`)] {
      expect site.driver.post("/pallets/P1/{path}", body).json_at("holds") == `["recalled"]`
    }

    expect site.manager.post("/pallets/P1/discard", `{"note":"Recalled."}`).json_at("holds") == "[]"
  })
}

test "a recall holds later arrivals, and a lot is held until its last recall is lifted" {
  with_server(() => {
    site = open_scattered_site()
    _ = site.recall("R1", "L77")
    expect site.receive_lot("P9", "ann", "milk", "l77", 5).json_at("holds") == `["recalled"]`
    expect site.recall("R2", "L77", "bo").status() == 201
    restart()

    expect site.lift("R1").status() == 200
    for label in ["P1", "P3", "P9"] { expect site.holds(label) == "[]" }
    expect recalled_on(site.ann, "P5") == "[] false"
    expect recalled_on(site.driver, "P2") == `["recalled"] true`
    expect refusal(site.lift("R1")) == "409 already_lifted"
    expect refusal(site.recall("R1", "L77")) == "409 taken"

    expect site.driver.get("/recalls/R2").status() == 200
    expect site.driver.post("/recalls/R2/lift", `{"note":"Fine."}`).status() == 403
    expect site.driver.post("/recalls", new_recall("R3", "L78")).status() == 403
    expect log_in("bo").get("/recalls/R2").status() == 403
  })
}

test "a late move holds a recalled lot for review, which outlasts the recall" {
  with_server(() => {
    site = open_readme_site()
    site.receive_ago("A", "chiller", 30)
    _ = site.recall("R1", "L77")
    expect site.move_ago("A", "chiller", 10).json_at("holds") == `["late_scan","recalled"]`
    _ = site.lift("R1")
    expect site.holds("A") == `["late_scan"]`
  })
}

test "a recall's report finds its cases, whether they're stored, shipped or discarded" {
  with_server(() => {
    site = open_scattered_site()
    wait(5m)
    opened = site.recall("R1", "L77")
    expect opened.json_at("cases") == `{"stored":50,"shipped":12,"discarded":6}`
    lots = covered_lots(opened)
    expect lots.map(it => covered_text(it)) == [
      "P1 ann 20 stored chiller",
      "P2 bo 20 stored chiller",
      "P3 ann 10 stored chiller",
      "P5 ann 12 shipped chiller",
      "P6 ann 6 discarded chiller",
    ]
    expect lots[2].lot == lot_ids(site.ann.get("/pallets/P3"))[1]
    for i in 0..3 { expect not opened.json_at("lots.{i}").contains("left_at") }
    for lot in lots[3..] {
      expect lot.left_at == timeline_of(site.ann, lot.pallet).stays.last()?.at
    }

    _ = site.receive_lot("P9", "ann", "milk", "l77", 5)
    expect site.driver.get("/recalls/R1").int_at("cases.stored") == 55
    expect site.recall("R2", "L77", "bo").json_at("cases")
      == `{"stored":20,"shipped":0,"discarded":0}`
    restart()

    // It goes on following the cases once it's lifted.
    expect site.lift("R1").int_at("cases.stored") == 55
    expect site.driver.post("/pallets/P9/combine", `{"other_label":"P1"}`).status() == 200
    expect site.driver.post("/pallets/P9/ship", "").status() == 200
    later = site.driver.get("/recalls/R1")
    expect later.json_at("cases") == `{"stored":30,"shipped":37,"discarded":6}`
    expect covered_lots(later).map(it => "{it.pallet} {it.cases}").join(", ")
      == "P2 20, P3 10, P5 12, P6 6, P9 5, P9 20"
  })
}

test "a recall that matches nothing has an empty report, and a list has no reports" {
  with_server(() => {
    site = open_scattered_site()
    opened = site.recall("R1", "L7")
    expect opened.status() == 201 and opened.json_at("lots") == "[]"
    expect opened.json_at("cases") == `{"stored":0,"shipped":0,"discarded":0}`
    list = site.driver.get("/recalls")
    expect list.text_at("items.0.id") == "R1"
    expect not list.contains(`"cases"`) and not list.contains(`"lots"`)
  })
}
