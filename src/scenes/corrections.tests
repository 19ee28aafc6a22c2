// Correcting a lot code.
import server/scenarios
import /src/main { restart, with_server }
import ./helpers/clients { add_customer }
import ./helpers/replies { codes_on, listed, lot_ids, refusal, timeline_of }
import ./helpers/site { correct, open_cream_site, open_mistyped_site, open_readme_site }
import ./helpers/times { is_in_minute }

with scenarios

test "a correction changes one arrival's code, and nothing else" {
  with_server(() => {
    site = open_mistyped_site(["P1", "P2"])
    (before, stays) = (site.driver.get("/pallets/P1"), timeline_of(site.driver, "P1").stays)
    corrected = correct(site.driver, "P1", "L77")
    expect corrected.status() == 200 and corrected.body == before.body.replace("L71", "L77")
    expect corrected.json_at("shelf_life_left_minutes") == "19560.000"
    expect corrected.json_at("holds") == "[]"

    for _ in 0..2 {
      history = timeline_of(site.driver, "P1")
      expect history.stays == stays and stays.size == 1
      expect history.code_corrections is [made]
        and made.note == "Misread"
        and is_in_minute(made.at, 0)
      expect codes_on(site.driver, "P1") == "L77: L71 to L77 by dan"
      expect codes_on(site.ann, "P1") == "L77: L71 to L77 by someone"
      expect not site.ann.get("/pallets/P1/history").contains(`"by"`)
      expect site.ann.get("/pallets/P2/history").json_at("lots.0.code_corrections") == "[]"
      expect codes_on(site.driver, "P2") == "L71"
      expect listed(site.driver, "/pallets?lot_code=l77") == "P1"
      expect listed(site.driver, "/pallets?lot_code=L71") == "P2"
      restart()
    }
  })
}

test "a correction reaches the cases that arrived together, wherever they are" {
  with_server(() => {
    site = open_mistyped_site(["P1"])
    site.receive_ago("P3", "chiller", 600, code: "L78")
    for (label, cases) in [("P5", 12), ("P6", 6), ("P7", 10)] { site.split("P1", label, cases) }
    expect site.driver.post("/pallets/P5/ship", "").status() == 200
    expect site.manager.post("/pallets/P6/discard", `{"note":"Crushed."}`).status() == 200
    lots = lot_ids(site.driver.post("/pallets/P3/combine", `{"other_label":"P7"}`))

    expect refusal(correct(site.driver, "P3", "L77")) == "409 lot_needed"
    elsewhere = lot_ids(site.driver.get("/pallets/P1"))[0]
    expect refusal(correct(site.driver, "P3", "L77", elsewhere)) == "409 no_such_lot"
    expect refusal(correct(site.driver, "P7", "L77")) == "409 gone"
    expect correct(site.driver, "P3", "L77", lots[1]).status() == 200

    expect codes_on(site.driver, "P3") == "L78; L77: L71 to L77 by dan"
    for label in ["P1", "P5", "P6"] {
      expect codes_on(site.driver, label) == "L77: L71 to L77 by dan"
    }

    expect site.recall("R1", "L77").json_at("cases") == `{"stored":30,"shipped":12,"discarded":6}`

    // The lot of 10 has been on P3, but didn't arrive on it.
    expect correct(site.driver, "P3", "L79", lots[0]).status() == 200
    expect codes_on(site.driver, "P3") == "L79: L78 to L79 by dan; L77: L71 to L77 by dan"
    expect correct(site.manager, "P6", "L80").text_at("status") == "discarded"
  })
}

test "cases keep each correction, and one that's refused changes nothing" {
  with_server(() => {
    site = open_mistyped_site(["P1"])
    expect correct(site.driver, "P1", "L17").status() == 200
    site.split("P1", "P2", 12)
    expect site.driver.post("/pallets/P2/ship", "").status() == 200
    expect correct(site.manager, "P2", "L77").text_at("status") == "shipped"

    expect refusal(correct(site.driver, "P1", "L77")) == "409 unchanged"
    for blank in ["", " \t\r\n"] { expect correct(site.driver, "P1", blank).status() == 400 }
    expect site.driver.post("/pallets/P1/correct_code", `{"lot_code":"L1"}`).status() == 400
    expect correct(site.driver, "P9", "L1").status() == 404
    for client in [site.dispatcher, site.ann] { expect correct(client, "P1", "L1").status() == 403 }
    for label in ["P1", "P2"] {
      expect codes_on(site.driver, label) == "L77: L71 to L17 by dan, L17 to L77 by quinn"
    }

    expect correct(site.driver, "P1", "l77").status() == 200
  })
}

test "a move may be dated before a correction" {
  with_server(() => {
    site = open_mistyped_site(["P1"])
    expect correct(site.driver, "P1", "L77").status() == 200
    moved = site.move_ago("P1", "dock", 30)
    expect moved.status() == 200 and moved.int_at("lots.0.dock_minutes") == 30
    expect moved.json_at("holds") == "[]"
    history = timeline_of(site.ann, "P1")
    expect history.stays.size == 2 and history.unplaced_moves.is_empty()
  })
}

// ## Corrections and recalls

test "a lot that's corrected to a recalled code is held and reported" {
  with_server(() => {
    site = open_mistyped_site(["P1"])
    expect site.recall("R1", "L77").json_at("lots") == "[]"
    corrected = correct(site.driver, "P1", "l77")
    expect corrected.json_at("holds") == `["recalled"]`
      and corrected.text_at("lots.0.lot_code") == "l77"
    expect site.driver.get("/recalls/R1").int_at("cases.stored") == 48
    expect refusal(site.driver.post("/pallets/P1/ship", "")) == "409 held"
  })
}

test "only the quality manager corrects stored cases out of a recall" {
  with_server(() => {
    site = open_mistyped_site(["P1"])
    site.split("P1", "P2", 12)
    expect site.driver.post("/pallets/P2/ship", "").status() == 200
    for (id, code) in [("R1", "L71"), ("R2", "L72")] {
      expect site.recall(id, code).status() == 201
    }

    // P2 has left, but its code is P1's. Lifting R2 mustn't be enough to ship what R1 held.
    for label in ["P1", "P2"] {
      for code in ["L77", "L72"] {
        expect refusal(correct(site.driver, label, code)) == "409 recalled"
      }

      expect codes_on(site.driver, label) == "L71"
    }

    expect correct(site.driver, "P1", "l71\n").json_at("holds") == `["recalled"]`
    expect refusal(site.driver.post("/pallets/P1/ship", "")) == "409 held"

    expect correct(site.manager, "P1", "L77").json_at("holds") == "[]"
    expect site.driver.get("/recalls/R1").json_at("lots") == "[]"
    expect site.driver.post("/pallets/P1/ship", "").status() == 200
  })
}

test "a driver can't take cases that have left off an open recall's report" {
  with_server(() => {
    site = open_readme_site()
    for label in ["P1", "P2"] { site.receive_ago(label, "chiller", 600) }
    expect site.driver.post("/pallets/P1/ship", "").status() == 200
    expect site.manager.post("/pallets/P2/discard", `{"note":"Crushed."}`).status() == 200
    expect site.recall("R1", "L77").status() == 201
    for label in ["P1", "P2"] {
      expect refusal(correct(site.driver, label, "L71")) == "409 recalled"
      expect codes_on(site.driver, label) == "L77"
    }

    expect correct(site.driver, "P1", "l77").status() == 200
    expect site.driver.get("/recalls/R1").json_at("cases")
      == `{"stored":0,"shipped":48,"discarded":48}`
    expect correct(site.manager, "P2", "L71").status() == 200
    expect site.driver.get("/recalls/R1").json_at("cases")
      == `{"stored":0,"shipped":48,"discarded":0}`

    expect site.lift("R1").status() == 200
    expect correct(site.driver, "P1", "L71").status() == 200
  })
}

type NoClash = lifted | other_customer | other_product | other_lot | all_left | other_holds

test "a driver corrects any cases that no open recall covers, and their holds stay" {
  situation = each(NoClash.all)
  with_server(() => {
    site = open_cream_site()
    _ = add_customer(site.admin, "bo")
    site.receive_ago("P1", "chiller", 600, code: "L71")
    match situation {
      :lifted => expect site.recall("R1", "L71").status() == 201 and site.lift("R1").status() == 200
      :other_customer => expect site.recall("R1", "L71", "bo").status() == 201
      :other_product => expect site.recall("R1", "L71", product: "cream").status() == 201
      :other_lot => {
        site.receive_ago("P2", "chiller", 600, code: "L78")
        expect site.combine_ago("P1", "P2", 0).size == 2
          and site.recall("R1", "L78").status() == 201
      }
      :all_left => expect site.driver.post("/pallets/P1/ship", "").status() == 200
      :other_holds => {
        for minutes in [600, 500] { expect site.move_ago("P1", "dock", minutes).status() == 200 }
        expect site.holds("P1") == `["unmonitored","late_scan"]`
      }
    }

    before = site.driver.get("/pallets/P1")
    corrected = correct(site.driver, "P1", "L77", lot_ids(before)[0])
    expect corrected.text_at("lots.0.lot_code") == "L77"
    expect corrected.json_at("holds") == before.json_at("holds")
  })
}
