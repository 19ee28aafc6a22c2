// Data folders that earlier versions of the server saved, oldest first.
import json
import server/scenarios { TestClient, move_clock }
import /src/main { has_checkpoint, with_saved_data }
import /src/product { Profile }
import ./helpers/clients { hire, log_in }
import ./helpers/replies {
  codes_on, covered_lots, covered_text, listed, lot_ids, recalled_on, warmth_of,
}
import ./helpers/site { correct, new_recall, readme_milk }
import ./helpers/times { moment, start_of_minute }
import ./lot_codes { expect_ends_ignored, invisible_codes, padded_codes }

with scenarios

// Sets the clock to when the data was saved, and returns a new driver.
fn resume_at(saved_at: Moment) -> TestClient {
  move_clock(saved_at - start_of_minute(0))
  hire(log_in("sam"), "dora", "driver")
}

// From the first version, which didn't record late scans. P1 had been on the dock for 4,320
// minutes. P2 came to the chiller 600 minutes before, and P3 was split from it 300 minutes before.
// P4 spent 30 minutes on the dock, and then 170 in the chiller.
const data_before_late_scans = embed "data/before_late_scans/"

test "data from before late scans were recorded has the same totals and holds" {
  with_saved_data(data_before_late_scans, () => {
    now = moment("2027-01-08T14:34:00Z")
    driver = resume_at(now)
    for (label, life_left, warmth, holds) in [
      ("P1", "-5575.000", "88104.79", `["unmonitored","expired"]`),
      ("P2", "19560.000", "0.00", "[]"),
      ("P3", "19560.000", "0.00", "[]"),
      ("P4", "19765.000", "322.14", "[]"),
    ] {
      pallet = driver.get("/pallets/{label}")
      expect pallet.json_at("shelf_life_left_minutes") == life_left
      expect pallet.json_at("lots.0.warm_degree_minutes") == warmth
      expect pallet.json_at("holds") == holds
      history = driver.get("/pallets/{label}/history")
      expect not history.contains("recorded_at")
        and history.json_at("lots.0.unplaced_moves") == "[]"
    }

    // An unplaced move finds the cases that were split off back then.
    missed = json.object().put("room", "dock").put("at", now - 400m)
    expect driver.post("/pallets/P2/move", missed.finish()).status() == 202
    expect driver.get("/pallets/P3").json_at("holds") == `["late_scan"]`
  })
}

// From the version before limits on warmth and recalls, as it was in a scene's first minute. OLD
// was released ten days before, which its checkpoint has counted, and GONE was then split from it
// and shipped. RELEASED and HELD had an unplaced move, and one has been released.
const data_before_recalls = embed "data/before_recalls/"

test "in data from before limits and recalls, no release has accepted any warmth" {
  with_saved_data(data_before_recalls, () => {
    expect has_checkpoint()
    manager = hire(log_in("sam"), "quincy", "quality_manager")
    for (label, life_left, warmth) in [
      ("OLD", "4268.000", "1871.37 1871.37 []"),
      ("GONE", "19774.000", "558.09 558.09 []"),
      ("RELEASED", "19809.000", "431.90 431.90 []"),
      ("HELD", "19809.000", `431.90 431.90 ["late_scan"]`),
    ] {
      pallet = manager.get("/pallets/{label}")
      expect pallet.json_at("shelf_life_left_minutes") == life_left and warmth_of(pallet) == warmth
      expect pallet.json_at("lots.0.recalled") == "false"
    }

    expect not manager.get("/products").contains("max_warm")
    expect manager.get("/recalls").int_at("items.size") == 0

    tables = Profile {
      ..readme_milk,
      max_unmonitored_minutes: 100_000,
      max_warm_degree_minutes: 431,
    }

    expect manager.put("/products/milk", json.encode(tables)).status() == 200
    for label in ["OLD", "RELEASED"] {
      expect manager.get("/pallets/{label}").json_at("holds") == `["too_warm"]`
    }

    expect listed(manager, "/pallets?lot_code=l77") == "HELD RELEASED"
    expect covered_lots(manager.post("/recalls", new_recall("R1", "Ann Lot")))
        .map(it => covered_text(it))
      == ["GONE ann 4 shipped chiller", "OLD ann 6 stored chiller"]

    review = json.object().put("lots", lot_ids(manager.get("/pallets/OLD"))).put("note", "Fine.")
    expect warmth_of(manager.post("/pallets/OLD/release", review.finish()))
      == `1871.37 0.00 ["recalled"]`
  })
}

// From the version before corrections, which held none of its pallets. P1 to P3 arrived with
// `padded_codes`, and R1 recalls "L77". P4 arrived as "L78", and R2 recalls "L78\r\n". P5 arrived
// as "L71", and 12 of its cases were split onto P6.
const data_before_corrections = embed "data/before_corrections/"

fn with_data_before_corrections(scene: fn(TestClient)) {
  with_saved_data(data_before_corrections, () => scene(resume_at(moment("2027-01-08T17:34:00Z"))))
}

test "tabs and line breaks are ignored at the ends of codes and recalls that were already saved" {
  with_data_before_corrections(driver => {
    expect_ends_ignored(driver, padded_codes)
    expect recalled_on(driver, "P4") == `["recalled"] true`
    expect driver.get("/recalls/R2").int_at("cases.stored") == 48
  })
}

test "lots that were already saved have no corrections, and take one together" {
  with_data_before_corrections(driver => {
    for number in 1..=6 {
      expect driver.get("/pallets/P{number}/history").json_at("lots.0.code_corrections") == "[]"
    }

    expect correct(driver, "P6", "L77").json_at("holds") == `["recalled"]`
    expect codes_on(driver, "P5") == "L77: L71 to L77 by dora"
  })
}

// From the version that only ignored spaces, tabs and line breaks. P1 to P4 arrived with
// `invisible_codes`, and R1 recalls "L77". P5 arrived as "L78", R2 recalls "\u{3000}L78\u{7f}", and
// P6 arrived as "\u{1d}".
const data_before_invisible = embed "data/before_invisible/"

test "invisible characters are ignored at the ends of codes and recalls that were already saved" {
  with_saved_data(data_before_invisible, () => {
    driver = resume_at(moment("2027-01-09T00:45:00Z"))
    expect_ends_ignored(driver, invisible_codes)
    expect recalled_on(driver, "P5") == `["recalled"] true`
    expect driver.get("/recalls/R2").int_at("cases.stored") == 48

    // A code with nothing else in it can still be found, and corrected.
    expect listed(driver, "/pallets?lot_code=%1D") == "P6"
    expect correct(driver, "P6", "L79").status() == 200
  })
}
