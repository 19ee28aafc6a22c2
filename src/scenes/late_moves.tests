// Moves that a scanner uploads late, whether they're fitted in or kept as unplaced ones.
import json
import time
import server/scenarios
import /src/main { restart, with_server }
import /src/product { Profile }
import ./helpers/clients { send_late_reading }
import ./helpers/replies { lot_ids, refusal, timeline_of }
import ./helpers/site { move_now, open_readme_site, readme_milk, send_split, upload_missed_move }
import ./helpers/times { ago, is_in_minute, start_of_minute }

with scenarios

// ## Late moves

test "a held pallet waits for a review, though a late move corrects its totals" {
  with_server(() => {
    site = open_readme_site()
    site.receive_ago("P1", "dock", 4_320)
    expect site.holds("P1") == `["unmonitored","expired"]`

    moved = site.move_ago("P1", "chiller", 4_320)
    expect moved.status() == 200 and moved.json_at("shelf_life_left_minutes") == "15840.000"
    expect moved.json_at("holds") == `["late_scan"]`
    stay = timeline_of(site.ann, "P1").stays[1]
    expect stay.at == start_of_minute(-4_320)
    expect stay.recorded_at is some(recorded_at) and is_in_minute(recorded_at, 0)

    expect site.plan() == "ship, hold P1"
    refused = site.driver.post("/pallets/P1/ship", "")
    expect refused.status() == 409 and refused.text_at("error") == "held"

    expect site.manager.post("/pallets/P1/release", site.review("P1")).json_at("holds") == "[]"
    expect site.driver.post("/pallets/P1/ship", "").text_at("status") == "shipped"
  })
}

test "a late scan's hold follows the cases, and outlasts new tables and a restart" {
  with_server(() => {
    site = open_readme_site()
    site.receive_ago("P1", "dock", 4_320)
    _ = site.move_ago("P1", "chiller", 4_320)
    site.split("P1", "P2", 12)
    site.receive_ago("P3", "chiller", 0)
    lots = lot_ids(site.driver.post("/pallets/P3/combine", `{"other_label":"P2"}`))
    lax = json.encode(Profile { ..readme_milk, max_unmonitored_minutes: 10_000 })
    expect site.manager.put("/products/milk", lax).status() == 200
    restart()
    for label in ["P1", "P3"] { expect site.holds(label) == `["late_scan"]` }

    expect send_split(site.driver, "P3", "P4", 48, lots[0]).json_at("holds") == "[]"
    expect site.manager.post("/pallets/P1/release", site.review("P1")).json_at("holds") == "[]"
    expect site.holds("P3") == `["late_scan"]`
    expect site.manager.post("/pallets/P3/discard", `{"note":"Sour."}`).json_at("holds") == "[]"
  })
}

test "a move holds a lot only if it's late, and the lot was held just before" {
  (received, moved, dock_minutes, holds) = each<(Int, Int?, Int, Str)>(
    (60, 20, 40, "[]"),
    (61, 1, 60, `["late_scan"]`),
    (61, none, 61, `["unmonitored"]`),
    (61, 0, 61, `["unmonitored"]`),
    (62, 1, 61, `["unmonitored","late_scan"]`),
    (4_320, 1, 4_319, `["unmonitored","expired","late_scan"]`),
  )

  with_server(() => {
    site = open_readme_site()
    site.receive_ago("A", "dock", received)
    reply = if moved is some(minutes) {
      site.move_ago("A", "chiller", minutes)
    } else {
      move_now(site.driver, "A", "chiller")
    }

    expect reply.int_at("lots.0.dock_minutes") == dock_minutes and reply.json_at("holds") == holds
  })
}

test "a late move doesn't hold a good lot for sharing a pallet with a held one" {
  with_server(() => {
    site = open_readme_site()
    site.receive_ago("A", "dock", 30)
    site.receive_ago("B", "dock", 90)
    lots = site.combine_ago("A", "B", 30)
    expect site.move_ago("A", "chiller", 30).json_at("holds") == `["late_scan"]`

    expect send_split(site.driver, "A", "C", 48, lots[0]).json_at("holds") == "[]"
    expect site.holds("A") == `["late_scan"]`
  })
}

test "a late reading ends a hold for unmonitored minutes, but not for a late scan" {
  with_server(() => {
    site = open_readme_site()
    for label in ["A", "B"] { site.receive_ago(label, "dock", 70) }
    expect site.move_ago("A", "dock", 1).json_at("holds") == `["unmonitored","late_scan"]`
    expect send_late_reading(site.dock, 20, start_of_minute(-70)).status() == 200
    expect site.holds("A") == `["late_scan"]` and site.holds("B") == "[]"
  })
}

// ## Unplaced moves

test "a move that arrives after a later scan is kept as an unplaced one" {
  with_server(() => {
    site = open_readme_site()
    kept = upload_missed_move(site)
    expect kept.status() == 202 and kept.json_at("holds") == `["late_scan"]`
    expect kept.text_at("room") == "chiller" and kept.int_at("lots.0.dock_minutes") == 0
    expect kept.json_at("shelf_life_left_minutes") == "19560.000"
    expect site.driver.post("/pallets/P5/ship", "").text_at("error") == "held"

    history = site.ann.get("/pallets/P5/history")
    expect history.int_at("lots.0.stays.size") == 2
    expect history.int_at("lots.0.unplaced_moves.size") == 1 and not history.contains(`"by"`)
    expect history.text_at("lots.0.unplaced_moves.0.pallet") == "P5"
    expect history.text_at("lots.0.unplaced_moves.0.room") == "dock"
    expect time.parse(history.text_at("lots.0.unplaced_moves.0.at")) == start_of_minute(-400)
    expect history.text_at("lots.0.unplaced_moves.0.recorded_at").starts_with("2027-03-01T09:00:")
    expect site.manager.get("/pallets/P5/history").text_at("lots.0.unplaced_moves.0.by") == "dan"

    expect refusal(site.move_ago("P5", "dock", 601)) == "409 out_of_order"
  })
}

test "a release covers an unplaced move and its repeats, but not the next one" {
  with_server(() => {
    site = open_readme_site()
    _ = upload_missed_move(site)
    expect site.manager.post("/pallets/P5/release", site.review("P5")).json_at("holds") == "[]"
    expect refusal(site.move_ago("P5", "dock", 400)) == "409 out_of_order"
    expect site.holds("P5") == "[]"

    kept = site.move_ago("P5", "dock", 50)
    expect kept.status() == 202 and kept.json_at("holds") == `["late_scan"]`
    expect site.move_ago("P5", "dock", 500).status() == 202
    expect timeline_of(site.ann, "P5").unplaced_moves.map(move => move.at)
      == [500, 400, 50].map(minutes => start_of_minute(-minutes))
  })
}

test "an unplaced move concerns the cases that were on the pallet, wherever they are" {
  with_server(() => {
    site = open_readme_site()
    for label in ["P6", "P9"] { site.receive_ago(label, "chiller", 600) }
    site.split("P6", "P7", 12, minutes_ago: 400)
    site.split("P6", "P8", 12, minutes_ago: 300)
    _ = site.combine_ago("P9", "P6", 200)
    expect site.driver.post("/pallets/P8/ship", "").status() == 200

    kept = site.move_ago("P6", "dock", 400)
    expect kept.status() == 202 and kept.text_at("status") == "emptied"
    expect site.holds("P7") == "[]" and site.unplaced("P7") == [(12, 0)]
    expect site.holds("P8") == "[]" and site.unplaced("P8") == [(12, 1)]
    expect site.ann.get("/pallets/P8").text_at("status") == "shipped"
    expect site.holds("P9") == `["late_scan"]` and site.unplaced("P9") == [(48, 0), (24, 1)]
    expect refusal(site.move_ago("P6", "dock", 100)) == "409 gone"

    // Cases that are split off later take the move with them.
    site.split("P9", "P10", 4, lot_ids(site.ann.get("/pallets/P9"))[1], minutes_ago: 0)
    expect site.holds("P10") == `["late_scan"]` and site.unplaced("P10") == [(4, 1)]
  })
}

test "a scan that's out of order and can't be kept is refused, and holds nothing" {
  with_server(() => {
    site = open_readme_site()
    for label in ["A", "B", "C"] { site.receive_ago(label, "chiller", 600) }

    // The cases that made A's move have left it by the end of that very instant.
    expect site.move_ago("A", "chiller", 400).status() == 200
    site.split("A", "D", 48, site.combine_ago("A", "B", 400)[0], minutes_ago: 400)
    for label in ["A", "D"] { expect site.move_ago(label, "chiller", 100).status() == 200 }

    expect refusal(site.move_ago("A", "chiller", 400)) == "409 out_of_order"
    expect refusal(site.move_ago("D", "dock", 401)) == "409 out_of_order"
    expect refusal(site.move_ago("B", "dock", 400)) == "409 gone"
    expect refusal(site.move_ago("B", "dock", 601)) == "409 gone"
    expect site.move_ago("A", "attic", 300).text_at("field") == "room"
    expect refusal(site.move_ago("A", "dock", 7 * 24 * 60 + 1)) == "422 too_late"
    expect refusal(send_split(site.driver, "A", "E", 1, minutes_ago: 300)) == "409 out_of_order"
    combination = ago(json.object().put("other_label", "C"), 300)
    expect refusal(site.driver.post("/pallets/A/combine", combination)) == "409 out_of_order"
    expect site.plan() == "ship A C D, hold"

    expect site.manager.post("/pallets/D/discard", `{"note":"Crushed."}`).status() == 200
    expect refusal(site.move_ago("D", "chiller", 100)) == "409 gone"
    expect site.move_ago("D", "dock", 100).status() == 202 and site.unplaced("D") == [(48, 1)]
  })
}
