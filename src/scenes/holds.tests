// The shipping order, the pallets that are held, and what ends a hold.
import json
import server/scenarios { wait }
import /src/main { with_server }
import /src/model { LotCode, Place }
import ./helpers/clients { add_customer }
import ./helpers/replies { lot_ids }
import ./helpers/site {
  correct, cream, delivery, open_cream_site, open_readme_site, open_site, send_split,
}
import ./helpers/times { ago }

with scenarios

test "the pallet with the least shelf life ships first, even if it came last" {
  with_server(() => {
    site = open_site()
    _ = add_customer(site.admin, "bo")
    for label in ["A", "D"] { site.receive(label, "chiller") }
    site.pass(20)
    site.receive("B", "chiller", "bo")
    site.receive("C", "dock")
    _ = site.driver.post(
      "/pallets",
      delivery("E", "chiller").put("shelf_life_minutes", 10).finish(),
    )
    site.pass(9)
    expect site.plan() == "ship E C A D B, hold"

    site.pass(1)
    expect site.plan() == "ship C A D B, hold E"
    expect site.ann.get("/pallets/E").json_at("holds") == `["expired"]`
    expect site.plan("?customer=bo&product=milk") == "ship B, hold"
    expect site.plan("?product=cheese") == "ship, hold"
  })
}

test "a pallet is held one minute past its allowance, wherever its cases go" {
  with_server(() => {
    site = open_site()
    site.receive("A", "chiller")
    wait(30m)
    expect site.plan() == "ship A, hold"
    wait(1m)
    expect site.plan() == "ship, hold A"
    expect site.dispatcher.get("/dispatch").json_at("hold.0.holds") == `["unmonitored"]`

    site.receive("B", "chiller")
    lot = send_split(site.driver, "A", "C", 1).text_at("lots.0.id")
    _ = site.driver.post("/pallets/B/combine", `{"other_label":"C"}`)
    expect site.plan() == "ship, hold A B"

    site.split("B", "D", 1, lot)
    expect site.plan() == "ship B, hold A D"
  })
}

test "a held pallet ships only after a review, which starts its allowance again" {
  with_server(() => {
    site = open_site()
    site.receive("A", "chiller")
    expect site.manager.post("/pallets/A/release", site.review("A")).text_at("error") == "not_held"
    wait(31m)
    expect site.dispatcher.post("/pallets/A/ship", "").text_at("error") == "held"
    expect site.dispatcher.post("/pallets/A/release", site.review("A")).status() == 403
    expect site.manager.post("/pallets/A/release", site.review("A")).json_at("holds") == "[]"

    wait(30m)
    expect site.plan() == "ship A, hold"
    wait(1m)
    expect site.plan() == "ship, hold A"
    _ = site.manager.post("/pallets/A/release", site.review("A"))
    expect site.driver.post("/pallets/A/ship", "").text_at("status") == "shipped"

    // Its history ends as it leaves, and still has the gaps.
    wait(2h)
    expect site.plan() == "ship, hold"
    expect site.ann.get("/pallets/A").int_at("lots.0.unmonitored_minutes") == 62
    expect site.ann.get("/pallets/A/history").text_at("lots.0.stays.1.note")
      == "Probed at 3 degrees."
    expect site.driver.post("/pallets/A/ship", "").text_at("error") == "gone"
  })
}

test "a review doesn't cover a lot that was added after the manager looked" {
  with_server(() => {
    site = open_site()
    for label in ["A", "B"] { site.receive(label, "chiller") }
    wait(31m)
    review = site.review("A")
    _ = site.driver.post("/pallets/A/combine", `{"other_label":"B"}`)
    expect site.manager.post("/pallets/A/release", review).text_at("error") == "lots_changed"
  })
}

test "an expired pallet can only be discarded" {
  with_server(() => {
    site = open_site()
    _ = site.driver.post("/pallets", delivery("A", "chiller").put("shelf_life_minutes", 5).finish())
    wait(31m)
    expect site.manager.post("/pallets/A/release", site.review("A")).json_at("holds")
      == `["expired"]`
    expect site.driver.post("/pallets/A/ship", "").text_at("error") == "held"
    expect site.manager.post("/pallets/A/discard", `{"note":"Sour."}`).text_at("status")
      == "discarded"
    expect site.plan() == "ship, hold"
  })
}

test "the holds come in order, and a release leaves a recall and expiry" {
  with_server(() => {
    site = open_cream_site()
    site.receive_ago("A", "dock", 4_320, "cream")
    _ = site.recall("R1", "L77", product: "cream")
    expect site.move_ago("A", "chiller", 1).json_at("holds")
      == `["unmonitored","expired","late_scan","too_warm","recalled"]`
    expect site.release("A").json_at("holds") == `["expired","recalled"]`
  })
}

type MinutesAgo = Int where 0 <= it <= 100
type Target = Int where 0 <= it < 8
type WhichLot = Int where 0 <= it < 6
type FewCases = Int where 1 <= it <= 10

type Trick =
  | move(Target, Place, MinutesAgo)
  | split(Target, WhichLot, FewCases, MinutesAgo)
  | combine(Target, Target, MinutesAgo)
  | correct(Target, WhichLot, LotCode)
  | ship(Target)

type Tricks = List<Trick> where 8 <= it.size <= 20

// This doesn't know why a lot is held. It only remembers which have been.
test "nothing that a driver sends ends a hold" (tricks: Tricks) {
  set_time_limit(2m)
  with_server(() => {
    site = open_readme_site()
    site.receive_ago("0", "dock", 100)
    short_lived = delivery("1", "dock").put("shelf_life_minutes", 60)
    expect site.driver.post("/pallets", ago(short_lived, 50)).status() == 201
    site.receive_ago("2", "chiller", 100)
    expect site.manager.put("/products/cream", json.encode(cream)).status() == 201
    site.receive_ago("3", "dock", 40, "cream")
    _ = site.receive_lot("4", "ann", "milk", "L78", 48)
    _ = site.recall("R1", "L78")
    expect ["0", "1", "2", "3", "4"].map(label => site.holds(label))
      == [`["unmonitored"]`, `["expired"]`, "[]", `["too_warm"]`, `["recalled"]`]

    var count = 5
    var held = Set.of(["0", "1", "3", "4"].flat_map(it => lot_ids(site.ann.get("/pallets/{it}"))))
    for trick in tricks {
      match trick {
        :move(pick, room, late) => _ = site.move_ago("{pick % count}", room.name, late)
        :split(pick, lot, cases, late) => {
          lots = lot_ids(site.ann.get("/pallets/{pick % count}"))
          id = lots.get(lot % max(lots.size, 1)) else continue
          reply = send_split(site.driver, "{pick % count}", "{count}", cases, id, late)
          if reply.status() == 201 {
            count += 1
            if held.has(id) { held.extend(lot_ids(reply)) }
          }
        }
        :combine(pick, other, late) => {
          body = json.object().put("other_label", "{other % count}")
          _ = site.driver.post("/pallets/{pick % count}/combine", ago(body, late))
        }
        :correct(pick, lot, code) => {
          lots = lot_ids(site.ann.get("/pallets/{pick % count}"))
          id = lots.get(lot % max(lots.size, 1)) else continue
          _ = correct(site.driver, "{pick % count}", code.typed, id)
        }
        :ship(pick) => _ = site.driver.post("/pallets/{pick % count}/ship", "")
      }

      for label in 0..count {
        pallet = site.ann.get("/pallets/{label}")
        (lots, is_held) = (lot_ids(pallet), pallet.int_at("holds.size") > 0)
        if lots.any(id => held.has(id)) { expect is_held and pallet.text_at("status") == "stored" }
        if is_held and lots.size == 1 { held.extend(lots) }
      }
    }
  })
}
