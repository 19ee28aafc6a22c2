// Which lot codes match, in searches and recalls.
import json
import server/scenarios { TestClient }
import /src/main { with_server }
import ./helpers/replies { codes_on, listed, lot_ids, recalled_on, refusal }
import ./helpers/site {
  Site, correct, delivery, open_mistyped_site, open_readme_site, open_scattered_site,
}

with scenarios

test "a lot code is traced to its pallets, however it's typed" {
  with_server(() => {
    site = open_scattered_site()
    for limit in [100, 1] {
      search = "/pallets?limit={limit}&lot_code="
      expect listed(site.dispatcher, "{search}l77") == "P1 P2 P3 P4"
      expect listed(site.dispatcher, "{search}%20L77%20&customer=bo") == "P2"
      expect listed(site.ann, "{search}l77") == "P1 P3 P4"
      expect listed(site.dispatcher, "{search}l77&status=shipped") == "P5"
      expect listed(site.dispatcher, "{search}l77&status=emptied") == ""
      expect listed(site.dispatcher, "{search}L7") == ""
    }

    expect site.ann.get("/pallets?lot_code=l77&customer=bo").status() == 404
    expect site.plan() == "ship P1 P3 P4 P2, hold"

    // A pallet comes once for two such lots, and not at all once they've left it.
    expect site.driver.post("/pallets/P3/combine", `{"other_label":"P1"}`).status() == 200
    site.split("P3", "P8", 48, lot_ids(site.driver.get("/pallets/P3"))[0])
    expect listed(site.ann, "/pallets?limit=1&lot_code=l77") == "P3 P4"
    expect listed(site.ann, "/pallets?limit=1&lot_code=l78") == "P8"
  })
}

// In each of these lists, the last code has a character inside it, and the others match "L77".
pub const padded_codes: List<Str> = ["L77\r\n", "\tl77", "L7\t7"]

pub const invisible_codes: List<Str> = [
  "L77\u{1d}",
  "\u{feff}\u{a0}l77",
  "L77\u{0} \u{200b}",
  "L7\u{1d}7",
]

// P1, P2 and so on have arrived with these codes and 48 cases each, and R1 recalls "L77".
pub fn expect_ends_ignored(driver: TestClient, codes: [Str]) {
  matching = List.filled_by(codes.size - 1, i => "P{i + 1}")
  for code in codes[..matching.size] + ["L77", "\tL77\r\n"] {
    expect listed(driver, "/pallets?lot_code={code.percent_encode()}") == matching.join(" ")
  }

  for index, code in codes { expect codes_on(driver, "P{index + 1}") == code }
  expect driver.get("/recalls/R1").json_at("cases")
    == json.object()
      .put("stored", 48 * matching.size)
      .put("shipped", 0)
      .put("discarded", 0)
      .finish()
  for label in matching {
    expect recalled_on(driver, label) == `["recalled"] true`
    expect refusal(driver.post("/pallets/{label}/ship", "")) == "409 held"
  }

  expect driver.post("/pallets/P{codes.size}/ship", "").text_at("status") == "shipped"
}

fn receive_and_recall(codes: [Str]) -> Site {
  site = open_readme_site()
  for index, code in codes { site.receive_ago("P{index + 1}", "chiller", 600, code: code) }
  expect site.recall("R1", "L77").int_at("cases.stored") == 48 * (codes.size - 1)
  site
}

test "the tabs and line breaks that a scanner adds to a code's ends are ignored" {
  with_server(() => expect_ends_ignored(receive_and_recall(padded_codes).driver, padded_codes))
}

test "an invisible character at a code's end doesn't get it past a recall" {
  with_server(
    () => expect_ends_ignored(receive_and_recall(invisible_codes).driver, invisible_codes)
  )
}

test "a new code with nothing but invisible characters is refused" {
  code = each(" ", "\u{1d}", "\u{0}\u{a0}\u{7f}\u{feff}")
  with_server(() => {
    site = open_mistyped_site(["P1"])
    arrival = delivery("P2", "dock", code: code).finish()
    for reply in [
      site.driver.post("/pallets", arrival),
      correct(site.driver, "P1", code),
      site.recall("R1", code),
    ] {
      expect reply.status() == 400 and reply.text_at("field") == "lot_code"
    }
  })
}
