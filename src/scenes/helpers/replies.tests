// Reads what the server sends, in forms that are short to compare.
import json
import server/scenarios { Reply, TestClient }
import /src/coverage { CoveredLot }
import /src/timeline { Timeline }

pub fn refusal(reply: Reply) -> Text { "{reply.status()} {reply.text_at("error")}" }

pub fn lot_ids(pallet: Reply) -> List<Text> {
  List.filled_by(pallet.int_at("lots.size"), i => pallet.text_at("lots.{i}.id"))
}

// Follows a list's cursors, and returns one field of each of its items.
pub fn listed(client: TestClient, path: Str, field: Str = "label") -> Text {
  var found = List<Text>(), cursor = ""
  loop {
    page = client.get("{path}&cursor={cursor}")
    for i in 0..page.int_at("items.size") { found.push(page.text_at("items.{i}.{field}")) }
    if page.json_at("next") == "null" { return found.join(" ") }
    cursor = page.text_at("next")
  }
}

pub fn timeline_of(client: TestClient, label: Str, lot: Int = 0) -> Timeline {
  json.decode<Timeline>(client.get("/pallets/{label}/history").json_at("lots.{lot}"))
}

// The first lot's total and its unreviewed warmth, and the pallet's holds.
pub fn warmth_of(pallet: Reply) -> Text {
  ["lots.0.warm_degree_minutes", "lots.0.unreviewed_warm_degree_minutes", "holds"]
    .map(path => pallet.json_at(path))
    .join(" ")
}

// The pallet's holds, and whether each of its lots is recalled.
pub fn recalled_on(client: TestClient, label: Str) -> Text {
  pallet = client.get("/pallets/{label}")
  lots = List.filled_by(pallet.int_at("lots.size"), i => pallet.json_at("lots.{i}.recalled"))
  "{pallet.json_at("holds")} {lots.join(" ")}"
}

// Each lot's code and its corrections, as in "L77: L71 to L77 by dan; L78".
pub fn codes_on(client: TestClient, label: Str) -> Text {
  pallet = client.get("/pallets/{label}")
  lots = List.filled_by(pallet.int_at("lots.size"), i => {
    history = timeline_of(client, label, i)
    expect history.lot_code == pallet.text_at("lots.{i}.lot_code")
    made = history.code_corrections.map(it => "{it.from} to {it.to} by {it.by else "someone"}")
    if made.is_empty() { history.lot_code } else { "{history.lot_code}: {made.join(", ")}" }
  })

  lots.join("; ")
}

pub fn covered_lots(report: Reply) -> List<CoveredLot> {
  json.decode<List<CoveredLot>>(report.json_at("lots"))
}

pub fn covered_text(lot: CoveredLot) -> Text {
  "{lot.pallet} {lot.customer} {lot.cases} {lot.status.name} {lot.room}"
}
