// Builds orders from several pallets, and checks that a late move and a correction of the first
// reach all of its cases. Each order has a copy of each pallet's history so far.
import json { Json }
import web
import ./site { client, Pallet, Reading, scan, Sensor }

const cases = 1_000

// Each order takes one case from each of the pallets. Their labels begin with `prefix`.
pub data Picking { pallets: Int, orders: Int, prefix: Text }

data Held is Json { label: Text, holds: List<Text> }
data Plan is Json { hold: List<Held> }
data Cases is Json { stored: Int }
data CoveredLot is Json { pallet: Text }
data Report is Json { cases: Cases, lots: List<CoveredLot> }

// Gives the chiller a day of readings, so that nothing in it is held as unmonitored.
pub fn monitor_chiller(admin: web.Client) {
  now = Clock.now()
  readings = List.filled_by(144, i => Reading { celsius: 3.0, at: now - 10m * i })
  sensor = client(admin.post_json<Sensor>("/rooms/chiller/sensors", `{"label":"a"}`).key)
  _ = sensor.post("/readings", :json(json.object().put("readings", readings).finish()))
}

fn Picking.source(self, number: Int) -> Text { "{@prefix}P{number}" }
fn Picking.order(self, number: Int) -> Text { "{@prefix}O{number}" }

fn Picking.build(self, driver: web.Client) {
  for number in 0..@pallets {
    label = @source(number)
    site.receive(driver, label, "chiller", Clock.now() - 600m, "C{number}", cases)
  }

  for number in 0..@orders {
    order = @order(number)
    for source in 0..@pallets {
      label = if source == 0 { copy order } else { "{order}-{source}" }
      pick = json.object().put("new_label", label).put("cases", 1)
      _ = scan(driver, @source(source), "split", pick)
      if source > 0 {
        _ = scan(driver, order, "combine", json.object().put("other_label", label))
      }
    }
  }
}

pub fn Picking.check(self, driver: web.Client, manager: web.Client) {
  @build(driver)
  first = @source(0)
  carriers = (List.filled_by(@orders, number => @order(number)) + [first]).sorted()

  move = json.object().put("room", "dock").put("at", Clock.now() - 300m).finish()
  if driver.post("/pallets/{first}/move", :json(move)).status != 202 {
    panic("a late move wasn't kept")
  }

  held = manager.get_json<Plan>("/dispatch").hold.filter(it => it.label.starts_with(@prefix))
  if held.map(it => it.label).sorted() != carriers or held.any(it => it.holds != ["late_scan"]) {
    panic("a late move didn't hold just the pallets that have its cases")
  }

  (code, note) = ("{@prefix}L77", "n".repeat(1_000))
  _ = scan(driver, first, "correct_code", json.object().put("lot_code", code).put("note", note))
  recall = json.object().put("id", @prefix).put("product", "milk").put("lot_code", code)
  report = manager.post_json<Report>("/recalls", recall.put("note", note).finish())
  if report.cases.stored != cases or report.lots.map(lot => lot.pallet) != carriers {
    panic("a correction didn't reach all of its cases")
  }
}
