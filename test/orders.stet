// Builds orders from several pallets, and checks that a late move and a correction of the first
// reach all of its cases. Each order has a copy of each pallet's history so far.
import json
import web
import ./replies { Plan }
import ./site { longest_note, recall, receive, scan }

// Each order takes one case from each of the pallets. Their labels begin with `prefix`.
pub data Picking {
  pallets: Int,
  orders: Int,
  prefix: Text,
  cases: Int = 1_000,  // On each pallet, as it arrived.
  stored_for: Duration = 600m,
}

fn Picking.source(self, number: Int) -> Text { "{@prefix}P{number}" }
pub fn Picking.order(self, number: Int) -> Text { "{@prefix}O{number}" }

// The pallets that have the first one's cases, by label.
fn Picking.carriers(self) -> List<Text> {
  (List.filled_by(@orders, number => @order(number)) + [@source(0)]).sorted()
}

pub fn Picking.build(self, driver: web.Client) {
  for number in 0..@pallets {
    receive(driver, @source(number), "chiller", Clock.now() - @stored_for, "C{number}", @cases)
  }

  for number in 0..@orders {
    order = @order(number)
    for source in 0..@pallets {
      label = if source == 0 { copy order } else { "{order}-{source}" }
      pick = json.object().put("new_label", label).put("cases", 1)
      _ = scan(driver, @source(source), "split", pick)
      if source > 0 {
        _ = scan(driver, order, "combine", json.object().put("other_label", label))
      }
    }
  }
}

// Sends a move of the first pallet that's dated halfway through its time here.
pub fn Picking.check_late_move(self, driver: web.Client, manager: web.Client) {
  move = json.object().put("room", "dock").put("at", Clock.now() - @stored_for / 2).finish()
  if driver.post("/pallets/{@source(0)}/move", :json(move)).status != 202 {
    panic("a late move wasn't kept")
  }

  held = manager.get_json<Plan>("/dispatch").hold.filter(it => it.label.starts_with(@prefix))
  if held.map(it => it.label).sorted() != @carriers() or held.any(it => it.holds != ["late_scan"]) {
    panic("a late move didn't hold just the pallets that have its cases")
  }
}

// Corrects the first pallet's code, by naming a pallet that has only its cases.
pub fn Picking.check_correction(
  self,
  driver: web.Client,
  manager: web.Client,
  label: Str,
  code: Str,
) {
  _ = scan(
    driver,
    label,
    "correct_code",
    json.object().put("lot_code", code).put("note", longest_note),
  )
  report = recall(manager, @prefix, code)
  if report.cases.stored != @cases or report.lots.map(lot => lot.pallet) != @carriers() {
    panic("a correction didn't reach all of its cases")
  }
}

pub fn Picking.check(self, driver: web.Client, manager: web.Client) {
  @build(driver)
  @check_late_move(driver, manager)
  @check_correction(driver, manager, @source(0), "{@prefix}L77")
}
