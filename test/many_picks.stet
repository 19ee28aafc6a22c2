// Runs the changes that have the most to save through the built server.
import json { Json }
import web
import ./site { open_site, Plan, receive, scan, start, stop }

const picks = 1_000

data Cases is Json { stored: Int }
data Report is Json { cases: Cases }

// Each pick has its own copy of the history so far, and one unplaced move has to reach them all.
fn scan_picked_pallet(driver: web.Client, manager: web.Client, now: Moment) {
  receive(driver, "picked", "chiller", now - 20m)
  for number in 0..picks {
    pick = json.object().put("new_label", "pick{number}").put("cases", 1)
    _ = scan(driver, "picked", "split", pick)
  }

  _ = scan(driver, "picked", "move", json.object().put("room", "dock").put("at", now - 10m))
  if manager.get_json<Plan>("/dispatch").hold.size != picks + 1 {
    panic("an unplaced move didn't reach all of its cases")
  }
}

// So does a correction. Its texts are as long as they may be.
fn correct_picked_pallet(driver: web.Client, manager: web.Client) {
  (code, note) = ("c".repeat(200), "n".repeat(1_000))
  _ = scan(driver, "pick0", "correct_code", json.object().put("lot_code", code).put("note", note))
  recall =
    json.object().put("id", "R1").put("product", "milk").put("lot_code", code).put("note", note)
  if manager.post_json<Report>("/recalls", recall.finish()).cases.stored != 1_000_000 {
    panic("a correction didn't reach all of its cases")
  }
}

fn main() {
  server = start()
  (_, driver, manager) = open_site()
  scan_picked_pallet(driver, manager, Clock.now())
  correct_picked_pallet(driver, manager)
  stop(server)
}
