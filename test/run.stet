// Runs the built server on real sockets and files, with the largest requests that it takes and a
// week-old warehouse. Tests of behavior, races and failures are in src/scenes.
import exec
import json
import web
import ./replies { Cases, Count, Entry, History, Outcome, Plan, Report, Stock }
import ./site { add_sensor, longest_note, open_site, Reading, recall, receive, start, stop }

const pallet_count = 1_000
const most_readings = 20_000
const most_lots = 100

// Every pallet has the code, and the texts are as long as they may be.
fn recall_everything(manager: web.Client, cases: Cases) {
  opened = recall(manager, "R1", "l1".pad_end(200))
  if opened.cases != cases or opened.lots.size != pallet_count + 1 {
    panic("the recall's report is wrong")
  }

  if not manager.get_json<Plan>("/dispatch").ship.is_empty() {
    panic("a recalled pallet isn't held")
  }

  lift = json.object().put("note", longest_note).finish()
  if manager.post_json<Report>("/recalls/R1/lift", lift) != opened {
    panic("the report has changed")
  }
}

fn send_backlog(sensor: web.Client, now: Moment) {
  readings =
    List.filled_by(most_readings, i => Reading { celsius: F64(i % 80) / 16.0, at: now - 30s * i })
  outcome = sensor.post_json<Outcome>("/readings", json.object().put("readings", readings).finish())
  if outcome.accepted != most_readings { panic("some readings were refused") }
}

fn main() {
  var server = start()
  (admin, driver, manager) = open_site()
  now = Clock.now()
  send_backlog(add_sensor(admin, "chiller"), now)

  receive(driver, "unmonitored", "dock", now - 2h)
  for number in 0..pallet_count { receive(driver, "P{number}", "chiller", now - 166h) }
  for number in 1..most_lots {
    _ = driver.post(
      "/pallets/P0/combine",
      :json(json.object().put("other_label", "P{number}").finish()),
    )
  }

  // It's all really on the disk.
  _ = exec.stop(server, :kill, 0s)
  server = start()
  plan = manager.get_json<Plan>("/dispatch")
  if plan.ship.size != pallet_count - most_lots + 1
      or plan.hold != [Entry { label: "unmonitored", holds: ["unmonitored"] }] {
    panic("the dispatcher's lists are wrong")
  }

  lots = manager.get_json<History>("/pallets/P0/history").lots
  if lots.count(lot => lot.points.sum(point => point.minutes) >= 166 * 60) != most_lots {
    panic("a history is incomplete")
  }

  _ = driver.post("/pallets/P0/ship", :json("\{\}"))
  (received, shipped) = ((pallet_count + 1) * 1_000_000, most_lots * 1_000_000)
  if manager.get_json<Stock>("/stock").stock
      != [Count { received, stored: received - shipped, shipped }] {
    panic("the cases don't balance")
  }

  recall_everything(manager, Cases { stored: received - shipped, shipped })
  stop(server)
}
