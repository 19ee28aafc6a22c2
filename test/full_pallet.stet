// Fills a pallet with as many lots and stays as it may have, on the built server. It then refuses a
// move, but can still take an unplaced one, be released and ship.
import json
import web
import ./replies { History, Pallet, Refusal, Timeline }
import ./site { monitor_chiller, open_site, receive, scan, start, stop }

const most_lots = 100

fn timelines(driver: web.Client) -> List<Timeline> {
  reply = driver.request("/pallets/P0/history", web.Request { max_body: 100_000_000 })
  json.decode<History>(reply.body).lots
}

fn fill(driver: web.Client) {
  arrived = Clock.now() - 600m
  for number in 0..most_lots { receive(driver, "P{number}", "chiller", arrived, cases: 48) }
  for number in 1..most_lots {
    _ = scan(driver, "P0", "combine", json.object().put("other_label", "P{number}"))
  }

  if timelines(driver).sum(lot => lot.stays.size) != 5_149 {
    panic("combining didn't add a stay to each lot")
  }

  // Each adds 100 stays, and the quota is 50,000.
  for _ in 0..448 {
    _ = scan(driver, "P0", "move", json.object().put("room", "chiller"))
  }
}

fn check_move_is_refused(driver: web.Client) {
  move = web.Request { method: "POST", body: :json(`{"room":"dock"}`) }
  :response(reply) = driver.send("/pallets/P0/move", move) else panic("there was no reply")
  if reply.status != 409 or json.decode<Refusal>(reply.body).error != "too_many_scans" {
    panic("a move past the quota wasn't refused")
  }

  if driver.get_json<Pallet>("/pallets/P0").room != "chiller" { panic("a refused move was made") }
}

fn check_unplaced_move_is_kept(driver: web.Client) {
  move = json.object().put("room", "dock").put("at", Clock.now() - 300m).finish()
  reply = driver.post("/pallets/P0/move", :json(move))
  if reply.status != 202 or json.decode<Pallet>(reply.body).holds != ["late_scan"] {
    panic("an unplaced move wasn't kept")
  }

  listed = timelines(driver).map(lot => lot.unplaced_moves.size)
  if listed != [1] + List.filled(most_lots - 1, 0) {
    panic("an unplaced move isn't listed by just the lot that was on the pallet then")
  }
}

fn main() {
  server = start()
  (admin, driver, manager) = open_site()
  monitor_chiller(admin)
  fill(driver)
  check_move_is_refused(driver)
  check_unplaced_move_is_kept(driver)

  lots = manager.get_json<Pallet>("/pallets/P0").lots.map(lot => lot.id)
  _ = scan(manager, "P0", "release", json.object().put("lots", lots).put("note", "Probed."))
  if scan(driver, "P0", "ship", json.object()).status != "shipped" { panic("it didn't ship") }
  stop(server)
}
