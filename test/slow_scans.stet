// Runs the scans that have the most to work out through the built server.
import json
import web
import ./site { add_sensor, open_site, Reading, receive, scan, start, stop }

const most_sensors = 100
const busy_rooms = 7

// Adds rooms that are full of sensors, each with a week of readings, and returns their ids.
fn add_busy_rooms(admin: web.Client, now: Moment) -> List<Text> {
  week = List.filled_by(167, hour => Reading { celsius: 2.0, at: now - 1h * hour })
  backlog = json.object().put("readings", week).finish()
  rooms = List.filled_by(busy_rooms, number => "busy{number}")
  for id in rooms {
    room = json.object().put("id", id).put("kind", "storage").put("assumed_celsius", 4)
    _ = admin.post("/rooms", :json(room.put("reading_minutes", 240).finish()))
    for _ in 0..most_sensors { _ = add_sensor(admin, id).post("/readings", :json(backlog)) }
  }

  rooms
}

// Makes a held pallet with a lot from each room, whose condition takes about a second to work out.
// Its scans have to go through all the same.
fn scan_mixed_pallet(driver: web.Client, manager: web.Client, rooms: [Text], now: Moment) {
  receive(driver, "mixed", "dock", now - 2h)
  for room in rooms {
    receive(driver, room, room, now - 166h)
    _ = scan(driver, room, "move", json.object().put("room", "dock").put("at", now - 5m))
    _ = scan(driver, "mixed", "combine", json.object().put("other_label", room).put("at", now - 5m))
  }

  late = scan(driver, "mixed", "move", json.object().put("room", "chiller").put("at", now - 5m))
  if late.holds != ["unmonitored", "late_scan"] { panic("a late move didn't add its hold") }
  lots = scan(driver, "mixed", "move", json.object().put("room", "chiller")).lots.map(lot => lot.id)
  _ = scan(driver, "mixed", "move", json.object().put("room", "dock").put("at", now - 2m))
  _ = scan(manager, "mixed", "release", json.object().put("lots", lots).put("note", "Probed."))
  split = json.object().put("new_label", "sample").put("cases", 1).put("lot", lots[1])
  _ = scan(driver, "mixed", "split", split)
  _ = scan(manager, "sample", "discard", json.object().put("note", "Tasted."))
  correction = json.object().put("lot_code", "L2").put("note", "Misread").put("lot", lots[1])
  _ = scan(driver, "mixed", "correct_code", correction)
  shipped = scan(driver, "mixed", "ship", json.object())
  if shipped.status != "shipped" or shipped.lots.size != rooms.size + 1 {
    panic("the mixed pallet didn't ship whole")
  }
}

fn main() {
  server = start()
  (admin, driver, manager) = open_site()
  now = Clock.now()
  scan_mixed_pallet(driver, manager, add_busy_rooms(admin, now), now)
  stop(server)
}
