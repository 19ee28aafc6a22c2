// Runs the scans that have the most to work out or to save through the built server.
import json { Json }
import web
import ./site { client, open_site, Plan, Reading, receive, Sensor, start, stop }

const most_sensors = 100
const busy_rooms = 7
const picks = 1_000

data Lot is Json { id: Text }
data Pallet is Json { status: Text, holds: List<Text>, lots: List<Lot> }

fn scan(by: web.Client, label: Str, event: Str, take body: json.Writer) -> Pallet {
  by.post_json<Pallet>("/pallets/{label}/{event}", body.finish())
}

// Adds rooms that are full of sensors, each with a week of readings, and returns their ids.
fn add_busy_rooms(admin: web.Client, now: Moment) -> List<Text> {
  week = List.filled_by(167, hour => Reading { celsius: 2.0, at: now - 1h * hour })
  backlog = json.object().put("readings", week).finish()
  rooms = List.filled_by(busy_rooms, number => "busy{number}")
  for id in rooms {
    room = json.object().put("id", id).put("kind", "storage").put("assumed_celsius", 4)
    _ = admin.post("/rooms", :json(room.put("reading_minutes", 240).finish()))
    for _ in 0..most_sensors {
      sensor = admin.post_json<Sensor>("/rooms/{id}/sensors", `{"label":"a"}`)
      _ = client(sensor.key).post("/readings", :json(backlog))
    }
  }

  rooms
}

// Makes a held pallet with a lot from each room, whose condition takes about a second to work out.
// Its scans have to go through all the same.
fn scan_mixed_pallet(driver: web.Client, manager: web.Client, rooms: [Text], now: Moment) {
  receive(driver, "mixed", "dock", now - 2h)
  for room in rooms {
    receive(driver, room, room, now - 166h)
    _ = scan(driver, room, "move", json.object().put("room", "dock").put("at", now - 5m))
    _ = scan(driver, "mixed", "combine", json.object().put("other_label", room).put("at", now - 5m))
  }

  late = scan(driver, "mixed", "move", json.object().put("room", "chiller").put("at", now - 5m))
  if late.holds != ["unmonitored", "late_scan"] { panic("a late move didn't add its hold") }
  lots = scan(driver, "mixed", "move", json.object().put("room", "chiller")).lots.map(lot => lot.id)
  _ = scan(driver, "mixed", "move", json.object().put("room", "dock").put("at", now - 2m))
  _ = scan(manager, "mixed", "release", json.object().put("lots", lots).put("note", "Probed."))
  split = json.object().put("new_label", "sample").put("cases", 1).put("lot", lots[1])
  _ = scan(driver, "mixed", "split", split)
  _ = scan(manager, "sample", "discard", json.object().put("note", "Tasted."))
  shipped = scan(driver, "mixed", "ship", json.object())
  if shipped.status != "shipped" or shipped.lots.size != rooms.size + 1 {
    panic("the mixed pallet didn't ship whole")
  }
}

// Each pick has its own copy of the history so far, and one unplaced move has to reach them all.
fn scan_picked_pallet(driver: web.Client, manager: web.Client, now: Moment) {
  receive(driver, "picked", "chiller", now - 20m)
  for number in 0..picks {
    pick = json.object().put("new_label", "pick{number}").put("cases", 1)
    _ = scan(driver, "picked", "split", pick)
  }

  _ = scan(driver, "picked", "move", json.object().put("room", "dock").put("at", now - 10m))
  if manager.get_json<Plan>("/dispatch").hold.size != picks + 1 {
    panic("an unplaced move didn't reach all of its cases")
  }
}

fn main() {
  server = start()
  (admin, driver, manager) = open_site()
  now = Clock.now()
  scan_picked_pallet(driver, manager, now)
  scan_mixed_pallet(driver, manager, add_busy_rooms(admin, now), now)
  stop(server)
}
