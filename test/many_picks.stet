// Runs a late move and a correction of a full pallet that's been split a thousand times through the
// built server. The correction names one of the picks, and its code is as long as it may be.
import ./orders { Picking }
import ./site { open_site, start, stop }

fn main() {
  server = start()
  (_, driver, manager) = open_site()
  picking = Picking { pallets: 1, orders: 1_000, prefix: "pick", cases: 1_000_000, stored_for: 20m }
  picking.build(driver)
  picking.check_late_move(driver, manager)
  picking.check_correction(driver, manager, picking.order(0), "c".repeat(200))
  stop(server)
}
