// Runs a late move and a correction of a pallet that's been picked for many orders through the
// built server.
import ./orders { monitor_chiller, Picking }
import ./site { open_site, start, stop }

fn main() {
  server = start()
  (admin, driver, manager) = open_site()
  monitor_chiller(admin)
  Picking { pallets: 10, orders: 400, prefix: "a" }.check(driver, manager)
  stop(server)
}
