// Runs a late move and a correction of a pallet that's been picked for many orders through the
// built server. What they have to save grows with the orders, the pallets in each and the length of
// their labels. slow/most_orders.stet has the largest.
import ./orders { Picking }
import ./site { monitor_chiller, open_site, start, stop }

fn main() {
  server = start()
  (admin, driver, manager) = open_site()
  monitor_chiller(admin)
  Picking { pallets: 2, orders: 999, prefix: "b".repeat(58) }.check(driver, manager)
  Picking { pallets: 10, orders: 400, prefix: "a" }.check(driver, manager)
  stop(server)
}
