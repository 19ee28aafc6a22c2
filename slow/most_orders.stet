// Runs the 999 orders that we promise room for through the built server, with short labels and
// with the longest, and then orders with the most lots. README.md says how to run it.
import /test/orders { Picking }
import /test/site { monitor_chiller, open_site, start, stop }

fn main() {
  server = start()
  (admin, driver, manager) = open_site()
  monitor_chiller(admin)
  for prefix in ["a", "b".repeat(58)] {
    Picking { pallets: 10, orders: 999, prefix }.check(driver, manager)
  }

  Picking { pallets: 100, orders: 120, prefix: "c" }.check(driver, manager)
  stop(server)
}
