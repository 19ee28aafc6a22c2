// Callers who act at the same time, and crashes and disk failures during a write.
import tasks
import server/scenarios { stored_rows, wait }
import /src/main { with_server }
import ./helpers/clients { with_key }
import ./helpers/replies { codes_on }
import ./helpers/site { correct, open_mistyped_site, open_readme_site, open_site, send_split }

with scenarios

// ## Races

test "drivers who split one pallet at once can't take the same cases" {
  with_server(() => {
    site = open_site()
    site.receive("A", "dock")
    statuses = simulate(
      only: [],
      () => tasks.map_index(
        3,
        i => send_split(with_key(site.driver, "k{i}"), "A", "S{i}", 4).status(),
      ),
    )
    expect statuses.sorted() == [201, 201, 409]
    expect site.ann.get("/pallets/A").int_at("cases") == 2
    expect site.ann.get("/stock").int_at("stock.0.stored") == 10
  })
}

test "held cases don't leave on a pallet that ships as they're added to it" {
  with_server(() => {
    site = open_site()
    site.receive("A", "dock")
    wait(31m)
    site.receive("B", "dock")
    statuses = simulate(only: [], () => tasks.map_index(2, i => match i {
      0 => site.dispatcher.post("/pallets/B/ship", "").status()
      else => site.driver.post("/pallets/B/combine", `{"other_label":"A"}`).status()
    }))

    expect statuses.sorted() == [200, 409]
    expect site.ann.get("/stock").int_at("stock.0.shipped")
      == if statuses[0] == 200 { 10 } else { 0 }
  })
}

test "a move that two scanners upload as its pallet ships is kept once, and holds what's left" {
  with_server(() => {
    site = open_readme_site()
    site.receive_ago("A", "chiller", 600)
    site.split("A", "B", 12, minutes_ago: 100)
    statuses = simulate(only: [], () => tasks.map_index(3, i => match i {
      0 => site.dispatcher.post("/pallets/B/ship", "").status()
      else => site.move_ago("A", "dock", 400).status()
    }))

    expect statuses[1..].sorted() == [202, 409]
    expect site.unplaced("A") == [(36, 1)] and site.unplaced("B") == [(12, 1)]
    expect site.plan() == if statuses[0] == 200 { "ship, hold A" } else { "ship, hold A B" }
  })
}

test "pallets that ship as they're recalled are either held or reported as shipped" {
  with_server(() => {
    site = open_site()
    for label in ["A", "B"] { site.receive(label, "chiller") }
    replies = simulate(only: [], () => tasks.map_index(4, i => match i {
      0 => site.dispatcher.post("/pallets/A/ship", "")
      1 => send_split(with_key(site.driver, "k1"), "A", "S1", 4)
      else => site.recall("R1", "ann lot")
    }))

    expect replies[2..].map(reply => reply.status()).sorted() == [201, 409]
    opened = replies[if replies[2].status() == 201 { 2 } else { 3 }]
    shipped = if replies[0].status() == 200 { replies[0].int_at("cases") } else { 0 }
    for report in [opened, site.driver.get("/recalls/R1")] {
      expect report.int_at("cases.shipped") == shipped
      expect report.int_at("cases.stored") == 20 - shipped
    }

    expect site.plan().starts_with("ship, hold")
  })
}

test "cases that are split, shipped and recalled as they're corrected end up with one code" {
  with_server(() => {
    site = open_mistyped_site(["A"])
    site.split("A", "B", 12)
    statuses = simulate(only: [], () => tasks.map_index(5, i => match i {
      0 => correct(site.driver, "A", "L77").status()
      1 => correct(site.driver, "B", "L77").status()
      2 => site.recall("R1", "L71").status()
      3 => site.dispatcher.post("/pallets/B/ship", "").status()
      else => send_split(with_key(site.driver, "k1"), "A", "S1", 4).status()
    }))

    // Either the recall came first and still holds the cases, or just one correction was made.
    is_corrected = statuses[..2].has(200)
    expect statuses[..2].sorted() == if is_corrected { [200, 409] } else { [409, 409] }
    for label in ["A", "B", "S1"] {
      expect codes_on(site.driver, label)
        == if is_corrected { "L77: L71 to L77 by dan" } else { "L71" }
    }

    expect site.holds("A") == if is_corrected { "[]" } else { `["recalled"]` }
  })
}

// ## Failures

test "whatever fails, a correction reaches all of its cases or none, and a retry is safe" {
  with_server(() => {
    site = open_site()
    site.receive("A", "dock")
    site.split("A", "B", 4)
    driver = with_key(site.driver, "correction")
    reply = simulate(() => correct(driver, "A", "L77"))

    corrected = "L77: ann lot to L77 by dan"
    expect codes_on(site.driver, "A") == codes_on(site.driver, "B")
    if reply.end is :status(200) { expect codes_on(site.driver, "B") == corrected }
    expect correct(driver, "A", "L77").status() == 200 and codes_on(site.driver, "B") == corrected
  })
}

// This runs many times, with a crash, a power loss, a full disk or a failed sync at each write.
test "whatever fails, cases balance, what was acknowledged is kept, and a retry is safe" {
  with_server(() => {
    site = open_site()
    site.receive("A", "dock")
    replies = simulate(() => tasks.map_index(3, i => match i {
      2 => site.dock.post("/readings", `{"readings":[{"celsius":7}]}`)
      else => send_split(with_key(site.driver, "k{i}"), "A", "S{i}", 3)
    }))

    expect site.ann.get("/stock").int_at("stock.0.stored") == 10
    for i in 0..2 {
      if replies[i].end is :status(201) {
        expect site.ann.get("/pallets/S{i}").int_at("cases") == 3
      }

      expect send_split(with_key(site.driver, "k{i}"), "A", "S{i}", 3).status() == 201
    }

    expect site.ann.get("/pallets/A").int_at("cases") == 4
    if replies[2].end is :status(200) {
      // This looks at what's saved, since a fault may have set the clock back to before the
      // reading.
      expect stored_rows("readings").count(row => row.value.contains("700")) == 1
    }
  })
}
