import ./samples { arrives, milk, scan_at, warehouse }

// Of a lot that's on the dock for minutes 100 to 102, and otherwise in the chiller.
fn timeline(now: Minute, from: Minute? = none, to: Minute? = none) -> Timeline {
  state = warehouse()
  var tracer = Tracer(state), pallet = arrives("A", 10, "chiller", 0)
  pallet.move("dock", scan_at(100))
  pallet.move("chiller", scan_at(102))
  of(edit tracer, pallet.lots[0], Product { original: milk }, now, Options {
    from,
    to,
    shows_names: false,
  })
}

test "a long history has every minute, and still shows a short spike" {
  whole = timeline(10_001)
  expect whole.stays.map(stay => stay.minutes) == [100, 2, 9_899]
  expect whole.stays[1].warm_degree_minutes == 32 and whole.stays[1].shelf_life_used_minutes == 12
  expect whole.points.size <= 500 and whole.points.sum(point => point.minutes) == 10_001
  expect whole.points.sum(point => point.unmonitored_minutes) == 10_001 - 600
  expect whole.points.count(point => point.max_celsius == 20 and point.min_celsius == 2) == 1
  expect whole.points.last()?.shelf_life_left_minutes == some(-11)
}

test "a short window has a point for each minute" {
  expect timeline(10_001, from: 99, to: 103).points.map(point => point.celsius) == [2, 20, 20, 2]
  expect timeline(10_001, from: 103, to: 99).points.is_empty()
  expect timeline(200, from: -1_000_000, to: 1_000_000).points.size == 200
}
