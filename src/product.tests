import ./samples { milk }

test "a band starts just above its temperature" {
  temperatures: List<Celsius> = [-20, 4, 4.01, 10, 10.01, 100]
  expect temperatures.map(celsius => milk.rate_at(celsius)) == [1, 1, 2, 2, 6, 6]
}

test "a revision leaves earlier minutes alone, and the latest one wins" {
  (slow, slower) = (Profile { ..milk, lag_minutes: 200 }, Profile { ..milk, lag_minutes: 300 })
  revisions = [Revision { from: 10, profile: slow }, Revision { from: 10, profile: slower }]
  product = Product { original: milk, revisions }
  expect product.profile_at(9) == milk
  expect product.profile_at(10) == slower
}
