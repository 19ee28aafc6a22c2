import ./samples { milk }

fn Exposure.stay(
  edit self,
  minutes: Int,
  celsius: Celsius,
  profile: Profile,
  is_dock: Bool = false,
) {
  for _ in 0..minutes {
    @pass_minute(Air { celsius, is_measured: true }, is_dock, profile)
  }
}

test "time on the dock is in the totals, and is also totaled by itself" {
  var exposure = Exposure(0, 2)
  exposure.stay(10, 20, milk, is_dock: true)
  exposure.stay(5, 6, milk)
  exposure.stay(100, 2, milk)
  expect exposure.life_used == 10 * 6 + 5 * 2 + 100
  expect exposure.warmth == 10 * 16 + 5 * 2 and exposure.dock_warmth == 10 * 16
  expect exposure.dock_minutes == 10 and exposure.peak == 20 and exposure.until == 115
}

test "food follows Newton's law of cooling, both ways" {
  lag = each(60, 600, 100_000)
  (start, air) = each((2, 22), (25, -18))
  var exposure = Exposure(0, Celsius(start))
  exposure.stay(lag, Celsius(air), Profile { ..milk, lag_minutes: lag })
  expected = F64(air) + F64(start - air) * (1.0 - 1.0 / F64(lag)).powi(lag)
  expect (F64(exposure.celsius()) - expected).abs() < 0.04
}

test "food goes on spoiling quickly while it cools, and ends up as cold as the air" {
  slow = Profile { ..milk, lag_minutes: 120 }
  var exposure = Exposure(0, 20)
  exposure.stay(60, 4, slow)
  expect exposure.life_used == 60 * 6

  exposure.stay(3_000, 4, slow)
  expect exposure.temperature == 4_000_000
}
