// Values that several modules' tests use.
import ./product { Band, Profile }

// It takes the air's temperature at once, so that tests can do its sums by hand.
pub const milk = Profile {
  shelf_life_minutes: 10_000,
  lag_minutes: 1,
  warm_above_celsius: 4,
  max_unmonitored_minutes: 30,
  base_rate: 1,
  bands: [Band { above_celsius: 4, rate: 2 }, Band { above_celsius: 10, rate: 6 }],
}
