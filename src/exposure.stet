// What a minute in some air does to food.
import ./climate { Air }
import ./product { LagMinutes, Life, Profile }
import ./units { Celsius, Degrees, Minute }

// In millionths of a degree, since slow food moves far less than a hundredth in a minute.
pub type FineCelsius = Int where -100_000_000 <= it <= 100_000_000

const fine_per_hundredth = 10_000

// All that a lot has been through, from its arrival to the start of the minute `until`.
pub data Exposure {
  until: Minute,
  temperature: FineCelsius,
  peak: Celsius,
  life_used: Life = 0,
  warmth: Degrees = 0,  // Degree-minutes above the product's `warm_above_celsius`.
  dock_warmth: Degrees = 0,
  dock_minutes: Int = 0,
  unmonitored_minutes: Int = 0,
  unreviewed_minutes: Int = 0,   // The unmonitored minutes since the last review.
  accepted_warmth: Degrees = 0,  // The part of `warmth` that the last review covers.
}

pub fn Exposure.new(arrival: Minute, celsius: Celsius) -> Exposure {
  Exposure { until: arrival, temperature: celsius.units * fine_per_hundredth, peak: celsius }
}

// The food's temperature, to the nearest hundredth of a degree.
pub fn Exposure.celsius(self) -> Celsius {
  Degrees.units((@temperature + fine_per_hundredth / 2).floor_div(fine_per_hundredth))
}

pub fn Exposure.unreviewed_warmth(self) -> Degrees { @warmth - @accepted_warmth }

// Returns the food's temperature a minute later. The step is rounded up, so that food gets all the
// way to the air's temperature, and isn't left just on the wrong side of a band.
pub fn lagged(food: FineCelsius, air: FineCelsius, lag: LagMinutes) -> FineCelsius {
  claim min(food, air) <= result <= max(food, air)
  claim ((result - food).abs() - 1) * lag < (air - food).abs() <= (result - food).abs() * lag

  if air >= food { food + (air - food).ceil_div(lag) } else { food - (food - air).ceil_div(lag) }
}

pub fn Exposure.pass_minute(edit self, air: Air, is_dock: Bool, profile: Profile) {
  claim @until == old @until + 1
  claim @temperature
    == lagged(old @temperature, air.celsius.units * fine_per_hundredth, profile.lag_minutes)
  claim @life_used == old @life_used + profile.rate_at(@celsius())
  claim @unmonitored_minutes == old @unmonitored_minutes + Int(not air.is_measured)
  claim @unreviewed_minutes == old @unreviewed_minutes + Int(not air.is_measured)
  claim @dock_minutes == old @dock_minutes + Int(is_dock)

  // However cold the air is, it undoes nothing.
  claim @life_used >= old @life_used and @warmth >= old @warmth and @peak >= old @peak

  @until += 1
  @temperature = lagged(@temperature, air.celsius.units * fine_per_hundredth, profile.lag_minutes)
  celsius = @celsius()
  @peak = max(@peak, celsius)
  @life_used += profile.rate_at(celsius)

  warmth: Degrees = max(celsius - profile.warm_above_celsius, 0)
  @warmth += warmth
  if is_dock {
    @dock_warmth += warmth
    @dock_minutes += 1
  }

  if not air.is_measured {
    @unmonitored_minutes += 1
    @unreviewed_minutes += 1
  }
}
