// The units that histories are counted in.

// A whole minute, counted from the start of 1970.
pub type Minute = Int

pub fn minute_of(moment: Moment) -> Minute {
  claim result * 60_000_000 <= moment.micros() < (result + 1) * 60_000_000

  moment.seconds().floor_div(60)
}

pub fn start_of(minute: Minute) -> Moment { Moment.from_seconds(minute * 60) }

pub type Degrees = Decimal(2)
pub type Celsius = Degrees where -100 <= it <= 100
