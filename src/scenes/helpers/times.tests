// A scene's times, which are counted in minutes from its first.
import json
import time

pub fn moment(text: Str) -> Moment { time.parse(text) else panic("that's a time") }

pub fn start_of_minute(minute: Int) -> Moment { moment("2027-03-01T09:00:00Z") + 1m * minute }

pub fn is_in_minute(at: Moment, minute: Int) -> Bool {
  start_of_minute(minute) <= at < start_of_minute(minute + 1)
}

// Dates a request this many minutes before the scene's first. With none, it has no date.
pub fn ago(take body: json.Writer, minutes: Int?) -> Text {
  before = minutes else return body.finish()
  body.put("at", start_of_minute(-before)).finish()
}
