// The times that sensors and scanners report.
import error

// A device that was offline has a week to catch up. After that, history is final.
pub const max_lateness = 168h

// A device's clock may be this far ahead of the server's.
const max_clock_skew = 2m

pub table BadTime | sentence: error.Sentence {
  too_late        | "That was over 7 days ago, and its history is final."
  in_future       | "That time hasn't come yet."
}

// Returns when something happened, given the time that was reported for it, if any.
pub fn happened_at(reported: Moment?, now: Moment) -> Moment {
  claim if succeeds { now - max_lateness <= result <= now }

  at = reported else now
  if at < now - max_lateness { fail BadTime.too_late }
  if at > now + max_clock_skew { fail BadTime.in_future }
  min(at, now)
}

test "a time may be a week late or two minutes early" {
  now = Moment.from_seconds(1_800_000_000)
  expect happened_at(none, now) == now
  expect happened_at(now - 168h, now) == now - 168h
  expect happened_at(now - 168h - 1ms, now) fails :too_late
  expect happened_at(now + 2m, now) == now
  expect happened_at(now + 2m + 1ms, now) fails :in_future
}
