// Says how long is left of a wait. Seconds and minutes are rounded up, so that nobody comes back
// early.
pub fn describe(left: Duration) -> Text {
  seconds = left.ms().ceil_div(1000)
  if seconds < 60 { return seconds.with_noun("second", "seconds") }
  if seconds <= 59 * 60 { return seconds.ceil_div(60).with_noun("minute", "minutes") }
  hours = (seconds + 1800) / 3600
  if hours < 36 { hours.with_noun("hour", "hours") } else { "{(hours + 12) / 24} days" }
}

expect describe(1ms) == "1 second" and describe(59s) == "59 seconds"
expect describe(59_001ms) == "1 minute" and describe(61s) == "2 minutes"
expect describe(59m + 1s) == "1 hour" and describe(24h - 5s) == "24 hours"
expect describe(48h - 5s) == "2 days" and describe(168h) == "7 days"
