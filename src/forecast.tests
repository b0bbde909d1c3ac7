const rate = 1200
const one_processor = 6000
const minute_ms = 60_000

// Yesterday, one processor was busy from 12:00 to 12:15, and none at any other time.
fn noon_rush() -> Pattern {
  var daily = Pattern()
  for quarter in -slots_per_day..0 {
    busy_ms = if quarter == -48 { slot_ms } else { 0 }
    daily.learn(quarter, Sample { watched_ms: slot_ms, busy_ms })
  }

  daily
}

fn at(time: Duration) -> Moment { Moment.epoch() + time }

const idle = Sample { watched_ms: 1000, busy_ms: 0 }

test "the rush is expected at the same time of day" {
  stretches = forecast(noon_rush(), rate, at(11h + 20m), none)
  expect stretches.first_items(5) == [
    Stretch { ms: 10 * minute_ms, used: 0 },
    Stretch { ms: slot_ms, used: 0 },
    Stretch { ms: slot_ms, used: 0 },
    Stretch { ms: slot_ms, used: one_processor * slot_ms },
    Stretch { ms: slot_ms, used: 0 },
  ]
  expect stretches.sum(stretch => stretch.used) == one_processor * slot_ms
}

test "a time of day that hasn't been watched is expected to use twice what it earns" {
  stretches = forecast(Pattern(), rate, at(0s), none)
  expect gains(stretches, rate).all(gain => gain == -rate * slot_ms)
}

test "a rush that's late in its slot is still expected in full" {
  var daily = noon_rush()
  daily.learn(48, Sample { watched_ms: 10 * minute_ms, busy_ms: 0 })
  expect forecast(daily, rate, at(12h + 10m), idle, quarters: 0) == [
    Stretch { ms: minute_ms, used: 0 },
    Stretch { ms: 4 * minute_ms, used: one_processor * slot_ms },
  ]
}

test "the lull before a rush isn't expected to go on into it" {
  expect gains(forecast(noon_rush(), rate, at(12h), idle, quarters: 0), rate).all(gain => gain <= 0)
}

test "a surprise is expected to go on for a minute" {
  busy = Sample { watched_ms: 1000, busy_ms: 2000 }
  expect forecast(noon_rush(), rate, at(3h + 5m), busy, quarters: 0) == [
    Stretch { ms: minute_ms, used: 2 * one_processor * minute_ms },
    Stretch { ms: 9 * minute_ms, used: 0 },
  ]
}

test "a forecast covers a whole day, and a lull never lowers its total" (seconds: i32, ms: u8) {
  now = Moment.from_ms(Int(seconds) * 1000 + ms)
  stretches = forecast(noon_rush(), rate, now, idle)
  expect 24h < Duration.from_ms(stretches.sum(stretch => stretch.ms)) <= 24h + 15m
  expect stretches.sum(stretch => stretch.used)
    == forecast(noon_rush(), rate, now, none).sum(stretch => stretch.used)
}
