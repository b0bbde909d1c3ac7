const rate = 1200
const one_processor = 6000
const minute_ms = 60_000

// Yesterday, one processor was busy from 12:00 to 12:15, and none at any other time.
fn noon_rush() -> Pattern {
  var pattern = Pattern()
  for quarter in -quarters_per_day..0 {
    busy_ms = if quarter == -48 { quarter_ms } else { 0 }
    pattern.learn(quarter, Sample { watched_ms: quarter_ms, busy_ms })
  }

  pattern
}

fn at(time: Duration) -> Moment { Moment.epoch() + time }

const idle = Sample { watched_ms: 1000, busy_ms: 0 }

fn forecast_of(
  pattern: Pattern,
  announced: Announcement?,
  now: Moment,
  recent: Sample?,
  quarters: Size,
) -> List<Stretch> {
  forecast(Basis { pattern, announced, rate, now, recent }, quarters)
}

test "the rush is expected at the same time of day" {
  stretches = forecast_of(noon_rush(), none, at(11h + 20m), none, quarters: 96)
  expect stretches.first_items(5) == [
    Stretch { ms: 10 * minute_ms, used: 0 },
    Stretch { ms: quarter_ms, used: 0 },
    Stretch { ms: quarter_ms, used: 0 },
    Stretch { ms: quarter_ms, used: one_processor * quarter_ms },
    Stretch { ms: quarter_ms, used: 0 },
  ]
  expect stretches.sum(stretch => stretch.used) == one_processor * quarter_ms
}

test "a time of day that hasn't been watched is expected to use twice what it earns" {
  stretches = forecast_of(Pattern(), none, at(0s), none, quarters: 96)
  expect gains(stretches, rate).all(gain => gain == -rate * quarter_ms)
}

test "a rush that's late in its quarter is still expected in full" {
  var pattern = noon_rush()
  pattern.learn(48, Sample { watched_ms: 10 * minute_ms, busy_ms: 0 })
  expect forecast_of(pattern, none, at(12h + 10m), idle, quarters: 0) == [
    Stretch { ms: minute_ms, used: 0 },
    Stretch { ms: 4 * minute_ms, used: one_processor * quarter_ms },
  ]
}

test "the lull before a rush isn't expected to go on into it" {
  expect gains(forecast_of(noon_rush(), none, at(12h), idle, quarters: 0), rate)
    .all(gain => gain <= 0)
}

test "a surprise is expected to go on for a minute" {
  busy = Sample { watched_ms: 1000, busy_ms: 2000 }
  expect forecast_of(noon_rush(), none, at(3h + 5m), busy, quarters: 0) == [
    Stretch { ms: minute_ms, used: 2 * one_processor * minute_ms },
    Stretch { ms: 9 * minute_ms, used: 0 },
  ]
}

test "a forecast covers a whole day, and a lull never lowers its total" (seconds: i32, ms: u8) {
  now = Moment.from_ms(Int(seconds) * 1000 + ms)
  stretches = forecast_of(noon_rush(), none, now, idle, quarters: 96)
  expect 24h < Duration.from_ms(stretches.sum(stretch => stretch.ms)) <= 24h + 15m
  expect stretches.sum(stretch => stretch.used)
    == forecast_of(noon_rush(), none, now, none, quarters: 96).sum(stretch => stretch.used)
}

test "an announcement raises its own hours to its figure, and lowers nothing" {
  (pattern, before, raised) = each(
    (
      noon_rush(),
      [0, 0, 0, 0, 0, 6000, 0, 0, 0, 0],
      [0, 3000, 3000, 3000, 3000, 6000, 3000, 3000, 3000, 0],
    ),
    (Pattern(), [2400; 10], [2400, 3000, 3000, 3000, 3000, 3000, 3000, 3000, 3000, 2400]),
  )

  for (load, loads) in [(0, before), (3000, raised)] {
    rush = Announcement { load, start: at(11h), hours: 2 }
    stretches = forecast_of(pattern, rush, at(10h + 45m), none, quarters: 192)
    expect stretches[..10] == loads.map(each => Stretch { ms: quarter_ms, used: each * quarter_ms })
    expect stretches[10..] == forecast_of(pattern, none, at(10h + 45m), none, quarters: 192)[10..]
  }
}

test "what an announced quarter hasn't used in the time that was watched is still expected" {
  rush = Announcement { load: one_processor, start: at(18h), hours: 1 }
  (watched, busy, due) = each((10, 0, 15), (10, 4, 11), (10, 12, 5), (3, 0, 8))
  var pattern = noon_rush()
  pattern.learn(72, Sample { watched_ms: watched * minute_ms, busy_ms: busy * minute_ms })
  stretches = forecast_of(pattern, rush, at(18h + 10m), each(none, some(idle)), quarters: 0)

  // Twelve busy minutes in ten are more than was announced, and are expected to go on.
  load = if busy == 12 { 7200 } else { one_processor }
  expect stretches.sum(stretch => stretch.used) == load * due * minute_ms
}
