import ./ledger { Plan }

test "a sample that spans two quarters is learned in the one that has most of it" {
  meter = Meter { boot: "first", uptime_ms: 0, busy_ms: 0 }
  var history = History(Account { plan: Plan { rate: 0, cap: 0, reserve: 0 }, balance: 0, meter })
  minute = Sample { watched_ms: 60_000, busy_ms: 500 }
  (end, quarter) = each((15m + 29s, 0), (15m + 31s, 1))
  history.learn(minute, Moment.epoch() + end)
  expect history.pattern.seen_in(quarter) == minute and history.pattern.seen_in(1 - quarter) is none
}
