const minute_ms = 60_000
const hour_ms = 60 * minute_ms

// A server that earns 12 credits an hour, up to 288, and was read an hour after it booted.
fn account_with(credits: Int) -> Account {
  Account {
    plan: Plan { rate: 1200, cap: 288 * units_per_credit, reserve: 0 },
    balance: credits * units_per_credit,
    meter: later(0, 0),
  }
}

fn later(elapsed_ms: Int, busy_ms: Int) -> Meter {
  Meter { boot: "first", uptime_ms: hour_ms + elapsed_ms, busy_ms: minute_ms + busy_ms }
}

test "an hour earns the rate, and a busy minute costs a credit" {
  expect account_with(100).settled(later(hour_ms, 0)).balance == 112 * units_per_credit
  expect account_with(100).settled(later(hour_ms, 30 * minute_ms)).balance == 82 * units_per_credit
}

test "the balance stops at the cap and at zero" {
  expect account_with(280).settled(later(hour_ms, 0)).balance == 288 * units_per_credit
  expect account_with(5).settled(later(hour_ms, hour_ms)).balance == 0
}

test "over five minutes the use is spread evenly, and over any longer it comes last" {
  is_rebooted = each(false, true)
  (elapsed_ms, credits) = each((300_000, 287), (300_001, 286))
  meter = if is_rebooted {
    Meter { boot: "second", uptime_ms: elapsed_ms, busy_ms: 2 * minute_ms }
  } else {
    later(elapsed_ms, 2 * minute_ms)
  }

  expect account_with(288).settled(meter).balance == credits * units_per_credit
}

test "the balance may be too low once caution has cost it a whole credit" {
  expect not account_with(288).may_settle_low(later(hour_ms, minute_ms - 1))
  expect account_with(288).may_settle_low(later(hour_ms, minute_ms))

  // It cost nothing if the gap was short, nothing overflowed, or the credits ran out either way.
  expect not account_with(288).may_settle_low(later(5 * minute_ms, 10 * minute_ms))
  expect not account_with(276).may_settle_low(later(hour_ms, hour_ms))
  expect not account_with(288).may_settle_low(later(hour_ms, 5 * hour_ms))
}

test "after a reboot, everything since the boot is counted" {
  rebooted = Meter { boot: "second", uptime_ms: 2 * hour_ms, busy_ms: 4 * minute_ms }
  expect account_with(100).settled(rebooted).balance == 120 * units_per_credit
}

test "counters that go back neither earn nor refund anything" {
  expect account_with(100).settled(later(-5000, -5000)).balance == 100 * units_per_credit
}

test "many small readings come to exactly what one large one does" (steps: List<(u8, u8)>) {
  var account = account_with(100), elapsed_ms = 0, busy_ms = 0
  for (elapsed, busy) in steps {
    elapsed_ms += elapsed
    busy_ms += busy
    account = account.settled(later(elapsed_ms, busy_ms))
  }

  expect account == account_with(100).settled(later(elapsed_ms, busy_ms))
}
