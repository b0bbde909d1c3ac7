import ./ledger { Meter, Plan, units_per_credit }
import ./pattern { Sample, slot_ms }

test "the balance rises to the cap and falls in the rush, and jobs leave it the reserve" {
  // The rush keeps a processor busy from 12:00 to 14:00, which is 96 credits more than it earns.
  var daily = Pattern()
  for quarter in 0..slots_per_day {
    busy_ms = if 48 <= quarter < 56 { slot_ms } else { 0 }
    daily.learn(quarter, Sample { watched_ms: slot_ms, busy_ms })
  }

  account = Account {
    plan: Plan { rate: 1200, cap: 150 * units_per_credit, reserve: 10 * units_per_credit },
    balance: 100 * units_per_credit,
    meter: Meter { boot: "", uptime_ms: 0, busy_ms: 0 },
  }

  midnight = Moment.epoch() + 24h
  points = project(account, daily, none, midnight)
  hours = [0, 4, 8, 12, 13, 14, 24]
  expect points.size == 97 and hours.all(hour => points[4 * hour].time == midnight + 1h * hour)
  expect hours.map(hour => points[4 * hour].balance / units_per_credit)
    == [100, 148, 150, 150, 102, 54, 150]
  expect hours.map(hour => points[4 * hour].with_jobs / units_per_credit)
    == [10, 10, 58, 106, 58, 10, 10]
}
