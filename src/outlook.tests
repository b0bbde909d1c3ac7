import ./announcement { Announcement, Hours }
import ./ledger { Meter, Plan, units_per_credit }
import ./pattern { Pattern, Sample, quarter_ms }

test "the balance rises to the cap and falls in the rush, and jobs leave it the reserve" {
  // The rush keeps a processor busy from 12:00 to 14:00, which is 96 credits more than it earns.
  var pattern = Pattern()
  for quarter in 0..quarters_per_day {
    busy_ms = if 48 <= quarter < 56 { quarter_ms } else { 0 }
    pattern.learn(quarter, Sample { watched_ms: quarter_ms, busy_ms })
  }

  account = Account {
    plan: Plan { rate: 1200, cap: 150 * units_per_credit, reserve: 10 * units_per_credit },
    balance: 100 * units_per_credit,
    meter: Meter { boot: "", uptime_ms: 0, busy_ms: 0 },
  }

  midnight = Moment.epoch() + 24h
  points =
    project(account, Basis { pattern, announced: none, rate: account.plan.rate, now: midnight })
  hours = [0, 4, 8, 12, 13, 14, 24]
  expect points.size == 97 and hours.all(hour => points[4 * hour].time == midnight + 1h * hour)
  expect hours.map(hour => points[4 * hour].balance / units_per_credit)
    == [100, 148, 150, 150, 102, 54, 150]
  expect hours.map(hour => points[4 * hour].with_jobs / units_per_credit)
    == [10, 10, 58, 106, 58, 10, 10]
}

type Hourly = Int where 0 <= it <= 60
type Share = Int where 0 <= it <= 100
type HourOfWeek = Int where 0 <= it < 9 * 24

// Whether spending this much ever leaves the balance below the reserve, and lower than otherwise.
fn does_harm(spent: Int, balance: Int, plan: Plan, changes: [Int]) -> Bool {
  var with_jobs = balance - spent, without = balance
  for change in changes {
    if with_jobs < min(plan.reserve, without) { return true }
    with_jobs = min(with_jobs + change, plan.cap)
    without = min(without + change, plan.cap)
  }

  with_jobs < min(plan.reserve, without)
}

test "at each point, jobs take all that the next seven days can spare, and no more" (
  quiet: Hourly,
  rush: Hourly,
  launch: Hourly,
  launch_hour: HourOfWeek,
  hours: Hours,
  share: Share,
) {
  // These are in credits an hour, and the server earns 12.
  usual = List.filled_by(96, quarter => if 36 <= quarter < 68 { rush } else { quiet / 5 })
  changes = List.filled_by(9 * 96, quarter => {
    announced = if 0 <= quarter / 4 - launch_hour < hours { launch } else { 0 }
    (12 - max(usual[quarter % 96], announced)) * units_per_credit / 4
  })

  var pattern = Pattern()
  for quarter, used in usual {
    pattern.learn(quarter, Sample { watched_ms: quarter_ms, busy_ms: used * 15_000 })
  }

  plan = Plan { rate: 1200, cap: 1000 * units_per_credit, reserve: 10 * units_per_credit }
  meter = Meter { boot: "", uptime_ms: 0, busy_ms: 0 }
  account = Account { plan, balance: plan.cap * share / 100, meter }
  midnight = Moment.epoch() + 24h
  announced = Announcement { load: launch * 100, start: midnight + 1h * launch_hour, hours }
  var balance: Int = account.balance
  for at, point in project(account, Basis { pattern, announced, rate: plan.rate, now: midnight }) {
    week = changes[at..at + 1 + 7 * 96]
    spent = balance - point.with_jobs
    expect not does_harm(spent, balance, plan, week) and does_harm(spent + 1, balance, plan, week)
    balance = (point.with_jobs + changes[at]).clamp(0, plan.cap)
  }
}
