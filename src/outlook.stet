// The projected balance for the next day.
import ./announcement { Announcement }
import ./budget { Gain }
import ./forecast { forecast, gains, horizon }
import ./ledger { Account, Units }
import ./pattern { Pattern, Sample, quarters_per_day }

pub data Point {
  time: Moment,
  used: Int,         // what the foreground uses since the point before
  balance: Units,    // if no background work runs
  with_jobs: Units,  // if background work takes all that it may
}

// Returns a point for now, and one for the end of each quarter of an hour in the next day.
pub fn project(
  account: Account,
  pattern: Pattern,
  announced: Announcement?,
  now: Moment,
) -> List<Point> {
  claim result.size == 97
  claim every point in result { 0 <= point.with_jobs <= point.balance <= account.plan.cap }

  // What's spare at the end of the day depends on the week after it.
  stretches = forecast(pattern, announced, account.plan.rate, now, none, quarters_per_day + horizon)
  ahead = gains(stretches, account.plan.rate)
  var point = Point { time: now, used: 0, balance: account.balance, with_jobs: account.balance }
  var points = List<Point>()
  for at in 0..quarters_per_day + 1 {
    week = ahead[at..at + horizon + 1]
    point.with_jobs -= budget.spare(Account { ..account, balance: point.with_jobs }, week)
    points.push(point)
    point = Point {
      time: point.time + Duration.from_ms(stretches[at].ms),
      used: stretches[at].used,
      balance: after(point.balance, ahead[at], account.plan.cap),
      with_jobs: after(point.with_jobs, ahead[at], account.plan.cap),
    }
  }

  points
}

// What jobs with no allowance left may spend now. They look a day further ahead than the others, or
// they'd spend tonight what tomorrow's forecast needs, and leave nothing for tomorrow's allowances.
pub fn spare_for_others(
  account: Account,
  pattern: Pattern,
  announced: Announcement?,
  now: Moment,
  recent: Sample?,
  set_aside: i128,
) -> Units {
  rate = account.plan.rate
  ahead = gains(forecast(pattern, announced, rate, now, recent, horizon + quarters_per_day), rate)
  Units(max(budget.spare(account, ahead) - set_aside, 0))
}

fn after(balance: Units, gain: Gain, cap: Units) -> Units { (balance + gain).clamp(0, cap) }
