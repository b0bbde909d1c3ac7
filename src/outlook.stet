// The projected balance for the next day.
import ./budget { Gain }
import ./forecast { Basis, forecast, gains, horizon }
import ./ledger { Account, Units }
import ./pattern { quarters_per_day }

const quarters_shown = quarters_per_day

pub data Point {
  time: Moment,
  used: Int,         // what the foreground uses since the point before
  balance: Units,    // if no background work runs
  with_jobs: Units,  // if background work takes all that it may
}

// Returns a point for now, and one for the end of each quarter of an hour in the next day.
pub fn project(account: Account, basis: Basis) -> List<Point> {
  claim result.size == 97
  claim every point in result { 0 <= point.with_jobs <= point.balance <= account.plan.cap }

  // What's spare at the end of the day depends on the week after it.
  stretches = forecast(basis, quarters_shown + horizon)
  ahead = gains(stretches, basis.rate)
  var point = Point {
    time: basis.now,
    used: 0,
    balance: account.balance,
    with_jobs: account.balance,
  }

  var points = List<Point>()
  for at in 0..quarters_shown + 1 {
    week = ahead[at..at + horizon + 1]
    point.with_jobs -= budget.spare(Account { ..account, balance: point.with_jobs }, week)
    points.push(point)
    point = Point {
      time: point.time + Duration.from_ms(stretches[at].ms),
      used: stretches[at].used,
      balance: after(point.balance, ahead[at], account.plan.cap),
      with_jobs: after(point.with_jobs, ahead[at], account.plan.cap),
    }
  }

  points
}

fn after(balance: Units, gain: Gain, cap: Units) -> Units { (balance + gain).clamp(0, cap) }
