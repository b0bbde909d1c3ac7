// How many credits background work may have, given a forecast of the foreground.
//
// A forecast comes here as a list of gains, one for each stretch of time from now on.
import ./ledger { Account, Units }

// What a stretch earns, less what the foreground uses in it.
pub type Gain = Int

// The balance after the first `count` stretches. It goes on below zero, so that running out sooner
// counts as worse than running out later.
spec fn level(start: Int, cap: Int, gains: [Gain], count: Int) -> Int {
  if count <= 0 or count > gains.size { return start }
  min(level(start, cap, gains, count - 1) + gains[count - 1], cap)
}

// Whether spending this much now leaves the balance after `count` stretches both below the reserve
// and lower than it would have been.
spec fn hurts(spent: Int, account: Account, gains: [Gain], count: Int) -> Bool {
  left = level(account.balance - spent, account.plan.cap, gains, count)
  left < account.plan.reserve and left < level(account.balance, account.plan.cap, gains, count)
}

pub spec fn is_harmless(spent: Int, account: Account, gains: [Gain]) -> Bool {
  every count in 0..=gains.size { not hurts(spent, account, gains, count) }
}

// Returns the most that background work can spend now.
pub fn spare(account: Account, gains: [Gain]) -> Units {
  claim every spent: Int {
    if spent >= 0 { (spent <= result) == is_harmless(spent, account, gains) }
  }

  claim result == 0 or account.balance - result >= account.plan.reserve

  plan = account.plan
  var balance: Int = account.balance, overflow = 0
  var most = max(balance - plan.reserve, 0)
  spec var tightest = 0
  for at, gain in gains {
    invariant every spent: Int {
      if spent >= 0 {
        level(account.balance - spent, plan.cap, gains, at) == balance - max(spent - overflow, 0)
      }
    }

    // So far, spending up to `most` is harmless, and spending more isn't.
    invariant every spent in 0..=most {
      every count in 0..=at { not hurts(spent, account, gains, count) }
    }

    invariant every spent: Int {
      if spent > most { hurts(spent, account, gains, tightest) }
    }

    overflow += max(balance + gain - plan.cap, 0)
    balance = min(balance + gain, plan.cap)

    // What's spent now is made up by the overflow so far, and only the rest is missed here.
    room = overflow + max(balance - plan.reserve, 0)
    if room < most {
      most = room
      spec tightest = at + 1
    }
  }

  most
}
