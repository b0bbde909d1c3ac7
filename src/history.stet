// What has been measured and learned so far.
import json { Json }
import ./announcement { Announcement }
import ./forecast { Basis }
import ./ledger { Account, Meter }
import ./pattern { Pattern, Sample, quarter_at }
import ./tally { Tally }

// `account` carries on from `opening`, which is a copy of the Setup's.
pub data History { opening: Account, account: Account, pattern: Pattern, tally: Tally = Tally {} }

pub History is Json {
  is_saved = true
  pattern as "daily"
}

pub fn History.new(opening: Account) -> History {
  History { opening, account: opening, pattern: Pattern() }
}

// Brings the balance up to date. If the owner has entered new figures, it starts over from those.
// Returns true if so long has passed unwatched that the balance may now be too low.
pub fn History.settle(edit self, opening: Account, meter: Meter) -> Bool {
  claim @account == (if opening == old @opening { old @account } else { opening }).settled(meter)

  if opening != @opening {
    @opening = opening
    @account = opening
  }

  may_be_low = @account.may_settle_low(meter)
  @account = @account.settled(meter)
  may_be_low
}

// Learns from a sample that has just ended, in the quarter of an hour that has most of it.
pub fn History.learn(edit self, sample: Sample, now: Moment) {
  @pattern.learn(quarter_at(now - Duration.from_ms(sample.watched_ms / 2)), sample)
}

pub fn History.basis(self, announced: Announcement?, now: Moment, recent: Sample?) -> Basis {
  from self

  Basis { pattern: @pattern, announced, rate: @account.plan.rate, now, recent }
}
