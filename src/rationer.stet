// One round's reasoning: charge for what was used, learn from it, and decide whether jobs may run.
import ./budget { Gain, is_harmless }
import ./forecast { forecast, gains }
import ./foreground
import ./history { History }
import ./ledger { Account, units_per_busy_ms }
import ./pattern { Sample }
import ./processes { Process, Processors, Snapshot }

// The time between rounds.
pub type Interval = Duration where 100ms <= it <= 1m

pub data Rationer { history: History, previous: Snapshot, interval: Interval }

// Jobs may run for a turn of this length, and then the next round is due.
pub type Verdict = run(turn_ms: Int) | pause

// A shorter turn would be lost in the time that a round itself takes.
const shortest_turn_ms = 50

pub fn Rationer.round(
  edit self,
  opening: Account,
  snapshot: Snapshot,
  jobs: [Process],
  now: Moment,
) -> Verdict {
  // Jobs that run can't reach the reserve before the next round, even with every processor.
  claim if result is :run(turn_ms) {
    @history.account.balance - snapshot.processors * 6000 * turn_ms >= @history.account.plan.reserve
  }

  @history.settle(opening, snapshot.meter)
  recent = Sample.from_usage(foreground.usage(@previous, snapshot, jobs))
  if recent is some(sample) { @history.learn(sample, now) }
  @previous = snapshot

  rate = @history.account.plan.rate
  ahead = gains(forecast(@history.daily, rate, now, recent), rate)
  decide(@history.account, ahead, snapshot.processors, @interval.ms())
}

// A turn is only given if the spare credits would pay for every processor throughout it.
fn decide(account: Account, ahead: [Gain], processors: Processors, interval_ms: Size) -> Verdict {
  claim if result is :run(turn_ms) { is_harmless(processors * 6000 * turn_ms, account, ahead) }
  claim if is_harmless(processors * 6000 * interval_ms, account, ahead) {
    result == :run(interval_ms)
  }

  paid_ms = budget.spare(account, ahead) / (processors * units_per_busy_ms)
  if paid_ms >= interval_ms { return :run(interval_ms) }

  // At the cap, credits can't be saved up for a whole turn.
  is_full = account.balance + account.plan.rate * interval_ms > account.plan.cap
  if is_full and paid_ms >= shortest_turn_ms { :run(paid_ms) } else { :pause }
}
