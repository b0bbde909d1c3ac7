// One round's reasoning: charge for what was used, learn from it, and decide whether jobs may run.
import ./budget { Gain, is_harmless }
import ./forecast { forecast, gains }
import ./foreground
import ./history { History }
import ./jobs { Own }
import ./ledger { Account, units_per_busy_ms }
import ./pattern { Pattern, Sample }
import ./processes { Process, Processors, Snapshot }
import ./setup { Setup }
import ./tally { Charge }

// The time between rounds.
pub type Interval = Duration where 100ms <= it <= 1m

pub data Rationer { history: History, previous: Snapshot, interval: Interval }

// Jobs may run for a turn of this length, and then the next round is due.
pub type Verdict = run(turn_ms: Int) | pause

// A shorter turn would be lost in the time that a round itself takes.
const shortest_turn_ms = 50

// Whether keeping every processor busy for a turn does no harm to the forecast for the next day.
spec fn affords(
  turn_ms: Int,
  processors: Int,
  history: History,
  now: Moment,
  recent: Sample?,
) -> Bool {
  rate = history.account.plan.rate
  next_day = forecast(history.daily, rate, now, recent, quarters: 96)
  is_harmless(processors * 6000 * turn_ms, history.account, gains(next_day, rate))
}

pub fn Rationer.round(
  edit self,
  entered: Setup,
  snapshot: Snapshot,
  jobs: [Process],
  own: Own,
  now: Moment,
) -> Verdict {
  spec recent_use = Sample.from_usage(foreground.usage(old @previous, snapshot, jobs))
  spec opening = entered.opening
  spec base = if opening == old @history.opening { old @history.account } else { opening }

  // Jobs get no turn that the forecast can't afford, and a full one whenever it can.
  claim if result is :run(turn_ms) {
    0 < turn_ms <= @interval.ms()
      and affords(turn_ms, snapshot.processors, @history, now, recent_use)
  }

  claim if affords(@interval.ms(), snapshot.processors, @history, now, recent_use) {
    result == :run(@interval.ms())
  }

  // That's judged by the balance at this reading, which the next round carries on from.
  claim @history.account == base.settled(snapshot.meter)
  claim @history.opening == opening
    and identical(@previous, snapshot)
    and @interval == old @interval

  // The pattern learns the foreground's use since the last round, once, and nothing else.
  claim before Pattern.learn(_, _, sample) { sample == recent_use }
  claim Pattern.learn.calls.size == if recent_use is none { 0 } else { 1 }

  // Jobs that run can't reach the reserve before the next round, even with every processor.
  claim if result is :run(turn_ms) {
    @history.account.balance - snapshot.processors * 6000 * turn_ms >= @history.account.plan.reserve
  }

  _ = @history.settle(entered.opening, snapshot.meter)
  recent = Sample.from_usage(foreground.usage(@previous, snapshot, jobs))
  if recent is some(sample) { @history.learn(sample, now) }
  @history.tally.add(charges(entered, @previous, snapshot, jobs, own), now)
  @previous = snapshot

  rate = @history.account.plan.rate
  ahead = gains(forecast(@history.daily, rate, now, recent), rate)
  decide(@history.account, ahead, snapshot.processors, @interval.ms())
}

fn charges(
  entered: Setup,
  earlier: Snapshot,
  later: Snapshot,
  jobs: [Process],
  own: Own,
) -> List<Charge> {
  var found = List<Charge>()
  for at, busy_ms in foreground.jobs_ms(earlier, later, jobs) {
    if busy_ms == 0 { continue }
    mark = entered.mark_of(jobs[at], later, own) else panic("every job is under a mark")
    found.push(Charge { mark, busy_ms })
  }

  found
}

// A turn is only given if the spare credits would pay for every processor throughout it.
fn decide(account: Account, ahead: [Gain], processors: Processors, interval_ms: Size) -> Verdict {
  claim if result is :run(turn_ms) { is_harmless(processors * 6000 * turn_ms, account, ahead) }
  claim if is_harmless(processors * 6000 * interval_ms, account, ahead) {
    result == :run(interval_ms)
  }

  claim if result is :run(turn_ms) { min(interval_ms, 50) <= turn_ms <= interval_ms }

  paid_ms = budget.spare(account, ahead) / (processors * units_per_busy_ms)
  if paid_ms >= interval_ms { return :run(interval_ms) }

  // At the cap, credits can't be saved up for a whole turn.
  is_full = account.balance + account.plan.rate * interval_ms > account.plan.cap
  if is_full and paid_ms >= shortest_turn_ms { :run(paid_ms) } else { :pause }
}
