// One round's reasoning: charge for what was used, learn from it, and decide whether jobs may run.
import ./activity { Activity }
import ./budget { Gain, is_harmless }
import ./forecast { Basis, forecast, gains, horizon, horizon_for_others }
import ./history { History }
import ./jobs { Mark, Own, first_mark, nearest }
import ./ledger { Account, Units, units_per_busy_ms }
import ./pattern { Pattern, Sample }
import ./processes { Process, Processors, Snapshot }
import ./setup { Setup }
import ./tally { Charge, Tally }

// The time between rounds.
pub type Interval = Duration where 100ms <= it <= 1m

pub data Rationer { history: History, interval: Interval }

// The marks that have an allowance, and those of them that haven't used it up today.
pub data Priority { marks: List<Mark>, unspent: List<Mark> }

// Jobs may run for a turn of this length, and then the next round is due. With `only`, the turn is
// just for the jobs that have allowance left.
pub type Verdict = run(turn_ms: Int, only: Priority?) | pause

pub fn Verdict.admits(self, job: Process, snapshot: Snapshot, own: Own) -> Bool {
  claim result == match self {
    :run(_, none) => true
    :run(_, some(only)) => nearest(job, snapshot, only.marks, own, snapshot.by_pid.size)
        is some(mark)
      and only.unspent.has(mark)
    :pause => false
  }

  :run(_, only) = self else return false
  priority = only else return true
  first_mark(job, snapshot, priority.marks, own) is some(mark) and priority.unspent.has(mark)
}

// Returns those of the marks whose jobs may have to wait.
pub fn Verdict.barred(self, marks: [Mark]) -> List<Mark> {
  match self {
    :run(_, none) => []
    :run(_, some(only)) => marks.filter(mark => not only.unspent.has(mark))
    :pause => copy marks
  }
}

// A shorter turn would be lost in the time that a round itself takes.
const shortest_turn_ms = 50

// What a round's forecast has to be made from.
spec fn basis_of(history: History, entered: Setup, now: Moment, recent: Sample?) -> Basis {
  rate = history.account.plan.rate
  Basis { pattern: history.pattern, announced: entered.announced, rate, now, recent }
}

// Whether keeping every processor busy for a turn does no harm to the forecast for the next week.
spec fn affords(turn_ms: Int, processors: Int, account: Account, basis: Basis) -> Bool {
  week = forecast(basis, quarters: 7 * 96)
  is_harmless(processors * 6000 * turn_ms, account, gains(week, basis.rate))
}

// Whether the jobs with no allowance left may share in a turn.
spec fn is_open_to_all(
  turn_ms: Int,
  processors: Int,
  set_aside: Int,
  rationer: Rationer,
  basis: Basis,
) -> Bool {
  account = rationer.history.account
  eight_days = forecast(basis, quarters: 8 * 96)
  set_aside == 0
    or is_harmless(processors * 6000 * turn_ms + set_aside, account, gains(eight_days, basis.rate))
    or account.balance + account.plan.rate * rationer.interval.ms() > account.plan.cap
}

// `measured` is what has been used from the last round up to this snapshot.
pub fn Rationer.round(
  edit self,
  entered: Setup,
  snapshot: Snapshot,
  measured: Activity,
  own: Own,
  now: Moment,
) -> Verdict {
  spec recent_use = Sample.from_usage(measured.foreground)
  spec opening = entered.opening
  spec base = if opening == old @history.opening { old @history.account } else { opening }

  // Jobs get no turn that the forecast can't afford, and a full one whenever it can.
  claim if result is :run(turn_ms, _) {
    0 < turn_ms <= @interval.ms()
      and affords(
        turn_ms,
        snapshot.processors,
        @history.account,
        basis_of(@history, entered, now, recent_use),
      )
  }

  claim if affords(
    @interval.ms(),
    snapshot.processors,
    @history.account,
    basis_of(@history, entered, now, recent_use),
  ) {
    result is :run(turn_ms, _) and turn_ms == @interval.ms()
  }

  // A turn is for every job if it may be, and otherwise for those whose use is below their
  // allowance.
  claim if result is :run(turn_ms, only) {
    (only is none) == is_open_to_all(
      turn_ms,
      snapshot.processors,
      entered.set_aside(snapshot),
      self,
      basis_of(@history, entered, now, recent_use),
    )
  }

  claim if result is :run(_, some(only)) {
    only.marks == entered.allowances.keys() and every mark, allowance in entered.allowances {
      only.unspent.has(mark) == (@history.tally.used(mark, now) < allowance)
    }
  }

  // That's judged by the balance at this reading, which the next round carries on from.
  claim @history.account == base.settled(snapshot.meter)
  claim @history.opening == opening and @interval == old @interval

  // The pattern learns the foreground's use since the last round, once, and nothing else.
  claim before Pattern.learn(_, _, sample) { sample == recent_use }
  claim Pattern.learn.calls.size == if recent_use is none { 0 } else { 1 }

  // Jobs that run can't reach the reserve before the next round, even with every processor.
  claim if result is :run(turn_ms, _) {
    @history.account.balance - snapshot.processors * 6000 * turn_ms >= @history.account.plan.reserve
  }

  // Away from the cap, a turn that's for every job can't reach what's set aside above it either.
  claim if result is :run(turn_ms, none) {
    account = @history.account
    left = account.balance - snapshot.processors * 6000 * turn_ms
    left >= account.plan.reserve + entered.set_aside(snapshot)
      or account.balance + account.plan.rate * @interval.ms() > account.plan.cap
  }

  _ = @history.settle(entered.opening, snapshot.meter)
  recent = Sample.from_usage(measured.foreground)
  if recent is some(sample) { @history.learn(sample, now) }
  @history.tally.add(charges(entered, measured, snapshot, own), now)

  basis = @history.basis(entered.announced, now, recent)
  ahead = gains(forecast(basis, horizon), basis.rate)
  turn_ms =
    turn_length(@history.account, ahead, snapshot.processors, @interval.ms()) else return :pause
  set_aside = entered.set_aside(snapshot)
  if @has_room_for_all(turn_ms, snapshot.processors, set_aside, basis) {
    return :run(turn_ms, none)
  }

  :run(turn_ms, priority_of(entered, @history.tally, now))
}

fn Rationer.has_room_for_all(
  self,
  turn_ms: Int,
  processors: Processors,
  set_aside: i128,
  basis: Basis,
) -> Bool {
  require turn_ms > 0 and set_aside >= 0

  claim result == is_open_to_all(turn_ms, processors, set_aside, self, basis)

  // At the cap, waiting would waste credits.
  if set_aside == 0 or @history.account.would_overflow(@interval.ms()) { return true }
  spare_for_others(@history.account, basis, set_aside) >= processors * units_per_busy_ms * turn_ms
}

// What jobs with no allowance left may spend now.
pub fn spare_for_others(account: Account, basis: Basis, set_aside: i128) -> Units {
  ahead = gains(forecast(basis, horizon_for_others), basis.rate)
  Units(max(budget.spare(account, ahead) - set_aside, 0))
}

fn priority_of(entered: Setup, tally: Tally, now: Moment) -> Priority {
  marks = entered.allowances.keys()
  Priority {
    marks,
    unspent: marks.filter(mark => tally.used(mark, now) < entered.allowances[mark]),
  }
}

fn charges(entered: Setup, measured: Activity, snapshot: Snapshot, own: Own) -> List<Charge> {
  var found = List<Charge>()
  for used in measured.jobs {
    if used.busy_ms == 0 { continue }
    found.push(Charge { mark: entered.mark_of_job(used.job, snapshot, own), busy_ms: used.busy_ms })
  }

  found
}

// A turn is only given if the spare credits would pay for every processor throughout it.
fn turn_length(account: Account, ahead: [Gain], processors: Processors, interval_ms: Size) -> Int? {
  claim if result is some(turn_ms) { is_harmless(processors * 6000 * turn_ms, account, ahead) }
  claim if is_harmless(processors * 6000 * interval_ms, account, ahead) { result == interval_ms }

  claim if result is some(turn_ms) { min(interval_ms, 50) <= turn_ms <= interval_ms }

  paid_ms = budget.spare(account, ahead) / (processors * units_per_busy_ms)
  if paid_ms >= interval_ms { return interval_ms }

  // At the cap, credits can't be saved up for a whole turn.
  if account.would_overflow(interval_ms) and paid_ms >= shortest_turn_ms { paid_ms } else { none }
}
