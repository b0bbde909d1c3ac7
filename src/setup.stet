// What the owner has entered.
import cli
import json { Json }
import ./amounts { Credits, CreditsPerHour, to_rate, to_units }
import ./announcement { Announcement }
import ./jobs { Mark, Own, first_mark }
import ./ledger { Account, Meter, Plan, Units }
import ./processes { Pid, Process, Snapshot }

// What a mark's jobs may use in a day ahead of the other jobs.
pub type Allowance = Units where it > 0

// `opening` is the account as it stood when she last changed a figure.
pub data Setup {
  opening: Account,
  marks: List<Mark>,
  allowances: Map<Mark, Allowance> = Map(),
  announced: Announcement? = none,
} where every mark, _ in allowances { marks.has(mark) }

pub Setup is Json { is_saved = true }

// Returns the one mark that a job's use counts under, or none if the process isn't a job.
pub fn Setup.mark_of(self, job: Process, snapshot: Snapshot, own: Own) -> Mark? {
  spec length = snapshot.by_pid.size
  claim result
    == (jobs.nearest(job, snapshot, @allowances.keys(), own, length)
      else jobs.nearest(job, snapshot, @marks, own, length))

  first_mark(job, snapshot, @allowances.keys(), own) else first_mark(job, snapshot, @marks, own)
}

// The same, for a process that `jobs.find` has found with these marks, in this snapshot.
pub fn Setup.mark_of_job(self, job: Process, snapshot: Snapshot, own: Own) -> Mark {
  @mark_of(job, snapshot, own) else panic("every job is under a mark")
}

// The sum of the allowances in full, apart from those on a pid whose process has ended.
pub fn Setup.set_aside(self, snapshot: Snapshot) -> i128 {
  claim result == @allowances.entry_list().sum(entry => {
    is_over = entry.key is :process(boot, id)
      and not (boot == snapshot.meter.boot
        and snapshot.by_pid.get(id.pid) is some(process)
        and process.id == id
        and not process.has_ended)
    if is_over { 0 } else { entry.value }
  })

  @allowances.entry_list()
    .sum(entry => if entry.key.has_lapsed(snapshot) { i128(0) } else { i128(entry.value) })
}

pub data Figures {
  rate: CreditsPerHour?,  // the credits that the server earns in an hour
  cap: Credits?,          // the most that it can save up
  balance: Credits?,      // what it has now
  reserve: Credits?,      // what background work has to leave (at first, a tenth of the cap)
}

pub Figures is cli.Cli {
  rate as "--rate CREDITS"
  cap as "--cap CREDITS"
  balance as "--balance CREDITS"
  reserve as "--reserve CREDITS"
}

pub table Refusal   | message: LogLine {
  not_set_up        | "first enter the figures, as in: credits set --rate 12 --cap 288 --balance 100"
  balance_above_cap | "the balance can't be above the cap"
  reserve_above_cap | "the reserve can't be above the cap"
  no_such_process   | "no process that can be paused has that pid"
  marks_own_session | "this command runs under that process, so pausing it could lock you out"
  not_marked        | "that isn't marked"
  hours_are_over    | "those hours have all passed"
}

pub Refusal is Shown {
  fn text(self) -> LogLine { @message }
}

// Returns the account that begins now. A figure that's left out keeps its current value.
pub fn Figures.open_account(self, current: Account?, meter: Meter) -> Account {
  claim if succeeds {
    result.meter == meter
      and (@rate is not some(rate) or result.plan.rate == to_rate(rate))
      and (@cap is not some(cap) or result.plan.cap == to_units(cap))
      and (@balance is not some(balance) or result.balance == to_units(balance))
      and (@reserve is not some(reserve) or result.plan.reserve == to_units(reserve))
  }

  claim if succeeds and current is some(was) {
    (@rate is not none or result.plan.rate == was.plan.rate)
      and (@cap is not none or result.plan.cap == was.plan.cap)
      and (@reserve is not none or result.plan.reserve == was.plan.reserve)
      and (@balance is not none
        or result.balance == min(was.settled(meter).balance, result.plan.cap))
  }

  base = if current is some(account) { account.settled(meter) } else { @first_account(meter) }
  cap = @cap.map(to_units) else base.plan.cap
  reserve = @reserve.map(to_units) else base.plan.reserve
  balance = @balance.map(to_units) else min(base.balance, cap)
  if balance > cap { fail Refusal.balance_above_cap }
  if reserve > cap { fail Refusal.reserve_above_cap }
  Account {
    plan: Plan { rate: @rate.map(to_rate) else base.plan.rate, cap, reserve },
    balance,
    meter,
  }
}

// An empty account for the first figures to fill in. Only the reserve may be left out of those.
fn Figures.first_account(self, meter: Meter) -> Account {
  (some(rate), some(cap), some(_)) = (@rate, @cap, @balance) else fail Refusal.not_set_up
  plan = Plan { rate: to_rate(rate), cap: to_units(cap), reserve: to_units(cap) / 10 }
  Account { plan, balance: 0, meter }
}

pub type Name = Text where not it.is_empty() and not it.has('/'), "has to be a name, with no folder"

pub data Target {
  name: Name?,  // every process of this name, now and later
  pid: Pid?,    // just this process
} where (name is none) != (pid is none), "give either a name or --pid"

pub Target is cli.Cli { name as "NAME", pid as "--pid PID" }

pub fn Target.to_mark(self, snapshot: Snapshot, own_pid: Int) -> Mark {
  boot = snapshot.meter.boot
  mark: Mark = if @pid is some(pid) {
    process = snapshot.by_pid.get(pid) else fail Refusal.no_such_process
    :process(boot, process.id)
  } else {
    :name(@name else panic("a target has a name or a pid"))
  }

  for pid in snapshot.lineage(own_pid) {
    if snapshot.by_pid.get(pid) is some(above) and mark.matches(above, boot) {
      fail Refusal.marks_own_session
    }
  }

  mark
}

pub data Terms {
  allowance: Credits?,  // keep this many credits a day for it, or 0 for no allowance
}

pub Terms is cli.Cli { allowance as "--daily CREDITS" }

// An allowance that's left out stays as it is.
pub fn Setup.add_mark(edit self, mark: Mark, terms: Terms) {
  @marks.push_unique(mark)
  credits = terms.allowance else return
  match Allowance.of(to_units(credits)) {
    some(allowance) => @allowances[mark] = allowance  // allow(slow-guard): once a command
    none => _ = @allowances.swap_remove(mark)
  }
}

pub fn Setup.remove_marks(edit self, target: Target) {
  if not @marks.any(mark => target.names(mark)) { fail Refusal.not_marked }
  @allowances.retain((mark, _) => not target.names(mark))
  @marks.retain(mark => not target.names(mark))  // allow(slow-guard): once a command
}

fn Target.names(self, mark: Mark) -> Bool {
  match mark {
    :name(name) => @name == name
    :process(_, id) => @pid == id.pid
  }
}
