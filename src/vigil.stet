// Keeps an eye on the jobs that have to wait, and tells the owner of those that go on working or
// end.
//
// A round comes between `begin_round` and `end_round`. Whenever the run pauses jobs, in a round or
// between two, it calls `follow`.
import ./activity { Activity }
import ./jobs { Mark, Own }
import ./processes { Process, ProcessId, Snapshot }
import ./procfs
import ./setup { Setup }
import ./warnings

// Any job may use a little time in the round that pauses it, before the signal reaches it.
const busy_rounds_to_warn = 3

data Waiter {
  id: ProcessId,
  mark: Mark,
  was_seen_paused: Bool,  // this stays true if it wakes, since it may have been woken to die
  busy_rounds: Int,       // how many rounds in a row it has gone on using the processor
}

fn Waiter.wont_stay_paused(self) -> Bool { @busy_rounds >= busy_rounds_to_warn }

// Whether its end would be a loss to tell of.
fn Waiter.is_paused(self) -> Bool { @was_seen_paused and not @wont_stay_paused() }

pub type Vigil {
  by_pid: Map<Int, Waiter> = Map(),  // the jobs that have to wait, paused or not
  stopping: List<ProcessId> = [],    // those that have just been sent SIGSTOP
  ended: Set<Mark> = Set(),          // the marks of those that ended while paused, not yet told of
  warned: Set<ProcessId> = Set(),    // the processes that she's been told won't stay paused
}

pub fn Vigil.new() -> Vigil { Vigil {} }

pub fn Vigil.has(self, pid: Int) -> Bool { @by_pid.has(pid) }

// Tells of each job that has gone on working through its pauses. That includes a supervised script
// that does the work itself. It comes first in a round because it judges the jobs that had to wait
// since the last one, and `follow` replaces those with the ones that have to wait next.
pub fn Vigil.begin_round(edit self, measured: Activity, snapshot: Snapshot) {
  @warned.retain(id => snapshot.find(id) is not none)
  for used in measured.jobs {
    id = used.job.id
    edit waiter = @by_pid.get(id.pid) else continue

    // A job that has started since the last round hasn't been through a whole one.
    if waiter.id != id or used.is_new { continue }
    waiter.busy_rounds = if used.busy_ms > 0 { waiter.busy_rounds + 1 } else { 0 }
    if waiter.wont_stay_paused() and @warned.add(id) {
      Log.line(warnings.wont_stay_paused(waiter.mark, id))
    }
  }
}

// Takes in a look at /proc, once the run has acted on it and has paused `held`.
pub fn Vigil.follow(
  edit self,
  waiting: [Process],
  held: [ProcessId],
  entered: Setup,
  snapshot: Snapshot,
  own: Own,
) {
  earlier = replace(edit @by_pid, Map())
  for _, waiter in earlier {
    if waiter.is_paused() and snapshot.is_gone(waiter.id) { @ended.add(waiter.mark) }
  }

  paused = Set.of(held)
  for job in waiting {
    if job.has_ended { continue }
    before = if earlier.get(job.id.pid) is some(known) and known.id == job.id {
      some(known)
    } else {
      none
    }

    @by_pid[job.id.pid] = Waiter {
      id: job.id,
      mark: entered.mark_of_job(job, snapshot, own),
      was_seen_paused: paused.has(job.id) and (job.is_stopped or before?.is_paused() == true),
      busy_rounds: before?.busy_rounds else 0,
    }
  }

  @stopping = waiting.filter(job => job.is_running() and paused.has(job.id)).map(job => job.id)
}

// Tells of the jobs that `follow` has found gone, in this round or since the last. They're saved up
// until now so that a mark gets at most one line in a round.
pub fn Vigil.end_round(edit self) { tell_of_ended(replace(edit @ended, Set())) }

pub fn Vigil.has_stops_to_confirm(self) -> Bool { not @stopping.is_empty() }

// A job may be killed before the next round could see it paused. So this is called soon after the
// signals, though late enough for a parent that wakes its child to have done so.
pub fn Vigil.confirm_stops(edit self) {
  for id in replace(edit @stopping, []) {
    if procfs.is_stopped(id) { @by_pid[id.pid].was_seen_paused = true }
  }
}

// Has a last look, before a run that's ending resumes its jobs.
pub fn Vigil.finish(self) {
  var ended = copy @ended
  for _, waiter in @by_pid {
    if waiter.is_paused() and is_surely_gone(waiter.id) { ended.add(waiter.mark) }
  }

  tell_of_ended(ended)
}

fn tell_of_ended(marks: Set<Mark>) {
  for mark in marks { Log.line(warnings.ended_while_paused(mark)) }
}

// The saved list has no marks, and doesn't say whether its processes really stopped.
pub fn tell_of_inherited(held: [ProcessId]) {
  for id in held {
    if is_surely_gone(id) { Log.line(warnings.ended_since_earlier_run(id)) }
  }
}

// It doesn't fail, since that could keep the jobs from being resumed.
fn is_surely_gone(id: ProcessId) -> Bool {
  procfs.is_gone(id) catch e {
    Log.line("credits: {e}")
    false
  }
}
