// Keeps an eye on the jobs that have to wait, and tells the owner of those that don't.
import system
import ./jobs { Mark, Own }
import ./processes { Process, ProcessId, Snapshot }
import ./procfs
import ./setup { Setup }

// A job that's seen paused stays so here even if it wakes, since it may have been woken to die.
data Waiter { id: ProcessId, mark: Mark, was_seen_paused: Bool }

pub type Vigil {
  by_pid: Map<Int, Waiter> = Map(),  // the jobs that have to wait, paused or not
  stopping: List<ProcessId> = [],    // those that have just been sent SIGSTOP
  ended: Set<Mark> = Set(),          // the marks of those that ended while paused, not yet told of
}

pub fn Vigil.new() -> Vigil { Vigil {} }

pub fn Vigil.has(self, pid: Int) -> Bool { @by_pid.has(pid) }

// Takes in a look at /proc, once the run has acted on it and has paused `held`.
pub fn Vigil.follow(
  edit self,
  waiting: [Process],
  held: [ProcessId],
  entered: Setup,
  snapshot: Snapshot,
  own: Own,
) {
  earlier = replace(edit @by_pid, Map())
  for _, waiter in earlier {
    if waiter.was_seen_paused and snapshot.find(waiter.id)?.has_ended != false {
      @ended.add(waiter.mark)
    }
  }

  paused = Set.of(held)
  for job in waiting {
    if job.has_ended { continue }
    was_seen_before =
      earlier.get(job.id.pid) is some(before) and before.id == job.id and before.was_seen_paused
    @by_pid[job.id.pid] = Waiter {
      id: job.id,
      mark: entered.mark_of(job, snapshot, own) else panic("every job is under a mark"),
      was_seen_paused: paused.has(job.id) and (job.is_stopped or was_seen_before),
    }
  }

  @stopping = waiting.filter(job => job.is_running() and paused.has(job.id)).map(job => job.id)
}

pub fn Vigil.has_stops_to_confirm(self) -> Bool { not @stopping.is_empty() }

// A job may be killed before the next round could see it paused. So this is called soon after the
// signals, though late enough for a parent that wakes its child to have done so.
pub fn Vigil.confirm_stops(edit self) {
  for id in replace(edit @stopping, []) {
    if procfs.read_process(id.pid) is some(job) and job.id == id and job.is_stopped {
      @by_pid[id.pid].was_seen_paused = true
    }
  }
}

// This is called once in each round.
pub fn Vigil.tell_of_ended(edit self) {
  for mark in replace(edit @ended, Set()) {
    Log.line("credits: a job marked {system.unquoted_line(mark.label())} ended while paused")
  }
}

// Has a last look, before a run that's ending resumes its jobs.
pub fn Vigil.finish(edit self) {
  for _, waiter in @by_pid {
    if waiter.was_seen_paused and is_gone(waiter.id) { @ended.add(waiter.mark) }
  }

  @tell_of_ended()
}

// The saved list has no marks, and doesn't say whether its processes really stopped.
pub fn tell_of_inherited(held: [ProcessId]) {
  for id in held {
    if is_gone(id) {
      Log.line("credits: process {id.pid} has ended, and an earlier run may have left it paused")
    }
  }
}

// It doesn't fail, since that could keep the jobs from being resumed.
fn is_gone(id: ProcessId) -> Bool {
  found = procfs.read_process(id.pid) catch e {
    Log.line("credits: {e}")
    return false
  }

  found is not some(process) or process.id != id or process.has_ended
}
