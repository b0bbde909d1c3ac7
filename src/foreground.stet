// Separates the foreground's use from the jobs'.
import ./ledger { Usage }
import ./processes { Process, Snapshot }

// The foreground is charged with all use that can't be traced to a job, such as the kernel's. Any
// error thus makes the forecast more cautious. `jobs` are those of the later snapshot.
pub fn usage(earlier: Snapshot, later: Snapshot, jobs: [Process]) -> Usage {
  whole = later.meter.since(earlier.meter)
  Usage { ..whole, busy_ms: max(whole.busy_ms - jobs_ms(earlier, later, jobs).sum(), 0) }
}

// Returns each job's time between the snapshots, with what its children used unseen before they
// ended.
pub fn jobs_ms(earlier: Snapshot, later: Snapshot, jobs: [Process]) -> List<Int> {
  inherited = old_time_of_ended(earlier, later)
  machine_ms = later.meter.since(earlier.meter).busy_ms
  jobs.map(job => {
    before = earlier.find(job.id) else return job.own_ms + job.reaped_ms
    newly_reaped = job.reaped_ms - before.reaped_ms - (inherited.get(job.id.pid) else 0)

    // /proc isn't read all at once, so a child's whole life can reach its parent a reading before
    // or after the child goes. More than the machine has used since the last reading can't be new.
    max(job.own_ms - before.own_ms, 0) + newly_reaped.clamp(0, machine_ms)
  })
}

// When a process ends, its whole life's time is added to its parent's `reaped_ms`, unless the
// parent ignores its children. Returns how much of that is old, by the pid of the survivor that
// gets it.
fn old_time_of_ended(earlier: Snapshot, later: Snapshot) -> Map<Int, Int> {
  var by_heir = Map<Int, Int>()
  for pid, ended in earlier.by_pid {
    if later.find(ended.id) is not none { continue }
    for above in earlier.lineage(pid) {
      if later.find(earlier.by_pid[above].id) is none { continue }
      by_heir.get_or_insert(above, 0) += ended.own_ms + ended.reaped_ms
      break
    }
  }

  by_heir
}
