// Measures the processor time between two snapshots: each job's, and the foreground's.
import ./ledger { Usage }
import ./processes { Process, Snapshot }

pub data JobUse {
  job: read Process,
  busy_ms: Int,  // with what its children used unseen before they ended
  is_new: Bool,  // whether it has started since the earlier snapshot
}

// The foreground is charged with all use that can't be traced to a job, such as the kernel's. Any
// error thus makes the forecast more cautious.
pub data Activity { jobs: List<JobUse>, foreground: Usage }

// `jobs` are those of the later snapshot.
pub fn measure(earlier: Snapshot, later: Snapshot, jobs: [Process]) -> Activity {
  from jobs

  whole = later.meter.since(earlier.meter)
  inherited = old_time_of_ended(earlier, later)
  var uses = List<JobUse>()
  for job in jobs {
    before = earlier.find(job.id) else {
      uses.push(JobUse { job, busy_ms: job.own_ms + job.reaped_ms, is_new: true })
      continue
    }

    newly_reaped = job.reaped_ms - before.reaped_ms - (inherited.get(job.id.pid) else 0)

    // /proc isn't read all at once, so a child's whole life can reach its parent a reading before
    // or after the child goes. More than the machine has used since the last reading can't be new.
    busy_ms = max(job.own_ms - before.own_ms, 0) + newly_reaped.clamp(0, whole.busy_ms)
    uses.push(JobUse { job, busy_ms, is_new: false })
  }

  foreground_ms = max(whole.busy_ms - uses.sum(each => each.busy_ms), 0)
  Activity { jobs: uses, foreground: Usage { ..whole, busy_ms: foreground_ms } }
}

// When a process ends, its whole life's time is added to its parent's `reaped_ms`, unless the
// parent ignores its children. Returns how much of that is old, by the pid of the survivor that
// gets it.
fn old_time_of_ended(earlier: Snapshot, later: Snapshot) -> Map<Int, Int> {
  var by_heir = Map<Int, Int>()
  for pid, ended in earlier.by_pid {
    if later.find(ended.id) is not none { continue }
    for above in earlier.lineage(pid) {
      if later.find(earlier.by_pid[above].id) is none { continue }
      by_heir.get_or_insert(above, 0) += ended.own_ms + ended.reaped_ms
      break
    }
  }

  by_heir
}
