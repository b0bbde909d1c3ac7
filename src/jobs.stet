// Which processes are background jobs. Every other process is in the foreground.
import printf
import ./processes { Process, ProcessId, Snapshot }

// The owner's word that a process can wait, along with its descendants.
pub type Mark = name(Text) | process(boot: Text, id: ProcessId)

pub fn Mark.matches(self, process: Process, boot: Str) -> Bool {
  match self {
    :name(name) => name == process.name
    :process(marked_boot, id) => marked_boot == boot and id == process.id
  }
}

pub fn Mark.label(self) -> Text {
  match self {
    :name(name) => printf.replace_control_chars(name)
    :process(_, id) => "pid {id.pid}"
  }
}

// Whether it's on a pid whose process has ended, so that it will never cover a job again.
pub fn Mark.has_lapsed(self, snapshot: Snapshot) -> Bool {
  :process(boot, id) = self else return false
  boot != snapshot.meter.boot or snapshot.is_gone(id)
}

// This command's process, and its watchdog if it's a run.
pub data Own { pid: Int, watchdog_pid: Int? = none }

// Whether she has marked this process, or one that's at most `depth` generations above it.
spec fn is_under_mark(process: Process, snapshot: Snapshot, marks: [Mark], depth: Int) -> Bool {
  (any mark in marks { mark is :name(name) and name == process.name })
    or (any mark in marks {
      mark is :process(boot, id) and boot == snapshot.meter.boot and id == process.id
    })
    or (depth > 0
      and snapshot.by_pid.get(process.parent_pid) is some(parent)
      and parent.id.started <= process.id.started
      and is_under_mark(parent, snapshot, marks, depth - 1))
}

// Whether the process is marked or descends from one that is. No other process may be paused, but
// not all of these are jobs.
pub spec fn is_covered(pid: Int, started: Int, snapshot: Snapshot, marks: [Mark]) -> Bool {
  any _, process in snapshot.by_pid {
    process.id.pid == pid
      and process.id.started == started
      and is_under_mark(process, snapshot, marks, snapshot.by_pid.size)
  }
}

// Whether it's init, the watchdog, the process that pauses the jobs, or an ancestor of that one.
spec fn is_needed(process: Process, snapshot: Snapshot, own: Own) -> Bool {
  process.id.pid == 1
    or own.watchdog_pid == Int(process.id.pid)
    or snapshot.descends(own.pid, process.id.pid, snapshot.by_pid.size)
}

// Whether a line of at most `length` processes leads down from a marked one to this one, with none
// among them that's needed.
spec fn is_reached(
  process: Process,
  snapshot: Snapshot,
  marks: [Mark],
  own: Own,
  length: Int,
) -> Bool {
  length > 0
    and not is_needed(process, snapshot, own)
    and (is_under_mark(process, snapshot, marks, 0)
      or (snapshot.by_pid.get(process.parent_pid) is some(parent)
        and parent.id.started <= process.id.started
        and is_reached(parent, snapshot, marks, own, length - 1)))
}

// Whether a mark covers the process, and the run doesn't ignore that mark.
pub spec fn is_job(process: Process, snapshot: Snapshot, marks: [Mark], own: Own) -> Bool {
  is_reached(process, snapshot, marks, own, snapshot.by_pid.size)
}

// Returns the jobs, oldest first, so that a parent comes before its children.
pub fn find(snapshot: Snapshot, marks: [Mark], own: Own) -> List<Process> {
  claim every job in result { is_covered(job.id.pid, job.id.started, snapshot, marks) }
  claim every job in result { not is_needed(job, snapshot, own) }
  claim every job in result {
    any _, process in snapshot.by_pid { process == job }
  }

  claim every _, process in snapshot.by_pid {
    if is_job(process, snapshot, marks, own) { result.has(process) }
  }

  own_line = snapshot.lineage(own.pid)
  var found = List<Process>()
  for _, process in snapshot.by_pid {
    if reaches_mark(process, snapshot, marks, own, own_line) { found.push(process) }
  }

  found.sorted_by(job => (job.id.started, job.id.pid))
}

// Climbs from the process until it finds a mark. `own_line` has the run and its ancestors.
fn reaches_mark(
  process: Process,
  snapshot: Snapshot,
  marks: [Mark],
  own: Own,
  own_line: Set<Int>,
) -> Bool {
  proved require every pid: Int {
    own_line.has(pid) == snapshot.descends(own.pid, pid, snapshot.by_pid.size)
  }

  claim if result {
    is_under_mark(process, snapshot, marks, snapshot.by_pid.size)
  }

  claim result == is_job(process, snapshot, marks, own)

  var above = process
  for climbed in 0..snapshot.by_pid.size {
    invariant if is_under_mark(above, snapshot, marks, snapshot.by_pid.size - climbed) {
      is_under_mark(process, snapshot, marks, snapshot.by_pid.size)
    }

    invariant is_job(process, snapshot, marks, own)
      == is_reached(above, snapshot, marks, own, snapshot.by_pid.size - climbed)

    if is_shielded(above, own, own_line) { return false }
    if marks.any(mark => mark.matches(above, snapshot.meter.boot)) { return true }
    above = snapshot.parent_of(above) else return false
  }

  false
}

// The nearest of the marks on a line of at most `length` processes, from this one up.
pub spec fn nearest(
  process: Process,
  snapshot: Snapshot,
  marks: [Mark],
  own: Own,
  length: Int,
) -> Mark? {
  claim result is not some(mark) or marks.has(mark)

  if length <= 0 or is_needed(process, snapshot, own) { return none }
  by_pid = Mark.process(snapshot.meter.boot, process.id)
  if marks.has(by_pid) { return by_pid }
  if process.name is some(name) and marks.has(:name(name)) { return :name(name) }
  parent = try snapshot.by_pid.get(process.parent_pid)
  if parent.id.started > process.id.started { return none }
  nearest(parent, snapshot, marks, own, length - 1)
}

// Returns the first of these marks, going from the process up through its ancestors. On one
// process, a pid's mark comes before a name's.
pub fn first_mark(process: Process, snapshot: Snapshot, marks: [Mark], own: Own) -> Mark? {
  claim result == nearest(process, snapshot, marks, own, snapshot.by_pid.size)

  if marks.is_empty() { return none }
  own_line = snapshot.lineage(own.pid)
  var above = process
  for climbed in 0..snapshot.by_pid.size {
    invariant nearest(process, snapshot, marks, own, snapshot.by_pid.size)
      == nearest(above, snapshot, marks, own, snapshot.by_pid.size - climbed)

    if is_shielded(above, own, own_line) { return none }
    boot = snapshot.meter.boot
    here = marks.first_where(mark => mark is :process(_, _) and mark.matches(above, boot))
      else marks.first_where(mark => mark.matches(above, boot))
    if here is some(mark) { return mark }
    above = try snapshot.parent_of(above)
  }

  none
}

// Pausing one of these could leave nothing to resume the rest, so a mark on one is ignored.
fn is_shielded(process: Process, own: Own, own_line: Set<Int>) -> Bool {
  pid = process.id.pid
  pid == 1 or pid == own.pid or own.watchdog_pid == Int(pid) or own_line.has(pid)
}
