// The processes on the machine at one instant.
import ./ledger { BusyMs, Meter }
import ./pattern { max_processors }

pub type Pid = Int where 1 <= it <= 1 << 22
pub type Processors = Int where 1 <= it <= max_processors

// A pid gets reused, but with its start time it names one process until the next boot.
pub data ProcessId { pid: Pid, started: Int }

pub data Process {
  id: ProcessId,
  parent_pid: Int,
  name: Text?,  // none if the kernel may have cut it short, and the rest can't be found
  is_stopped: Bool = false,
  own_ms: BusyMs = 0,
  reaped_ms: BusyMs = 0,  // the time of the descendants that have ended and been waited for
}

pub data Snapshot { meter: Meter, processors: Processors, by_pid: Map<Int, Process> }

pub fn Snapshot.find(self, id: ProcessId) -> read Process? {
  process = try @by_pid.get(id.pid)
  if process.id == id { process } else { none }
}

pub fn Snapshot.parent_of(self, child: Process) -> read Process? {
  parent = try @by_pid.get(child.parent_pid)

  // /proc isn't read all at once, so a younger process may have taken the parent's pid meanwhile.
  if parent.id.started <= child.id.started { parent } else { none }
}

// Returns the pids of a process and of its ancestors, nearest first.
pub fn Snapshot.lineage(self, pid: Int) -> Set<Int> {
  var pids = Set.of([pid]), at = pid
  while @by_pid.get(at) is some(child) and @parent_of(child) is not none {
    if pids.has(child.parent_pid) { break }
    at = child.parent_pid
    pids.add(at)
  }

  pids
}
