// The processes on the machine at one instant.
import ./ledger { BusyMs, Meter }
import ./pattern { max_processors }

pub type Pid = Int where 1 <= it <= 1 << 22
pub type Processors = Int where 1 <= it <= max_processors

// A pid gets reused, but with its start time it names one process until the next boot.
pub data ProcessId { pid: Pid, started: Int }

pub data Process {
  id: ProcessId,
  parent_pid: Int,
  name: Text?,  // none if the kernel may have cut it short, and the rest can't be found
  is_stopped: Bool = false,
  has_ended: Bool = false,  // it stays in /proc until its parent waits for it
  own_ms: BusyMs = 0,
  reaped_ms: BusyMs = 0,  // the time of the descendants that have ended and been waited for
}

pub fn Process.is_running(self) -> Bool { not @is_stopped and not @has_ended }

// Whether a process has ended, given what a search for its id found.
pub fn is_gone(found: read Process?) -> Bool { found is not some(process) or process.has_ended }

// A process, with what else the kernel says of it that's needed only while a snapshot is made.
pub data Entry {
  process: Process,
  short_name: List<u8>,
  group: Int,
  session: Int,
  is_kernel_thread: Bool,
  has_lost_first_thread: Bool,  // then /proc no longer shows its arguments
}

pub data Snapshot {
  meter: Meter,
  processors: Processors,
  by_pid: Map<Int, Process>,
  supervised_scripts: Set<ProcessId>,  // supervision.stet says which those are
}

pub fn Snapshot.is_supervised_script(self, process: Process) -> Bool {
  @supervised_scripts.has(process.id)
}

// Returns this very process, and not a later owner of its pid.
pub fn Snapshot.find(self, id: ProcessId) -> read Process? {
  process = try @by_pid.get(id.pid)
  if process.id == id { process } else { none }
}

pub fn Snapshot.is_gone(self, id: ProcessId) -> Bool { is_gone(@find(id)) }

pub fn Snapshot.parent_of(self, child: Process) -> read Process? {
  parent = try @by_pid.get(child.parent_pid)

  // /proc isn't read all at once, so a younger process may have taken the parent's pid meanwhile.
  if parent.id.started <= child.id.started { parent } else { none }
}

// Whether `above` is the pid itself, or an ancestor's that's at most `depth` generations up.
pub spec fn Snapshot.descends(self, pid: Int, above: Int, depth: Int) -> Bool {
  pid == above
    or (depth > 0
      and @by_pid.get(pid) is some(child)
      and @by_pid.get(child.parent_pid) is some(parent)
      and parent.id.started <= child.id.started
      and @descends(child.parent_pid, above, depth - 1))
}

// Returns the pids of a process and of its ancestors, nearest first.
pub fn Snapshot.lineage(self, pid: Int) -> Set<Int> {
  claim every above: Int { result.has(above) == @descends(pid, above, @by_pid.size) }

  var pids = Set.of([pid]), at = pid
  for climbed in 0..@by_pid.size {
    invariant pids.has(at)
    invariant every above: Int {
      @descends(pid, above, @by_pid.size)
        == (pids.has(above) or @descends(at, above, @by_pid.size - climbed))
    }

    child = @by_pid.get(at) else break
    if @parent_of(child) is none { break }
    at = child.parent_pid
    pids.add(at)
  }

  pids
}
