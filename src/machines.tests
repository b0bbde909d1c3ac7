// Helpers that make up machines for the other tests.
import ./ledger { Meter }
import ./processes { Process, ProcessId, Snapshot }

pub fn id_of(pid: Int) -> ProcessId { ProcessId { pid, started: 100 } }

pub fn process(
  pid: Int,
  parent_pid: Int,
  name: Str,
  own_ms: Int = 0,
  reaped_ms: Int = 0,
) -> Process {
  Process { id: id_of(pid), parent_pid, name, own_ms, reaped_ms }
}

pub fn snapshot_of(all: [Process], uptime_ms: Int = 0, busy_ms: Int = 0) -> Snapshot {
  Snapshot {
    meter: Meter { boot: "first", uptime_ms, busy_ms },
    processors: 2,
    by_pid: Map.of(all, each => (Int(each.id.pid), each)),
  }
}

// What /proc/PID/stat has for a process.
pub fn stat_line(of: Process, group: Int = 1, session: Int = 1) -> Text {
  state = if of.is_stopped { "T" } else { "S" }
  name = of.name else panic("the kernel has a name for every process")
  "{of.id.pid} ({name.first_bytes(15)}) {state} {of.parent_pid} {group} {session} 0 -1 "
    + "4194304 0 0 0 0 {of.own_ms / 10} 0 {of.reaped_ms / 10} 0 20 0 1 0 {of.id.started} 3133440 409\n"
}
