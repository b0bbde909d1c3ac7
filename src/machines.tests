// Helpers that make up a machine for the other tests, either as a Snapshot or as the files of
// /proc.
import system { FakeDisk }
import unix { FakeProcess, ProcessControl }
import server/scenarios
import ./ledger { Meter }
import ./processes { Process, ProcessId, Snapshot }

pub fn id_of(pid: Int) -> ProcessId { ProcessId { pid, started: 100 } }

pub fn process(
  pid: Int,
  parent_pid: Int,
  name: Str,
  own_ms: Int = 0,
  reaped_ms: Int = 0,
) -> Process {
  Process { id: id_of(pid), parent_pid, name, own_ms, reaped_ms }
}

pub fn stopped(job: Process) -> Process { Process { ..job, is_stopped: true } }

pub fn snapshot_of(all: [Process], uptime_ms: Int = 0, busy_ms: Int = 0) -> Snapshot {
  Snapshot {
    meter: Meter { boot: "first", uptime_ms, busy_ms },
    processors: 2,
    by_pid: Map.of(all, each => (Int(each.id.pid), each)),
    supervised_scripts: Set(),
  }
}

// Where the helpers below put the machine. A test file provides InScenario if it runs main, and
// otherwise InFakes.
pub port Kernel {
  put(path: Str, contents: [u8]?) within forever -> done  // With none, it removes the file.
  set_alive(pid: Int, is_alive: Bool)                     // whether a signal to it arrives
}

// This only declares the fakes' types. Each test file provides its own.
with Fs, Disk, FileInfo, FileControl = FakeDisk.new(), ProcessControl = FakeProcess {}

pub data InFakes {}

pub InFakes is Kernel {
  fn put(self, path: Str, contents: [u8]?) -> Kernel.put {
    if contents is some(bytes) {
      Fs.write_file(path, bytes)
    } else {
      _ = Fs.files.swap_remove(path)
    }

    :done
  }

  fn set_alive(self, pid: Int, is_alive: Bool) {
    ProcessControl.live_pids.retain(other => other != pid)
    if is_alive { ProcessControl.live_pids.push(pid) }
  }
}

pub data InScenario {}

pub InScenario is Kernel {
  fn put(self, path: Str, contents: [u8]?) -> Kernel.put {
    if contents is some(bytes) {
      scenarios.write_file(path, bytes)
    } else {
      scenarios.remove_file(path)
    }

    :done
  }

  // A scenario's signals reach only the commands that it has started.
  fn set_alive(self, _pid: Int, _is_alive: Bool) {}
}

fn put(path: Str, contents: [u8]?) { expect Kernel.put(path, contents) is :done }

// Starts the machine, which has two processors, or reboots it under another id.
pub fn boot(id: Str, uptime: Duration = 0s, busy: Duration = 0s) {
  put("/proc/sys/kernel/random/boot_id", "{id}\n")
  set_counters(uptime, busy)
}

pub fn set_counters(uptime: Duration, busy: Duration) {
  put("/proc/uptime", "{uptime.seconds()}.{(uptime.ms() % 1000).zero_pad(3)} 0.00\n")
  put("/proc/stat", "cpu  {busy.ms() / 10} 0 0 0 0 0 0 0 0 0\ncpu0 0\ncpu1 0\nintr 0\n")
}

// What /proc/PID/stat has for a process.
pub fn stat_line(of: Process, group: Int = 1, session: Int = 1) -> Text {
  state = if of.has_ended { "Z" } else if of.is_stopped { "T" } else { "S" }
  name = of.name else panic("the kernel has a name for every process")
  "{of.id.pid} ({name.first_bytes(15)}) {state} {of.parent_pid} {group} {session} 0 -1 "
    + "4194304 0 0 0 0 {of.own_ms / 10} 0 {of.reaped_ms / 10} 0 20 0 1 0 {of.id.started} 3133440 409\n"
}

// Puts a process in /proc, or brings it up to date there.
pub fn show(shown: Process, group: Int = 1, session: Int = 1) {
  put("/proc/{shown.id.pid}/stat", stat_line(shown, group, session))
  Kernel.set_alive(shown.id.pid, not shown.has_ended)
}

// The same, for a process with these arguments, separated by "|". Its name is the kernel's.
pub fn show_program(shown: Process, arguments: Str, group: Int = 1, session: Int = 1) {
  show(shown, group, session)
  put("/proc/{shown.id.pid}/cmdline", arguments.bytes.replace("|", [0]))
}

// Shows a process as the latest to have been given a pid, which is what a lookout goes by.
pub fn start(started: Process) {
  show(started)
  put("/proc/loadavg", "0.00 0.00 0.00 1/90 {started.id.pid}\n")
}

// What /proc has under a pid once its process has ended. A zombie stays until its parent waits for
// it, which a stopped parent can't.
pub type Remains = nothing | zombie | next_owner

pub fn end(job: Process, remains: Remains) {
  pid = job.id.pid
  match remains {
    :nothing => put("/proc/{pid}/stat", none)
    :zombie => show(Process { ..job, is_stopped: false, has_ended: true })
    :next_owner => show(Process {
      ..process(pid, job.parent_pid, "web"),
      id: ProcessId { pid, started: job.id.started + 1 },
    })
  }

  Kernel.set_alive(pid, false)
}

// The signals that std's fake has been asked to send, as in "stop 31, cont 31".
pub fn sent() -> Text {
  ProcessControl.sent_signals.map(signal => "{signal.what.name} {signal.pid}").join(", ")
}
