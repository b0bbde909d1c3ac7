// Reads the kernel's counters and the processes from /proc. The formats are in proc(5).
import error
import io
import unix { FileInfo }
import ./ledger { BusyMs, ElapsedMs, Meter }
import ./names
import ./processes { Entry, Pid, Process, ProcessId, Processors, Snapshot }
import ./supervision

// /proc counts in hundredths of a second, whatever the kernel's own tick is.
const ms_per_tick = 10

const kernel_thread_flag = 0x20_0000  // PF_KTHREAD

pub fn read_meter() -> Meter {
  Meter {
    boot: io.read_text("/proc/sys/kernel/random/boot_id").trim(),
    uptime_ms: parse_uptime(io.read_text("/proc/uptime"))
      else fail error.other("can't understand /proc/uptime"),
    busy_ms: parse_busy(io.read_text("/proc/stat"))
      else fail error.other("can't understand /proc/stat"),
  }
}

pub fn read_snapshot() -> Snapshot {
  var entries = Map<Int, Entry>()
  for name in io.list_names("/proc") {
    pid = Pid.of(name.to_int() else continue) else continue
    if read_entry(pid) is some(entry) { entries[pid] = entry }
  }

  var by_pid = Map<Int, Process>(), supervised_scripts = Set<ProcessId>()
  for pid, entry in entries {
    by_pid[pid] = entry.process
    parent = entries.get(entry.process.parent_pid) else continue
    if supervision.is_supervised_script(entry, parent, read_arguments) {
      supervised_scripts.add(entry.process.id)
    }
  }

  processors = parse_processors(io.read_text("/proc/stat"))
    else fail error.other("can't count the processors in /proc/stat")
  Snapshot { meter: read_meter(), processors, by_pid, supervised_scripts }
}

// Returns the pid that was last given to a process or a thread. Some sandboxes always say 0.
pub fn read_latest_pid() -> Int {
  parse_latest_pid(io.read_text("/proc/loadavg"))
    else fail error.other("can't understand /proc/loadavg")
}

// Returns none for a kernel thread, and for a process that has left /proc or is hidden from this
// user.
pub fn read_process(pid: Pid) -> Process? { read_entry(pid)?.process }

// The same for this very process, and not a later owner of its pid.
pub fn find(id: ProcessId) -> Process? {
  process = try read_process(id.pid)
  if process.id == id { process } else { none }
}

pub fn is_gone(id: ProcessId) -> Bool { processes.is_gone(find(id)) }

pub fn is_stopped(id: ProcessId) -> Bool {
  claim if succeeds and not result {
    last read_process(id.pid) returned found
      and (found is not some(process) or process.id != id or not process.is_stopped)
  }

  find(id) is some(process) and process.is_stopped
}

fn read_entry(pid: Pid) -> Entry? {
  stat = try read_unless_gone("/proc/{pid}/stat")
  entry = parse_entry(pid, stat) else fail error.other("can't understand /proc/{pid}/stat")
  if entry.is_kernel_thread { return none }
  if not names.needs_arguments(entry.short_name) { return entry }
  name = names.name_from(entry.short_name, try read_arguments(pid))
  Entry { ..entry, process: Process { ..entry.process, name } }
}

// Each argument ends with a zero byte. Returns none if the process has gone.
fn read_arguments(pid: Pid) -> List<u8>? { read_unless_gone("/proc/{pid}/cmdline") }

fn read_unless_gone(file: Path) -> List<u8>? {
  FileInfo.forget_causes()
  io.read(file) catch e {
    if e.reason is :missing | :denied { return none }

    // The process ended between the opening of its file and the read.
    if FileInfo.take_cause(e.reason)?.name() == "ESRCH" { return none }
    fail e
  }
}

// A process chooses its own name, which may hold spaces and brackets, so it ends at the last ")".
fn parse_entry(pid: Pid, stat: [u8]) -> Entry? {
  (head, some(tail)) = stat.cut_last(')') else return none
  short_name = try head.cut('(').1
  fields = (try tail.utf8()).words().list()
  if fields.size < 20 { return none }

  // The state is the first thread's, and others may outlive that one.
  has_lost_first_thread = fields[0] is "Z" | "X"
  has_ended = has_lost_first_thread and (try fields[17].to_int()) <= 1
  process = Process {
    id: ProcessId { pid, started: try fields[19].to_int() },
    parent_pid: try fields[1].to_int(),
    name: short_name.utf8_lossy(),
    is_stopped: fields[0] is "T" | "t",
    has_ended,
    own_ms: try total_ms(fields[11..13]),
    reaped_ms: try total_ms(fields[13..15]),
  }

  flags = try fields[6].to_int()
  Entry {
    process,
    short_name,
    group: try fields[2].to_int(),
    session: try fields[3].to_int(),
    is_kernel_thread: (flags & kernel_thread_flag) != 0,
    has_lost_first_thread,
  }
}

fn parse_processors(stat: Str) -> Processors? {
  Processors.of(
    stat.lines().count(line => line.starts_with("cpu") and not line.starts_with("cpu "))
  )
}

fn parse_latest_pid(loadavg: Str) -> Int? {
  pid = try (try loadavg.words().get(4)).to_int()
  if pid == 0 or Pid.of(pid) is not none { pid } else { none }
}

type Seconds = Decimal(3)

fn parse_uptime(text: Str) -> ElapsedMs? {
  seconds = try Seconds.read(try text.words().first())
  ElapsedMs.of(seconds.units)
}

// Adds up user, nice, system, irq and softirq. Idle, iowait and stolen time cost no credits, and
// guest time is already part of user and nice.
fn parse_busy(stat: Str) -> BusyMs? {
  ["cpu", user, nice, system, _, _, irq, softirq, ..] =
    stat.cut('\n').0.words().list() else return none
  total_ms([user, nice, system, irq, softirq])
}

fn total_ms(tick_counts: [Str]) -> BusyMs? {
  var total: BusyMs = 0
  for digits in tick_counts {
    ticks = try BusyMs.of(try digits.to_int())
    total = try BusyMs.of(total + ticks * ms_per_tick)
  }

  total
}
