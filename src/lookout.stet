// Notices a job that starts between two rounds, at far less cost than reading all of /proc.
import ./activity { Activity }
import ./processes { Pid, Process, Snapshot }
import ./procfs

// While the lookout is alert, a job that starts can run for about this long.
pub const glance_every = 40ms

// Glancing costs credits too: over this time, about as many as a job of a tenth of a second.
const stays_alert = 15s

// A new process has its parent's name until it starts its own program, so it's read several times.
const glances_each = 4

// This keeps a glance cheap after a long turn, or a storm of forks.
const most_watched = 256

data Newcomer { pid: Pid, glances_left: Int = glances_each }

pub type Lookout { last_alarm: MonotonicTime, latest_pid: Int, newcomers: List<Newcomer> = [] }

pub fn Lookout.new() -> Lookout {
  Lookout { last_alarm: Clock.monotonic(), latest_pid: procfs.read_latest_pid() }
}

// Compares two rounds' snapshots, and returns whether it's worth glancing until the next. It is if
// a job has lately started, or if processes that could have been jobs have done work and ended.
pub fn Lookout.update_alert(
  edit self,
  earlier: Snapshot,
  later: Snapshot,
  measured: Activity,
) -> Bool {
  has_started = measured.jobs.any(used => used.is_new)
  has_ended = later.by_pid.any((_, parent) => {
    parent.reaped_ms - (earlier.find(parent.id)?.reaped_ms else 0) >= glance_every.ms()
  })

  now = Clock.monotonic()
  if has_started or has_ended { @last_alarm = now }
  now - @last_alarm < stays_alert
}

// Returns true if a process that `is_job` has just started, or if it can't tell.
pub fn Lookout.glance(edit self, is_job: fn(Process) -> Bool) -> Bool {
  earlier = replace(edit @latest_pid, procfs.read_latest_pid())

  // The kernel hands out pids in order, until they wrap around.
  var is_sighted = not (0 <= @latest_pid - earlier <= most_watched)
  seen_until = if is_sighted { max(@latest_pid - most_watched, 0) } else { earlier }
  for pid in seen_until + 1..=@latest_pid { @newcomers.push(Newcomer { pid }) }

  for edit newcomer in @newcomers {
    newcomer.glances_left -= 1
    match procfs.read_process(newcomer.pid) {
      some(process) => if process.is_running() and is_job(process) { is_sighted = true }
      none => newcomer.glances_left = 0
    }
  }

  @newcomers.retain(newcomer => newcomer.glances_left > 0)
  is_sighted
}
