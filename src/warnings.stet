// The wording of every warning. A failure, which ends the command, is worded where it's raised.
import system
import ./jobs { Mark }
import ./processes { Process, ProcessId }

pub const low_balance: LogLine =
  "Nothing was watching, so this balance may be too low. Correct it with `credits set --balance`."

pub const thin_reserve: LogLine =
  "credits: the reserve is less than half an hour's earnings, so a rush may run short"

pub fn may_not_pause(job: Process) -> LogLine {
  name = job.name else "a job"
  "not allowed to pause {name} ({job.id.pid}), so it counts as foreground"
}

pub fn may_not_wake(wrapper: Process) -> LogLine {
  name = wrapper.name else "a process"
  "not allowed to wake {name} ({wrapper.id.pid}), which stopped along with a job"
}

pub fn wont_stay_paused(mark: Mark, id: ProcessId) -> LogLine {
  "credits: a job marked {system.unquoted_line(mark.label())} (process {id.pid}) won't stay paused"
}

pub fn ended_while_paused(mark: Mark) -> LogLine {
  "credits: a job marked {system.unquoted_line(mark.label())} ended while paused"
}

pub fn ended_since_earlier_run(id: ProcessId) -> LogLine {
  "credits: process {id.pid} has ended, and an earlier run may have left it paused"
}
