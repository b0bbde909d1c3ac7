// Helpers that give a run some jobs, and measure what they get.
import sim
import server/scenarios { read_file, start_command, wait }
import ../machines { InScenario, Kernel, process, set_counters, show }
import ../main { paused_file }
import ../processes { Process }

with scenarios, Kernel = InScenario {}

// Jobs that each keep a processor busy unless they're on the run's list of paused processes.
pub data Workload { jobs: List<Process> = [], elapsed: Duration = 0s }

pub fn is_paused(job: Process) -> Bool {
  read_file(paused_file)?.contains(`"pid":` + "{job.id.pid},") == true
}

pub fn Workload.start(edit self, name: Str) { @jobs.push(process(40 + @jobs.size, 1, name)) }

// Returns the credits that each job gets in this time.
pub fn Workload.work(edit self, time: Duration) -> List<F64> {
  before = @jobs.map(job => job.own_ms)
  for _ in 0..time.seconds() {
    for job in @jobs { show(Process { ..job, is_stopped: is_paused(job) }) }
    set_counters(1h + @elapsed, Duration.from_ms(@jobs.sum(job => job.own_ms)))
    wait(1s)
    @elapsed += 1s
    for edit job in @jobs {
      if not is_paused(job) { job.own_ms += 1000 }
    }
  }

  List.filled_by(@jobs.size, at => F64(@jobs[at].own_ms - before[at]) / 60_000.0)
}

pub fn Workload.expect_shares(edit self, time: Duration, expected: [F64]) {
  for at, got in @work(time) {
    margin = if expected[at] == 0.0 { 0.0 } else { 0.1 }
    expect got >= expected[at] - margin
    expect got <= expected[at] + margin
  }
}

pub fn start_run() -> scenarios.HostProcess {
  // A round takes no time, or a Workload's whole second could land in the middle of a reading.
  sim.set_max_delay(0ms)
  watcher = start_command("run")
  wait(500ms)
  watcher
}
