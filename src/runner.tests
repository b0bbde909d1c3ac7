// These tests play a whole run in simulated time, on a machine with two processors.
import error
import exec { Exec, FakeExec, Script }
import io
import sim
import sockets { FakeSignals, Signals }
import system { FakeDisk, FakeLog }
import tasks
import unix { FakeProcess }
import ./ledger { Account, Plan, units_per_busy_ms }
import ./machines {
  InFakes, Kernel, Remains, boot, end, process, sent, set_counters, show, show_program, start,
  stopped,
}
import ./pattern { Sample, quarter_at }
import ./setup { Setup }

with Fs, Disk, FileInfo, FileControl = FakeDisk.new(),
  unix.Process, ProcessControl = FakeProcess {},
  Signals = FakeSignals.new(),
  Exec = FakeExec.new(),
  Log = FakeLog.new(),
  Kernel = InFakes {}

// Nothing is earned, and the balance would keep one processor busy for `spare_ms`.
fn set_up(spare_ms: Int) {
  boot("first")
  start(process(20, 1, "web"))
  start(process(31, 30, "backup"))
  Exec.register("/proc/self/exe", Script {})
  plan = Plan { rate: 0, cap: 1_000_000 * units_per_busy_ms, reserve: 0 }
  opening = Account { plan, balance: spare_ms * units_per_busy_ms, meter: procfs.read_meter() }
  io.make_folders("state")
  _ = store.change_setup("state", _ => Setup { opening, marks: [:name("backup")] })
}

fn during_run(scene: fn()) {
  sim.set_max_delay(0ms)  // A round takes no time, so that the times are exact.
  _ = tasks.all(
    () => run("state", 1s),
    () => {
      scene()
      Signals.after(0s, :term)
    },
  )
}

fn pass(time: Duration) { _ = tasks.sleep(time) }

test "a job that takes every processor runs for the whole turns that are paid for, and no longer" {
  (spare_ms, turns) = each((1999, 0), (2000, 1), (7999, 3))
  set_up(spare_ms)
  during_run(() => {
    var ran_ms = 0
    pass(50ms)
    while sent() == "" {
      ran_ms += 100
      expect ran_ms <= turns * 1000
      set_counters(1ms * ran_ms, 2ms * ran_ms)
      show(process(31, 1, "backup", 2 * ran_ms))
      pass(100ms)
    }

    expect ran_ms == turns * 1000
  })

  expect sent() == "stop 31, cont 31"
}

test "a paused job is resumed at the first round that has credits for it" {
  set_up(0)
  during_run(() => {
    pass(500ms)
    set_up(10_000) catch e { panic("{e}") }
    pass(400ms)
    expect sent() == "stop 31"
    pass(200ms)
    expect sent() == "stop 31, cont 31"
  })
}

test "a run goes on if a wrapper has stopped that it isn't allowed to wake" {
  set_up(0)
  during_run(() => {
    pass(500ms)
    show(stopped(process(30, 1, "su")))
    for _ in 0..2 {
      ProcessControl.signal_exact.answer_next(:done)
      ProcessControl.signal_exact.answer_next(:failed(:denied))
      set_up(10_000) catch e { panic("{e}") }
      pass(1s)
      set_up(0) catch e { panic("{e}") }
      pass(1s)
    }
  })

  expect sent().starts_with("stop 31, stop 31, stop 31")
  expect Log.lines.count(line => line.contains("su (30)")) == 1
  expect Log.lines.has("not allowed to wake su (30), which stopped along with a job")
}

test "a marked child of the run is paused, with its descendants" {
  set_up(0)
  show(process(40, unix.Process.pid(), "backup"))
  show(process(41, 40, "gzip"))
  show(process(42, unix.Process.pid(), "web"))
  during_run(() => pass(500ms))
  expect sent() == "stop 31, stop 40, stop 41, cont 41, cont 40, cont 31"
}

test "the watchdog isn't paused, even if it's marked" {
  set_up(0)
  during_run(() => {
    pass(250ms)
    watchdog_pid = Exec.pid.calls[0].result else panic("the watchdog has started")
    start(process(watchdog_pid, unix.Process.pid(), "backup"))
    pass(2s)
  })

  expect not sent().replace("stop 31", "").contains("stop")
}

type Obstacle = damaged_setup | damaged_history | no_watchdog

test "a run that can't start resumes the jobs that a killed one left paused" {
  set_up(0)
  var killed = Pauser.recover("state", "first")
  killed.pause_only([process(31, 30, "backup")])
  match each(Obstacle.all) {
    :damaged_setup => Fs.write_file("state/setup.json", "[")
    :damaged_history => Fs.write_file("state/history.json", "[")
    :no_watchdog => Exec.spawn.answer_next(:not_runnable)
  }

  expect run("state", 1s) fails error.Error { .. }
  expect sent() == "stop 31, cont 31"
}

test "between two rounds, a new job or a paused job's new child is paused at once" {
  set_up(0)
  newcomer = each(process(41, 1, "backup"), process(41, 31, "gzip"))
  during_run(() => {
    pass(250ms)
    show(stopped(process(31, 1, "backup")))
    start(process(40, 20, "web"))
    start(newcomer)
    pass(40ms)
    expect sent().ends_with("stop 41") and not sent().contains("40")
  })

  expect sent().ends_with("cont 41, cont 31")
}

type Sign = nothing | job_started | child_ended

test "it only looks between rounds for 15 seconds after a sign of short jobs" {
  set_up(0)
  sign = each(Sign.all)
  delay = each(1s, 15s, 16s)
  during_run(() => {
    pass(20.5s)
    show(stopped(process(31, 1, "backup")))
    match sign {
      :nothing => {}
      :job_started => start(stopped(process(40, 1, "backup")))
      :child_ended => show(process(20, 1, "web", reaped_ms: 40))
    }

    pass(delay)
    start(process(41, 1, "backup"))
    pass(40ms)
    expect sent().ends_with("stop 41") == (sign != :nothing and delay <= 15s)
    pass(500ms)
    expect sent().ends_with("stop 41")
  })
}

test "a job that starts during a turn is left to run" {
  set_up(10_000)
  during_run(() => {
    pass(250ms)
    start(process(41, 1, "backup"))
    pass(2s)
  })

  expect sent() == ""
}

test "a run learns the foreground's use, and not the jobs'" {
  set_up(10_000)
  during_run(() => {
    pass(500ms)
    set_counters(1s, 1300ms)
    show(process(31, 1, "backup", 1000))
    pass(1s)
  })

  pattern = store.load_history("state", store.load_setup("state")).pattern
  expect pattern.seen_in(quarter_at(Clock.now())) == Sample { watched_ms: 1000, busy_ms: 300 }
}

test "what a job uses after the last round that sees it counts under its parent's mark" {
  set_up(10_000)
  mark("gzip")
  show(process(32, 31, "gzip"))
  during_run(() => {
    pass(500ms)
    set_counters(1s, 700ms)
    show(process(32, 31, "gzip", 700))
    pass(1s)
    set_counters(2s, 900ms)
    end(process(32, 31, "gzip"), :nothing)
    show(process(31, 30, "backup", reaped_ms: 900))
    pass(1s)
  })

  tally = store.load_history("state", store.load_setup("state")).tally
  expect tally.used(:name("gzip"), Clock.now()) == 700 * units_per_busy_ms
  expect tally.used(:name("backup"), Clock.now()) == 200 * units_per_busy_ms
}

// Gives a name an allowance that would keep one processor busy for `allowance_ms`, or just marks
// it.
fn mark(name: Str, allowance_ms: Int = 0) {
  _ = store.change_setup("state", current => {
    var entered = current else panic("it's set up")
    entered.marks.push_unique(:name(name))
    if allowance_ms > 0 {
      entered.allowances[:name(name)] = allowance_ms * units_per_busy_ms
    }

    entered
  }) catch e {
    panic("{e}")
  }
}

test "a job with allowance left runs, with its children, under a parent that stays paused" {
  set_up(10_000)
  mark("nightly")
  mark("gzip")
  mark("backup", allowance_ms: 9000)
  for job in [process(30, 1, "nightly"), process(32, 31, "gzip"), process(40, 1, "gzip")] {
    show(job)
  }

  during_run(() => {
    pass(500ms)
    expect sent() == "stop 30, stop 40"
    show(stopped(process(30, 1, "nightly")))
    show(stopped(process(40, 1, "gzip")))
    pass(3s)
    expect sent() == "stop 30, stop 40"
  })

  expect sent() == "stop 30, stop 40, cont 40, cont 30"
}

test "a job that has used its allowance is paused, until she raises it" {
  set_up(12_000)
  mark("backup", allowance_ms: 1000)
  mark("report", allowance_ms: 9000)
  during_run(() => {
    pass(500ms)
    set_counters(1s, 990ms)
    show(process(31, 30, "backup", 990))
    pass(1s)
    expect sent() == ""
    set_counters(2s, 1000ms)
    show(process(31, 30, "backup", 1000))
    pass(1s)
    expect sent() == "stop 31"
    show(stopped(process(31, 30, "backup", 1000)))
    mark("backup", allowance_ms: 1001)
    pass(1s)
    expect sent() == "stop 31, cont 31"
  })
}

test "while others have a turn, a new job is paused at once unless it has allowance left" {
  set_up(10_000)
  mark("backup", allowance_ms: 9000)
  mark("report", allowance_ms: 10)
  mark("gzip")
  start(process(33, 1, "report"))
  (newcomer, has_to_wait) = each(
    (process(41, 1, "gzip"), true),
    (process(41, 33, "sort"), true),
    (process(41, 31, "report"), true),
    (process(41, 31, "gzip"), false),
    (process(41, 33, "backup"), false),
    (process(41, 1, "backup"), false),
  )

  during_run(() => {
    pass(500ms)
    show(process(33, 1, "report", 10))
    pass(750ms)
    show(stopped(process(33, 1, "report", 10)))
    looks = Fs.list.calls.size
    start(newcomer)
    pass(40ms)
    expect sent() == if has_to_wait { "stop 33, stop 41" } else { "stop 33" }

    // A backup that starts many marked children mustn't cost a full look for each.
    expect (Fs.list.calls.size > looks) == has_to_wait
  })
}

// A caller leads group and session 30, and starts process 31 in the group and the session that are
// given here. `reacts` is whether it goes on, or wakes that process, when it sees it stopped.
table Caller | kernel_name: Str | arguments: Str          | group: Int | session: Int | reacts: Bool {
  terminal   | "bash"           | "bash|"                 | 31         | 30           | true
  pipeline   | "zsh"            | "zsh|"                  | 29         | 30           | true
  login      | "bash"           | "-bash|"                | 31         | 30           | true
  under_su   | "dash"           | "-su|"                  | 31         | 30           | true
  fish       | "fish"           | "/usr/bin/fish|"        | 31         | 30           | true
  set_m      | "nightly"        | "/bin/bash|./nightly|"  | 31         | 30           | true
  tmux       | "tmux: server"   | "tmux|new|-d|"          | 31         | 31           | true
  script     | "nightly"        | "/bin/bash|./nightly|"  | 30         | 30           | false
  setsid     | "bash"           | "bash|"                 | 31         | 31           | false
  timeout    | "timeout"        | "timeout|4h|./backup|"  | 30         | 30           | false
  supervisor | "python3"        | "python3|jobs.py|bash|" | 31         | 30           | false
}

// The kernel names a process before it fills in its arguments, and env has yet to start the shell.
table Job   | kernel_name: Str | arguments: Str                  | may_be_script: Bool {
  sh        | "backup"         | "/bin/sh|./backup|"             | true
  ksh       | "backup"         | "/bin/ksh93|./backup|-c|"       | true
  options   | "backup"         | "/bin/bash|--norc|-l|./backup|" | true
  by_name   | "bash"           | "bash|-eu|backup|"              | true
  in_exec   | "backup"         | ""                              | true
  in_env    | "backup"         | "/usr/bin/env|bash|./backup|"   | true
  python    | "backup"         | "/usr/bin/python3|./backup|"    | false
  program   | "backup"         | "./backup|sh|job.sh|"           | false
  command   | "backup"         | "/bin/sh|-ec|sleep 9; true|"    | false
  no_script | "backup"         | "/bin/bash|"                    | false
}

fn show_family(caller: Caller, job: Job, script_ms: Int = 0) {
  show_program(process(30, 1, caller.kernel_name), caller.arguments, 30, 30)
  shown = process(31, 30, job.kernel_name, script_ms)
  show_program(shown, job.arguments, caller.group, caller.session)
  show_program(process(32, 31, "sleep"), "sleep|2|", caller.group, caller.session)
}

test "no caller that would react sees a shell script stopped, and every other job is paused" {
  set_up(0)
  (caller, job) = (each(Caller.all), each(Job.all))
  show_family(caller, job)
  during_run(() => pass(500ms))
  expect sent()
    == if caller.reacts and job.may_be_script {
      "stop 32, cont 32"
    } else {
      "stop 31, stop 32, cont 32, cont 31"
    }
}

test "a script is paused if its caller is, since that can't go on" {
  set_up(0)
  mark("nightly")
  show_family(:set_m, :sh)
  during_run(() => pass(500ms))
  expect sent() == "stop 30, stop 31, stop 32, cont 32, cont 31, cont 30"
}

test "a script with job control that's left alone doesn't see its own scripts stopped" {
  set_up(0)
  show_family(:terminal, :sh)
  show_program(process(33, 31, "copy.sh"), "/bin/sh|./copy.sh|", 33, 30)
  show_program(process(34, 33, "cp"), "cp|data|copy|", 33, 30)
  during_run(() => pass(500ms))
  expect sent() == "stop 32, stop 34, cont 34, cont 32"
}

test "a script that's left alone has its use counted, and its next child paused at once" {
  set_up(0)
  caller = each(Caller.terminal, :tmux)
  show_family(caller, :sh)
  during_run(() => {
    pass(500ms)
    set_counters(1s, 300ms)
    show_family(caller, :sh, script_ms: 300)
    pass(750ms)
    start(process(41, 31, "cp"))
    pass(40ms)
    expect sent().ends_with("stop 41") and not sent().contains("31")
  })

  history = store.load_history("state", store.load_setup("state"))
  expect history.tally.used(:name("backup"), Clock.now()) == 300 * units_per_busy_ms
  expect history.pattern.seen_in(quarter_at(Clock.now()))?.busy_ms == 0
}

// A machine whose processes obey the signals that they're sent, within a hundredth of a second.
data Machine { jobs: List<Process> = [], started: Int = 0, obeyed: Int = 0, ms: Int = 0 }

fn Machine.start(edit self, name: Str) {
  @jobs.push(process(40 + @started, 1, name))
  start(@jobs[@jobs.size - 1])
  @started += 1
}

fn Machine.pass(edit self, ms: Int) {
  for _ in 0..ms / 5 {
    pass(5ms)
    for signal in ProcessControl.sent_signals[@obeyed..] {
      edit job = @jobs.first_where(each => each.id.pid == signal.pid) else continue
      job.is_stopped = signal.what == :stop
      show(job)
    }

    @obeyed = ProcessControl.sent_signals.size
    @ms += 5
  }
}

fn set_spare(spare_ms: Int) {
  _ = store.change_setup("state", current => {
    var entered = current else panic("it's set up")
    entered.opening.balance = spare_ms * units_per_busy_ms
    entered
  }) catch e {
    panic("{e}")
  }
}

type Name = crawl | report
type Tenths = Int where 1 <= it <= 12
type Event = nothing | start(Name) | end(which: u8, Remains) | give_credits | take_credits
type Events = List<(Tenths, Event)> where it.size <= 12

// Returns the round and the mark of each job that ends during a pause.
fn Machine.play(edit self, events: Events) -> Set<(Int, Text)> {
  var lost = Set<(Int, Text)>()
  @pass(55)
  for (tenths, event) in events {
    @pass(100 * tenths)
    match event {
      :nothing => {}
      :start(name) => @start(name.name)
      :end(which, remains) => if not @jobs.is_empty() {
        job = @jobs.remove(which % @jobs.size)
        if job.is_stopped { lost.add((@ms / 1000, job.name else "")) }
        end(job, remains)
      }
      :give_credits => set_spare(10_000)
      :take_credits => set_spare(0)
    }
  }

  lost
}

test "each paused job is resumed or she's told that it ended, once for a mark in a round" (
  events: Events,
  does_run_fail: Bool,
) {
  set_up(0)
  sim.set_max_delay(0ms)
  for name in Name.all { mark(name.name) }
  (_, lost) = tasks.all(
    () => run("state", 1s) catch e { expect does_run_fail and "{e}".contains("is damaged") },
    () => {
      var machine = Machine {}
      for name in ["crawl", "crawl", "report"] { machine.start(name) }
      lost_in_play = machine.play(events)
      if does_run_fail { Fs.write_file("state/setup.json", "[") } else { Signals.after(0s, :term) }
      machine.pass(1000)
      expect machine.jobs.all(job => not job.is_stopped)
      lost_in_play
    },
  )

  told = lost.map(((_, name)) => "credits: a job marked {name} ended while paused")
  expect Log.lines.sorted() == told.sorted()
}

test "a job that finishes as it's being paused, or that someone else stopped, isn't reported" {
  set_up(0)
  job = Process { ..process(31, 30, "backup"), is_stopped: each(false, true) }
  show(job)
  during_run(() => {
    pass(if job.is_stopped { 2.5s } else { 1ms })
    end(job, each(Remains.all))
    pass(2s)
  })

  expect Log.lines == []
}

test "a job that's woken only to die is reported under the mark that it counts under" {
  set_up(0)
  child = process(32, 31, "gzip")
  show(child)
  mark("gzip")
  during_run(() => {
    pass(500ms)
    show(stopped(process(31, 30, "backup")))
    show(stopped(child))
    pass(1s)
    mark("backup", allowance_ms: 10)
    show(child)
    pass(1s)
    end(child, :zombie)
    pass(3s)
  })

  expect Log.lines == ["credits: a job marked backup ended while paused"]
}

test "a run tells of a job that a killed one left paused, and that has ended since" {
  set_up(0)
  var killed = Pauser.recover("state", "first")
  killed.pause_only([process(31, 30, "backup"), process(32, 31, "gzip")])
  during_run(() => pass(2s))
  expect Log.lines == ["credits: process 32 has ended, and an earlier run may have left it paused"]
}

// What a round decides, and whether the job or its short-lived children use the processor after it.
data Round { has_credits: u8, own_ticks: Tick, reaped_ticks: Tick }
type Tick = Int where 0 <= it <= 1
type Rounds = List<Round> where it.size <= 16

test "she's told once of a job that works through three pauses in a row, and of no other" (
  rounds: Rounds,
  is_script: Bool,
) {
  set_up(0)
  show(process(30, 1, "tmux: server"))
  arguments = if is_script { "/bin/sh|./backup|" } else { "./backup|" }
  show_program(process(31, 30, "backup"), arguments, 31, 31)
  during_run(() => {
    var job = process(31, 30, "backup"), in_a_row = 0, is_due = false, is_pausing = true
    var pauses = 1
    pass(500ms)
    for at, round in rounds {
      job.own_ms += 10 * round.own_ticks
      job.reaped_ms += 10 * round.reaped_ticks
      set_counters(1s * (at + 1), 1ms * (job.own_ms + job.reaped_ms))
      show_program(job, arguments, 31, 31)
      in_a_row = if is_pausing and round.own_ticks + round.reaped_ticks > 0 {
        in_a_row + 1
      } else {
        0
      }

      if in_a_row == 3 { is_due = true }

      is_pausing = round.has_credits % 4 != 3
      if is_pausing { pauses += 1 }
      set_spare(if is_pausing { 0 } else { 10_000 + at })
      pass(1s)
      expect Log.lines.size == if is_due { 1 } else { 0 }
    }

    expect Log.lines.all(
      line => line == "credits: a job marked backup (process 31) won't stay paused"
    )
    expect sent().count("stop 31") == if is_script { 0 } else { pauses }
  })
}

test "each process that won't stay paused is told of, and its end isn't taken for a loss" {
  set_up(0)
  during_run(() => {
    pass(500ms)
    for started in [100, 101] {
      job = Process { ..process(31, 30, "backup"), id: ProcessId { pid: 31, started } }

      // The run happens to look before it's woken, at first and again at the end.
      for second in 0..7 {
        show(Process { ..job, own_ms: 1000 * second, is_stopped: second is 1 | 6 })
        pass(1s)
      }
    }
  })

  expect Log.lines
    == List.filled(2, copy "credits: a job marked backup (process 31) won't stay paused")
}
