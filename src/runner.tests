// These tests play a whole run in simulated time, on a machine with two processors.
import exec { Exec, FakeExec, Script }
import io
import sim
import sockets { FakeSignals, Signals }
import system { FakeDisk, FakeLog }
import tasks
import unix { FakeProcess }
import ./ledger { Account, Plan, units_per_busy_ms }
import ./machines { process, stat_line }
import ./processes { Process }
import ./setup { Setup }

with Fs, Disk, FileInfo, FileControl = FakeDisk.new(),
  unix.Process, ProcessControl = FakeProcess {},
  Signals = FakeSignals.new(),
  Exec = FakeExec.new(),
  Log = FakeLog.new()

fn set_counters(uptime_ms: Int, busy_ms: Int) {
  Fs.write_file("/proc/uptime", "{uptime_ms / 1000}.{(uptime_ms % 1000).zero_pad(3)} 0.00\n")
  Fs.write_file("/proc/stat", "cpu  {busy_ms / 10} 0 0 0 0 0 0\ncpu0 0\ncpu1 0\n")
}

fn show(shown: Process) {
  Fs.write_file("/proc/{shown.id.pid}/stat", stat_line(shown))
  ProcessControl.live_pids.push_unique(shown.id.pid)
}

// Nothing is earned, and the balance would keep one processor busy for `spare_ms`.
fn set_up(spare_ms: Int) {
  Fs.write_file("/proc/sys/kernel/random/boot_id", "first\n")
  set_counters(0, 0)
  show(process(20, 1, "web"))
  show(process(31, 1, "backup"))
  Exec.register("/proc/self/exe", Script {})
  plan = Plan { rate: 0, cap: 1_000_000 * units_per_busy_ms, reserve: 0 }
  opening = Account { plan, balance: spare_ms * units_per_busy_ms, meter: procfs.read_meter() }
  io.make_folders("state")
  store.change_setup("state", _ => Setup { opening, marks: [:name("backup")] })
}

fn during_run(scene: fn()) {
  sim.set_max_delay(0ms)  // A round takes no time, so that the times are exact.
  _ = tasks.all(
    () => run("state", 1s),
    () => {
      scene()
      Signals.after(0s, :term)
    },
  )
}

fn pass(time: Duration) { _ = tasks.sleep(time) }

fn sent() -> Text {
  ProcessControl.sent_signals.map(signal => "{signal.what.name} {signal.pid}").join(", ")
}

test "a job that takes every processor runs for the whole turns that are paid for, and no longer" {
  (spare_ms, turns) = each((1999, 0), (2000, 1), (7999, 3))
  set_up(spare_ms)
  during_run(() => {
    var ran_ms = 0
    pass(50ms)
    while sent() == "" {
      ran_ms += 100
      expect ran_ms <= turns * 1000
      set_counters(ran_ms, 2 * ran_ms)
      show(process(31, 1, "backup", 2 * ran_ms))
      pass(100ms)
    }

    expect ran_ms == turns * 1000
  })

  expect sent() == "stop 31, cont 31"
}

test "a paused job is resumed at the first round that has credits for it" {
  set_up(0)
  during_run(() => {
    pass(500ms)
    set_up(10_000) catch e { panic("{e}") }
    pass(400ms)
    expect sent() == "stop 31"
    pass(200ms)
    expect sent() == "stop 31, cont 31"
  })
}
