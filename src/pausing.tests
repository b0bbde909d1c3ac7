import sim
import system { FakeDisk, FakeLog }
import unix { FakeProcess }
import ./machines { InFakes, Kernel, Remains, end, id_of, process, sent, show, stopped }

with Fs, Disk, FileInfo, FileControl = FakeDisk.new(),
  ProcessControl = FakeProcess { live_pids: [30, 31, 32] },
  Log = FakeLog.new(),
  Kernel = InFakes {}

fn backup() -> List<Process> { [process(31, 30, "backup"), process(32, 31, "gzip")] }

fn new_pauser(boot: Str = "first") -> Pauser { Pauser.recover("state", boot) }

fn recover_and_resume(boot: Str = "first") {
  var pauser = new_pauser(boot)
  pauser.resume_all()
}

test "parents are paused first and resumed last, and each just once" {
  var pauser = new_pauser()
  pauser.pause_only(backup())
  pauser.pause_only(backup().map(stopped))
  pauser.resume_all()
  recover_and_resume()
  expect sent() == "stop 31, stop 32, cont 32, cont 31"
}

test "a process that's no longer a job is resumed, and one that was woken is paused again" {
  var pauser = new_pauser()
  pauser.pause_only(backup())
  pauser.pause_only([backup()[0]])
  expect sent() == "stop 31, stop 32, cont 32, stop 31"
}

test "a job that ends during a pause doesn't have the list saved at every round" {
  var pauser = new_pauser()
  pauser.pause_only(backup())
  Fs.free_bytes = 0
  pauser.pause_only([stopped(backup()[0]), Process { ..backup()[1], has_ended: true }])
  expect sent() == "stop 31, stop 32"
}

test "a job that someone else stopped is left alone" {
  var pauser = new_pauser()
  pauser.pause_only(backup().map(stopped))
  pauser.resume_all()
  expect sent() == ""
}

test "a wrapper that stopped itself along with its job is woken with it" {
  var pauser = new_pauser()
  pauser.pause_only([backup()[0]])
  show(stopped(process(30, 1, "su")))
  show(backup()[0])
  pauser.resume_all()
  expect sent() == "stop 31, cont 31, cont 30"
}

test "a stopped job that has to wait isn't woken with its child, and isn't forgotten" {
  var pauser = new_pauser()
  pauser.pause_only([backup()[1]])
  family = [process(30, 1, "nightly")] + backup()
  for job in family { show(stopped(job)) }

  waiting = each(1, 2)
  for _ in 0..2 { pauser.pause_only(family.first_items(waiting).map(stopped)) }
  expect sent().contains("cont 32") and sent().contains("cont 31") == (waiting == 1)
  expect not sent().contains("cont 30")
  if each(false, true) { pauser.resume_all() } else { recover_and_resume() }
  expect sent().contains("cont 31") and sent().ends_with("cont 30")
}

test "whatever becomes of a job, just the ancestors that stopped along with it are woken" {
  had_ended = each(false, true)
  remains = each<Remains?>(none, :zombie, :next_owner)  // With none, it's left as it was paused.
  stopped_above = each(0..=2)
  job = process(32, 31, "backup")
  if had_ended { end(job, :zombie) } else { show(job) }
  var pauser = new_pauser()
  pauser.pause_only([procfs.read_process(32) else panic("it's in /proc")])

  for at, above in [process(31, 30, "su"), process(30, 1, "sudo")] {
    show(Process { ..above, is_stopped: at < stopped_above })
  }

  if remains is some(left) { end(job, left) }
  if each(false, true) { pauser.resume_all() } else { recover_and_resume() }

  // If we never paused their child, then someone else has stopped them.
  woken = if had_ended or remains == :next_owner { 0 } else { stopped_above }
  expect sent().contains("cont 31") == (woken >= 1) and sent().contains("cont 30") == (woken == 2)
}

test "after a crash the jobs are resumed, but after a reboot their pids are left alone" {
  var crashed = new_pauser()
  crashed.pause_only(backup())
  (boot, then) = each(("first", ", cont 32, cont 31"), ("second", ""))
  recover_and_resume(boot)
  expect sent() == "stop 31, stop 32{then}"
}

test "on a full disk nothing is paused, and what was paused is still resumed" {
  var pauser = new_pauser()
  pauser.pause_only([backup()[0]])
  Fs.free_bytes = 0
  expect pauser.pause_only(backup()) fails io.Error { reason: :full, .. }
  expect pauser.resume_all() fails io.Error { reason: :full, .. }
  expect sent() == "stop 31, cont 31"
}

test "a job that can't be resumed stays on the list, and doesn't hold up the others" {
  var pauser = new_pauser()
  pauser.pause_only(backup())
  ProcessControl.signal_exact.answer_next(:failed(:other))
  expect pauser.resume_all() fails error.Error { .. }
  expect sent() == "stop 31, stop 32, cont 31"
  recover_and_resume()
  expect sent().ends_with("cont 32, cont 31")
}

test "another user's process is reported, and the rest are paused" {
  var pauser = new_pauser()
  ProcessControl.signal_exact.answer_next(:failed(:denied))
  pauser.pause_only(backup())
  expect sent() == "stop 32"
  expect Log.lines == ["not allowed to pause backup (31), so it counts as foreground"]
  expect not pauser.can_pause(id_of(31)) and pauser.can_pause(id_of(32))
}

test "another user's stopped wrapper that has to wait doesn't end the run" {
  var pauser = new_pauser()
  pauser.pause_only([backup()[0]])
  sudo = stopped(process(30, 1, "sudo"))
  show(sudo)
  show(backup()[0])
  ProcessControl.signal_exact.answer_next(:done)
  ProcessControl.signal_exact.answer_next(:failed(:denied))
  pauser.pause_only([sudo])
  expect not pauser.can_pause(sudo.id) and Log.lines.size == 1
  pauser.resume_all()
  expect new_pauser().held == []
}

test "a user who may not resume a paused job doesn't take it off the list" {
  var as_root = new_pauser()
  as_root.pause_only([backup()[0]])
  show(stopped(backup()[0]))
  ProcessControl.signal_exact.answer_next(:failed(:denied))
  expect recover_and_resume() fails error.Error { .. }
  recover_and_resume()
  expect sent() == "stop 31, cont 31"
}

test "another user's process that was never paused comes off the list" {
  var pauser = new_pauser()
  ProcessControl.signal_exact.answer_next(:failed(:denied))
  pauser.pause_only([backup()[0]])

  // Either this run knows that it was refused, or the next one sees that it's running.
  has_crashed = each(false, true)
  if has_crashed { pauser = new_pauser() }
  show(Process { ..backup()[0], is_stopped: not has_crashed })
  ProcessControl.signal_exact.answer_next(:failed(:denied))
  pauser.resume_all()
  expect new_pauser().held == []
}

fn is_left_paused(pid: Int) -> Bool {
  ProcessControl.sent_signals.last_where(signal => signal.pid == pid)?.what == :stop
}

type Rounds = List<[Bool; 3]> where it.size <= 5

test "whatever crashes or fails as the jobs come and go, one resume wakes them all" (
  rounds: Rounds,
) {
  pids = [30, 31, 32]
  simulate(() => sim.with_crashes(() => {
    var pauser = new_pauser() catch _ { return }
    for is_job in rounds {
      jobs = pids.filter(pid => is_job[pid - 30]).map(pid => {
        Process { ..process(pid, 1, "backup"), is_stopped: is_left_paused(pid) }
      })

      pauser.pause_only(jobs) catch _ {}
    }
  }))

  recover_and_resume()
  expect not pids.any(pid => is_left_paused(pid))
}
