import system { FakeDisk }
import unix { FakeProcess, ProcessControl }
import ./machines { InFakes, Kernel, process, show, start, stopped }

with Fs, Disk, FileInfo, FileControl = FakeDisk.new(),
  ProcessControl = FakeProcess {},
  Kernel = InFakes {}

fn new_lookout() -> Lookout {
  start(process(500, 1, "web"))
  Lookout()
}

fn Lookout.sees_backup(edit self) -> Bool { @glance(seen => seen.name == "backup") }

test "a new job is sighted until it's paused, and no other process is" {
  var lookout = new_lookout()
  start(process(501, 1, "web"))
  expect not lookout.sees_backup()
  start(process(502, 1, "backup"))
  start(process(510, 1, "web"))
  expect lookout.sees_backup()
  show(stopped(process(502, 1, "backup")))
  expect not lookout.sees_backup()
}

test "a process is watched for four glances, in case it becomes a job" {
  var lookout = new_lookout()
  start(process(501, 1, "cron"))
  glances = each(0..6)
  for _ in 0..glances { expect not lookout.sees_backup() }
  show(process(501, 1, "backup"))
  expect lookout.sees_backup() == (glances < 4)
}

test "when pids wrap around or leap, it calls for one full look and watches the latest" {
  var lookout = new_lookout()
  pid = each(2, 300, 757, 1 << 22)
  start(process(pid, 1, "cron"))
  expect lookout.sees_backup()
  expect not lookout.sees_backup()
  show(process(pid, 1, "backup"))
  expect lookout.sees_backup()
}
