import system { FakeDisk }
import ./machines { process, stat_line }

with Fs, Disk, FileInfo, FileControl = FakeDisk.new()

fn start(started: Process) {
  Fs.write_file("/proc/{started.id.pid}/stat", stat_line(started))
  Fs.write_file("/proc/loadavg", "0.00 0.00 0.00 1/90 {started.id.pid}\n")
}

fn new_lookout() -> Lookout {
  start(process(500, 1, "web"))
  Lookout()
}

fn Lookout.sees_backup(edit self) -> Bool { @glance(seen => seen.name == "backup") }

test "a new job is sighted until it's paused, and no other process is" {
  var lookout = new_lookout()
  start(process(501, 1, "web"))
  expect not lookout.sees_backup()
  start(process(502, 1, "backup"))
  start(process(510, 1, "web"))
  expect lookout.sees_backup()
  Fs.write_file("/proc/502/stat", stat_line(Process {
    ..process(502, 1, "backup"),
    is_stopped: true,
  }))

  expect not lookout.sees_backup()
}

test "a process is watched for four glances, in case it becomes a job" {
  var lookout = new_lookout()
  start(process(501, 1, "cron"))
  glances = each(0..6)
  for _ in 0..glances { expect not lookout.sees_backup() }
  start(process(501, 1, "backup"))
  expect lookout.sees_backup() == (glances < 4)
}

test "when pids wrap around or leap, it calls for one full look and watches the latest" {
  var lookout = new_lookout()
  pid = each(2, 300, 757, 1 << 22)
  start(process(pid, 1, "cron"))
  expect lookout.sees_backup()
  expect not lookout.sees_backup()
  start(process(pid, 1, "backup"))
  expect lookout.sees_backup()
}
