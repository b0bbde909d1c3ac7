import system { FakeDisk }
import unix { FakeProcess, ProcessControl }
import ./machines { InFakes, Kernel, boot, process, show, show_program, stat_line }

with Fs, Disk, FileInfo, FileControl = FakeDisk.new(),
  ProcessControl = FakeProcess {},
  Kernel = InFakes {}

test parse_uptime {
  "61.25 197.35\n" => 61_250
  "-1.00 0.00\n"   => none
  ""               => none
}

test parse_busy {
  "cpu  1 2 4 8 16 32 64 128 256 512\ncpu0 1 1 1 1 1 1 1 1 1 1\n" => 1030
  "cpu  1 2 4 8\n"                         => none
  "cpu  9223372036854775807 1 0 0 0 0 0\n" => none
  ""                                       => none
}

test parse_processors {
  "cpu  1\ncpu0 1\ncpu1 1\nintr 5\n" => 2
  "cpu  1\n"                         => none
}

test parse_latest_pid {
  "1.48 0.85 0.33 2/154 3954\n"  => 3954
  "0.00 0.00 0.00 0/0 0\n"       => 0
  "0.00 0.00 0.00 0/0 4194305\n" => none
  "1.48 0.85 0.33 2/154\n"       => none
}

test "a real line from the kernel is understood" {
  line = "1974 (cat) T 1949 1949 1420 0 -1 4194304 101 0 0 0 1 2 4 8 20 0 1 0 6125 3133440 409\n"
  expect parse_entry(1974, line)?.process == Process {
    id: ProcessId { pid: 1974, started: 6125 },
    parent_pid: 1949,
    name: "cat",
    is_stopped: true,
    own_ms: 30,
    reaped_ms: 120,
  }

  expect parse_entry(1974, "1974 (cat) R 1949") is none
}

test "a process has ended only once all its threads have" {
  threads = each(1, 2)
  line = "1974 (cat) Z 1949 1949 1420 0 -1 4227084 101 0 0 0 1 2 4 8 20 0 {threads} 0 6125 0 0\n"
  expect parse_entry(1974, line)?.process.has_ended == (threads == 1)
}

test "a name can't pass for the fields after it" {
  tricky = process(7, 3, each("a) S 99 (b", ")", "", "two\nlines"))
  expect parse_entry(7, stat_line(tricky))?.process == tricky
}

test "a snapshot leaves out kernel threads, and processes that are gone or hidden" {
  boot("first")
  show(process(1, 0, "init"))
  Fs.write_file("/proc/2/stat", stat_line(process(2, 0, "kthreadd")).replace("4194304", "2129984"))
  Fs.write_file("/proc/3/cmdline", "")
  show(process(4, 1, "secret"))
  show_program(process(5, 1, "backup-database-nightly"), "backup-database-nightly")
  Fs.denied = ["/proc/4/stat"]
  expect read_snapshot().by_pid.values()
    == [process(1, 0, "init"), process(5, 1, "backup-database-nightly")]
}

test "a program whose first thread has ended has no arguments, but isn't about to be a script" {
  state = each("R", "Z")
  boot("first")
  show_program(process(3, 1, "bash"), "bash|", group: 3, session: 3)
  line = "7 (backup) {state} 3 7 3 0 -1 4227084 101 0 0 0 1 2 4 8 20 0 2 0 6125 0 0\n"
  Fs.write_file("/proc/7/stat", line)
  Fs.write_file("/proc/7/cmdline", "")
  snapshot = read_snapshot()
  expect snapshot.is_supervised_script(snapshot.by_pid[7]) == (state == "R")
}
