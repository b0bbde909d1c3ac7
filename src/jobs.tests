import ./machines { id_of, process, snapshot_of }

const own = Own { pid: 12, watchdog_pid: 13 }

fn server() -> Snapshot {
  snapshot_of([
    process(1, 0, "init"),
    process(10, 1, "sshd"),
    process(11, 10, "sh"),
    process(12, 11, "credits"),
    process(13, 12, "credits"),
    process(14, 11, "vim"),
    process(20, 1, "web"),
    process(30, 1, "cron"),
    process(31, 30, "backup"),
    process(32, 31, "tar"),
    process(33, 32, "gzip"),
    process(40, 1, "backup-server"),
  ])
}

fn pids(snapshot: Snapshot, marks: [Mark]) -> List<Int> {
  find(snapshot, marks, own).map(job => Int(job.id.pid))
}

test "a mark covers a process and its descendants, and nothing else" {
  expect pids(server(), []) == []
  expect pids(server(), [:name("backup")]) == [31, 32, 33]
  expect pids(server(), [:process("first", id_of(32))]) == [32, 33]
  expect pids(server(), [:name("gzip"), :name("backup")]) == [31, 32, 33]
}

test "a process whose name isn't known is a job only by its pid or its ancestors" {
  var snapshot = server()
  snapshot.by_pid[32].name = none
  expect pids(snapshot, [:name(each("tar", ""))]) == []
  expect pids(snapshot, [:process("first", id_of(32))]) == [32, 33]
  expect pids(snapshot, [:name("backup")]) == [31, 32, 33]
}

test "a mark on a pid doesn't pass to the pid's next owner" {
  expect pids(server(), [:process("first", ProcessId { pid: 20, started: 99 })]) == []
  expect pids(server(), [:process("an earlier boot", id_of(20))]) == []
}

test "a mark on init, on this program or on what started it is ignored" {
  expect pids(server(), [:name(each("init", "sshd", "sh", "credits"))]) == []
}

test "of the run's children, only the watchdog is never a job" {
  var snapshot = server()
  snapshot.by_pid[15] = process(15, 12, "reindex")
  snapshot.by_pid[16] = process(16, 15, "sort")
  expect pids(snapshot, [:name("reindex"), :process("first", id_of(13))]) == [15, 16]

  // A mark on the run or above it still reaches nothing.
  expect pids(snapshot, [:name(each("init", "sh", "credits"))]) == []
}

test "a job that took a dead parent's pid doesn't adopt its children" {
  young = Process { ..process(50, 1, "backup"), id: ProcessId { pid: 50, started: 101 } }
  expect pids(snapshot_of([young, process(51, 50, "web")]), [:name("backup")]) == [50]
}

test "parents that form a loop don't hang the search" {
  looped = [process(5, 6, "a"), process(6, 5, "b"), process(12, 7, "c"), process(7, 12, "d")]
  expect pids(snapshot_of(looped), [:name("backup")]) == []
}

test "in any tree, the jobs are those that a mark reaches from above" (tree: List<(u8, Bool)>) {
  var all: List<Process> = [process(100, 0, "web")]
  var expected = List<Int>()
  for (choice, is_marked) in tree {
    pid = 100 + all.size
    parent = 100 + choice % all.size
    all.push(process(pid, parent, if is_marked { "backup" } else { "web" }))
    if is_marked or expected.has(parent) { expected.push(pid) }
  }

  expect pids(snapshot_of(all.reversed()), [:name("backup")]).sorted() == expected
}
