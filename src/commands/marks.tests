// Marking and unmarking, and each mark's use.
import server/scenarios { CommandResult, move_clock, run_command, start_command, wait }
import ../machines { InScenario, Kernel, process, set_counters, show }
import ../main { enter, on_server, refused, status_line }

with scenarios, Kernel = InScenario {}

fn show_work(backup: Duration, gzip: Duration) {
  set_counters(1h, backup + gzip)
  show(process(31, 1, "backup", backup.ms()))
  show(process(32, 31, "gzip", gzip.ms()))
}

test "marks are added once, kept by set, listed and removed" {
  on_server(() => {
    for _ in 0..2 {
      expect run_command("mark backup").stdout == "Marked   backup: 2 processes, 0 paused\n"
    }

    expect run_command("mark --pid 32").exit_code == 0
    expect run_command("set --balance 5").exit_code == 0
    expect status_line(4) == "Marked   pid 32: 1 process, 0 paused, used 0.00 today"
    expect run_command("unmark backup") == CommandResult {}
    expect run_command("unmark --pid 32") == CommandResult {}
    expect run_command("unmark backup") == refused("that isn't marked")
    expect status_line(3) == "Marked   nothing"
  })
}

test "a name can be marked before it runs, but a pid can't" {
  on_server(() => {
    expect run_command("mark reindex").stdout == "Marked   reindex: no process now\n"
    expect run_command("mark --pid 99") == refused("no process that can be paused has that pid")
    for mistake in ["mark", "mark backup --pid 31", "mark /bin/backup", "mark --pid 0"] {
      expect run_command(mistake).exit_code == 2
    }
  })
}

test "a name with a line break is shown on one line, and can be unmarked" {
  on_server(() => {
    expect run_command("mark 'a\nb'")
      == CommandResult { stdout: "Marked   a\u{FFFD}b: no process now\n" }
    expect status_line(3) == "Marked   a\u{FFFD}b: no process now, used 0.00 today"
    expect run_command("unmark 'a\nb'") == CommandResult {}
    expect status_line(3) == "Marked   nothing"
  })
}

test "a mark's use is kept until the date changes, and only a run adds to it" {
  on_server(() => {
    enter(["set --rate 0", "mark backup", "mark gzip"])
    var watcher = start_command("run --interval 20s")
    wait(30s)
    show_work(1m, 132_590ms)
    wait(1m)
    watcher.signal(each(:term, :kill))
    expect watcher.wait_for_exit(1s) is not none
    expect status_line(3) == "Marked   backup: 2 processes, 0 paused, used 1.00 today"
    expect status_line(4) == "Marked   gzip: 1 process, 0 paused, used 2.20 today"

    show_work(2m, 3m)
    expect run_command("unmark backup").exit_code == 0
    watcher = start_command("run --interval 20s")
    wait(2m)
    enter(["mark backup --daily 3", "mark backup --daily 10.009", "set --balance 90"])

    // Now that the backup has an allowance, its gzip counts under it.
    show_work(2m, 4m)
    wait(2m)
    expect status_line(3) == "Marked   gzip: 1 process, 0 paused, used 2.20 today"
    expect status_line(4) == "Marked   backup: 2 processes, 0 paused, used 2.00 of 10.00 today"
    move_clock(24h)
    expect status_line(4) == "Marked   backup: 2 processes, 0 paused, used 0.00 of 10.00 today"
  })
}
