// Starting and ending a run, and `resume`. runner.tests has what a run pauses, and when.
import server/scenarios {
  CommandResult, read_file, run_command, set_disk_fault, start_command, wait, write_file,
}
import ../machines { InScenario, Kernel, set_counters }
import ../main { history_file, on_server, paused_file, refused, status_line }

with scenarios, Kernel = InScenario {}

test "run learns as it watches, keeps that when it ends, and runs only once" {
  on_server(() => {
    watcher = start_command("run --interval 20s")
    for minute in 1..=8 {
      wait(1m)
      set_counters(1h + 1m * minute, 30s * minute)
    }

    expect run_command("run") == refused("`credits run` is running")
    expect status_line(4) == "Learned  1% of the day, and `credits run` is watching"
    watcher.signal(:term)
    expect watcher.wait_for_exit(1s) == 0
    expect status_line(0) == "Balance  97.60 of 288.00 credits"
    expect status_line(4) == "Learned  1% of the day, and `credits run` ISN'T RUNNING"
  })
}

test "a slow save doesn't make a turn longer" {
  on_server(() => {
    expect run_command("set --rate 0") == CommandResult {}
    expect run_command("mark backup").exit_code == 0
    _watcher = start_command("run --interval 20s")

    // The credits run out at 110s. At 120s, the turn ends and a save is due.
    wait(110s)
    set_disk_fault(:slow(5s))
    set_counters(2h, 2h)
    wait(12s)
    expect read_file(paused_file)?.contains(`"pid":31`) == true
    wait(10s)
    set_disk_fault(:ok)
    expect read_file(history_file)?.contains(`"busy_ms":7200000`) == true
  })
}

test "resume tells of a listed job that has ended, and takes it off the list" {
  on_server(() => {
    write_file(paused_file, `{"ids":[{"pid":31,"started":100},{"pid":33,"started":100}]}`)
    expect run_command("resume") == CommandResult {
      stderr: "credits: process 33 has ended, and an earlier run may have left it paused\n",
    }

    expect run_command("resume") == CommandResult {}
  })
}
