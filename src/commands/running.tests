// Starting and ending a run, and `resume`. runner.tests has what a run pauses, and when.
import server/scenarios {
  CommandResult, read_file, run_command, set_disk_fault, start_command, wait, write_file,
}
import ../machines { InScenario, Kernel, end, process, set_counters, show, stopped }
import ../main {
  enter, expect_spare, history_file, learn_steady_day, on_new_server, on_server, paused_file,
  refused, status_line,
}
import ../processes { Process }
import ./workload { is_paused, start_run }

with scenarios, Kernel = InScenario {}

const nothing_spare = "set --rate 0 --cap 100 --balance 10 --reserve 10"

// Every server has this process.
fn backup() -> Process { process(31, 1, "backup") }

test "run learns as it watches, keeps that when it ends, and runs only once" {
  on_server(() => {
    watcher = start_command("run --interval 20s")
    for minute in 1..=8 {
      wait(1m)
      set_counters(1h + 1m * minute, 30s * minute)
    }

    expect run_command("run") == refused("`credits run` is running")
    expect status_line(4) == "Learned  1% of the day, and `credits run` is watching"
    watcher.signal(:term)
    expect watcher.wait_for_exit(1s) == 0
    expect status_line(0) == "Balance  97.60 of 288.00 credits"
    expect status_line(4) == "Learned  1% of the day, and `credits run` ISN'T RUNNING"
  })
}

test "an interval is from 100ms to 1m" {
  on_server(() => {
    outcome = run_command("run --interval {each("99ms", "61s")}")
    expect outcome.exit_code == 2 and outcome.stderr.contains("--interval must be 100ms to 1m")
  })
}

test "a reserve that equals the cap leaves jobs nothing, not even overflow" {
  on_new_server(() => {
    (reserve, spare, has_to_wait) = each((100, "0.00", true), (99, "1.00", false))
    enter(["set --rate 12 --cap 100 --balance 100 --reserve {reserve}", "mark backup"])
    learn_steady_day(0s)
    expect_spare(spare, none)
    watcher = start_run()
    for second in 1..=5 {
      expect is_paused(backup()) == has_to_wait
      set_counters(1h + 1s * second, 0s)
      wait(1s)
    }

    expect watcher.exit_code() is none
  })
}

test "a slow save doesn't make a turn longer" {
  on_server(() => {
    expect run_command("set --rate 0") == CommandResult {}
    expect run_command("mark backup").exit_code == 0
    _watcher = start_command("run --interval 20s")

    // The credits run out at 110s. At 120s, the turn ends and a save is due.
    wait(110s)
    set_disk_fault(:slow(5s))
    set_counters(2h, 2h)
    wait(12s)
    expect read_file(paused_file)?.contains(`"pid":31`) == true
    wait(10s)
    set_disk_fault(:ok)
    expect read_file(history_file)?.contains(`"busy_ms":7200000`) == true
  })
}

test "a run tells once of a job that's marked by its pid and is killed during a pause" {
  on_new_server(() => {
    end(process(32, 31, "gzip"), :nothing)
    enter([nothing_spare, "mark --pid 31"])
    watcher = start_run()
    expect is_paused(backup())
    show(stopped(backup()))
    wait(1s)
    end(backup(), :nothing)
    wait(5s)
    expect watcher.stderr() == "credits: a job marked pid 31 ended while paused\n"
    expect watcher.exit_code() is none
    expect status_line(3) == "Marked   pid 31: no process now, used 0.00 today"
  })
}

test "resume is refused during a run, and leaves its jobs paused" {
  on_new_server(() => {
    enter([nothing_spare, "mark backup"])
    watcher = start_run()
    expect is_paused(backup())
    show(stopped(backup()))
    expect run_command("resume") == refused("`credits run` is running")
    for _ in 0..2 {
      expect is_paused(backup()) and watcher.exit_code() is none
      wait(2s)
    }
  })
}

test "resume tells of a listed job that has ended, and takes it off the list" {
  on_server(() => {
    write_file(paused_file, `{"ids":[{"pid":31,"started":100},{"pid":33,"started":100}]}`)
    expect run_command("resume") == CommandResult {
      stderr: "credits: process 33 has ended, and an earlier run may have left it paused\n",
    }

    expect run_command("resume") == CommandResult {}
  })
}
