// Announcing a rush with `expect`, and what jobs then leave for it.
import server/scenarios { CommandResult, read_file, run_command, write_file }
import ../machines { InScenario, Kernel }
import ../main {
  enter, expect_spare, learn_steady_day, on_new_server, on_steady_day, refused, set_clock,
  setup_file, shown_after,
}
import ./workload { Workload, start_run }

with scenarios, Kernel = InScenario {}

const launch = "expect 54 --from 2027-01-09T18:00 --hours 3"
const launch_line = "Expected 54.00 an hour for 3 hours from 2027-01-09 18:00 UTC"

fn expected_line() -> Text? {
  copy run_command("status").stdout.lines().first_where(line => line.starts_with("Expected"))
}

// The Foreground of the rows for these full hours.
fn foreground_at(hours: [Int]) -> List<Text> {
  shown = run_command("status").stdout
  hours.map(hour => {
    row = shown.cut_text("\n{hour.zero_pad(2)}:00 ").1 else panic("each hour has a row")
    copy row.trim_start().cut(' ').0
  })
}

test "an announcement is shown above Spare, is kept by other commands, and can be cleared" {
  on_steady_day(() => {
    before = run_command("status")
    expect run_command(launch) == CommandResult {}
    expect run_command("status").stdout.contains("\n{launch_line}\nSpare ")
    enter(["set --reserve 10", "mark backup --daily 1", "unmark backup"])
    expect expected_line() == launch_line
    for _ in 0..2 {
      expect run_command("expect --clear") == CommandResult {}
      expect run_command("status") == before
    }
  })
}

test "an announcement may be made, and is shown, until its last hour ends" {
  on_steady_day(() => {
    set_clock(21h - 1ms)
    enter([launch])
    expect expected_line() == launch_line
    set_clock(21h)
    expect expected_line() is none
    expect run_command(launch) == refused("those hours have all passed")
  })
}

test "a refused announcement changes nothing" {
  on_steady_day(() => {
    enter([launch])
    before = (read_file(setup_file), run_command("status"))
    for mistake in [
      "",
      "54",
      "--from 2027-01-09T18:00",
      "54 --from 2027-01-09T18:30",
      "54 --from 2027-02-30T18:00",
      "54.001 --from 2027-01-09T18:00",
      "-1 --from 2027-01-09T18:00",
      "10000.01 --from 2027-01-09T18:00",
      "54 55 --from 2027-01-09T18:00",
      "54 --from 2027-01-09T18:00 --hours 49",
      "54 --from 2027-01-09T18:00 --hours 0",
      "54 --from 2027-01-09T18:00 --hours 1.5",
      "54 --clear",
      "54 --from 2027-01-09T18:00 --clear",
      "--clear --from 2027-01-09T18:00",
      "--clear --hours 1",
    ] {
      expect run_command("expect {mistake}").exit_code == 2
    }

    for start in ["2027-01-09T09:00", "0000-01-01T00:00"] {
      expect run_command("expect 54 --from {start} --hours 3")
        == refused("those hours have all passed")
    }

    expect (read_file(setup_file), run_command("status")) == before
  })
}

test "before the first figures, nothing can be announced and there's nothing to clear" {
  on_new_server(() => {
    set_clock(12h)
    expect run_command(launch)
      == refused("first enter the figures, as in: credits set --rate 12 --cap 288 --balance 100")
    expect run_command("expect --clear") == CommandResult {}
    expect read_file(setup_file) is none
    write_file(setup_file, "[")
    expect run_command("expect --clear").exit_code == 1 and read_file(setup_file) == "["
  })
}

test "status copes with the smallest, the largest and the latest announcement" {
  on_steady_day(() => {
    (rate, date) = (each(0, 10_000), each("2027-01-08", "9999-12-31"))
    enter(["expect {rate} --from {date}T23:00 --hours 48"])
    expect expected_line() == "Expected {rate}.00 an hour for 48 hours from {date} 23:00 UTC"
  })
}

test "status allows for the launch, until another announcement replaces it" {
  on_steady_day(() => {
    expect_spare("190.00", none)
    enter([launch])
    expect_spare("82.00", none)
    expect run_command("status").stdout.contains("\nLowest   92.00 at Sat 21:00 UTC\n")
    expect foreground_at([18, 19, 20, 21, 22]) == ["9.00", "54.00", "54.00", "54.00", "9.00"]

    enter(["expect 30 --from 2027-01-09T15:00"])
    expect expected_line() == "Expected 30.00 an hour for 1 hour from 2027-01-09 15:00 UTC"
    expect_spare("181.00", none)
    expect foreground_at([16, 19]) == ["30.00", "9.00"]
  })
}

test "only what's left of the launch is expected, and not again on Sunday" {
  on_steady_day(() => {
    enter([launch])
    set_clock(20h)
    enter(["set --balance 60"])
    expect expected_line() == launch_line
    expect_spare("8.00", none)
    expect foreground_at([21, 19, 20]) == ["54.00", "9.00", "9.00"]

    set_clock(21h)
    enter(["set --balance 60"])
    expect expected_line() is none
    expect_spare("50.00", none)
  })
}

test "jobs leave the credits for a launch tomorrow evening, though the chart ends before it" {
  on_steady_day(() => {
    enter(["mark backup.sh --daily 10"])
    expect_spare("190.00", "180.00")
    enter(["expect 54 --from 2027-01-10T18:00 --hours 3"])
    expect_spare("154.00", "144.00")
    expect foreground_at(List.filled_by(24, hour => hour)).all(used => used == "9.00")
    shown = run_command("status").stdout
    expect shown.contains("\nnow                 200.00      46.00  ")
    expect shown.contains("\nLowest   200.00 at Sat 12:00 UTC\n")
    expect shown.lines().count(line => line.contains(":00  ")) == 24

    enter(["expect 15 --from 2027-01-09T12:00 --hours 48"])
    expect_spare("46.00", "36.00")
  })
}

test "a launch counts from seven days ahead, or eight for jobs with no allowance left" {
  on_steady_day(() => {
    learn_steady_day(12m / 4)
    (from, spare, others) = each(
      ("2027-01-16T09:00", "64.00", "54.00"),
      ("2027-01-16T12:00", "179.50", "54.00"),
      ("2027-01-16T13:00", "190.00", "54.00"),
      ("2027-01-17T12:00", "190.00", "169.50"),
      ("2027-01-17T13:00", "190.00", "180.00"),
      ("9999-01-01T00:00", "190.00", "180.00"),
    )

    enter(["mark backup.sh --daily 10", "expect 54 --from {from} --hours 3"])
    expect_spare(spare, others)
  })
}

test "a run pauses a job for the launch, even after a restart, and resumes it once that's cleared" {
  on_steady_day(() => {
    scenarios.main_host().set_clock_speed(100)
    enter(["set --balance 100", "mark crawl.py --daily {each(0, 10)}"])
    var load = Workload {}, watcher = start_run()
    load.start("crawl.py")
    expect load.work(3s) == [0.05]
    enter([launch])
    expect load.work(3s) == [0.0]
    expect shown_after("Spare    ") == 0.0
    expect run_command("status").stdout.contains("UTC: the credits run out even without jobs\n")

    watcher.signal(each(:term, :kill))
    expect watcher.wait_for_exit(1s) is not none
    watcher = start_run()
    expect load.work(3s) == [0.0]
    enter(["expect --clear"])
    expect load.work(3s) == [0.05] and expected_line() is none
  })
}

test "other jobs wait for a launch tomorrow evening, while one with an allowance runs" {
  on_steady_day(() => {
    scenarios.main_host().set_clock_speed(100)
    enter(["set --balance 50", "mark crawl.py", "mark backup.sh --daily 10"])
    var load = Workload {}
    _watcher = start_run()
    load.start("crawl.py")
    load.start("backup.sh")
    expect load.work(3s) == [0.05, 0.05]
    enter(["expect 54 --from 2027-01-10T18:00 --hours 3"])
    expect load.work(3s) == [0.0, 0.05]
  })
}
