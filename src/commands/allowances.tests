// Allowances: what `status` says of them, and how a run shares the credits out.
import server/scenarios { move_clock, read_file, run_command, wait, write_file }
import ../machines { InScenario, Kernel, Remains, boot, end, process }
import ../main {
  enter, expect_spare, history_file, learn_steady_day, on_new_server, on_server, setup_file,
  shown_after, status_line,
}
import ./workload { Workload, is_paused, start_run }

with scenarios, Kernel = InScenario {}

fn with_allowances(figures: Str, scene: fn()) {
  on_new_server(() => {
    enter([
      "set --reserve 10 {figures}",
      "mark backup.sh --daily 10",
      "mark report.py --daily 5",
      "mark crawl.py",
    ])
    scene()
  })
}

const backup_paused = "backup.sh: 1 process, 1 paused, used "

type Relief = midnight | larger_allowance | larger_balance

test "an allowance is checked as a balance is, but may exceed the cap" {
  on_server(() => {
    expect run_command("mark backup --daily 1000000").stdout
      == "Marked   backup: 2 processes, 0 paused\n"
    before = read_file(setup_file)
    for figure in ["-1", "0.0000001", "1000001", "x"] {
      expect run_command("mark a --daily {figure}").exit_code == 2
    }

    expect run_command("unmark backup --daily 1").exit_code == 2
    expect read_file(setup_file) == before
  })
}

test "status shows what the allowances leave for other jobs" {
  with_allowances("--rate 0 --cap 100 --balance 30", () => {
    shown = run_command("status").stdout
    expect shown.contains("Marked   backup.sh: no process now, used 0.00 of 10.00 today\n")
    expect shown.contains("Marked   crawl.py: no process now, used 0.00 today\n")
    expect_spare("20.00", "5.00")
    enter(["mark backup.sh"])
    expect run_command("status").stdout == shown
    enter(["mark backup.sh --daily 0"])
    expect_spare("20.00", "15.00")
    enter(["unmark report.py"])
    expect_spare("20.00", none)
  })
}

test "other jobs go by a forecast that's a day longer" {
  with_allowances("--rate 1 --cap 288 --balance 244", () => {
    move_clock(12h - Duration.from_ms(Clock.now().ms() % 24h.ms()))
    expect_spare("65.75", "26.75")
    enter(["set --balance 204"])
    expect_spare("25.75", "0.00")
  })
}

test "files from before allowances open, and a pid's allowance ends with its process" {
  on_new_server(() => {
    account = `{"plan":{"rate":0,"cap":36000000000,"reserve":3600000000},"balance":10800000000,`
      + `"meter":{"boot":"first","uptime_ms":3600000,"busy_ms":0}}`
    slots = List.filled(96, `{"earlier":[]}`).join(",")
    write_file(setup_file, `{"opening":` + account + `,"marks":[{"name":"crawl.py"}]}`)
    write_file(
      history_file,
      `{"opening":` + account + `,"account":` + account + `,"daily":{"slots":[` + slots + "]}}",
    )
    expect status_line(3) == "Marked   crawl.py: no process now, used 0.00 today"
    expect_spare("20.00", none)
    enter(["mark --pid 32 --daily 5"])
    expect_spare("20.00", "15.00")

    has_rebooted = each(false, true)
    if has_rebooted { boot("second", 1h) } else { end(process(32, 31, "gzip"), each(Remains.all)) }
    expect_spare("20.00", none)
  })
}

test "a crawler leaves the allowances, and each job then gets its own" {
  set_time_limit(120s)
  with_allowances("--rate 0 --cap 100 --balance 30", () => {
    var load = Workload {}
    _watcher = start_run()
    load.start("crawl.py")
    load.expect_shares(6m, [5.0])
    expect 25.0 <= shown_after("Balance  ") <= 25.1
    load.start("backup.sh")
    load.expect_shares(11m, [0.0, 10.0])
    expect (shown_after("Balance  ") - 15.0).abs() <= 0.1
    load.start("report.py")
    load.expect_shares(6m, [0.0, 0.0, 5.0])
    expect 10.0 <= shown_after("Balance  ") <= 10.1
  })
}

test "a used allowance stays used, until midnight or more credits" {
  set_time_limit(120s)
  with_allowances("--rate 0 --cap 100 --balance 22", () => {
    var load = Workload {}, watcher = start_run()
    load.start("backup.sh")
    load.expect_shares(10m + 5s, [10.0])
    enter(["set --balance 18"])
    watcher.signal(:term)
    expect watcher.wait_for_exit(1s) == 0
    watcher = start_run()
    load.expect_shares(5s, [0.0])
    enter(["set --balance 18"])
    load.expect_shares(5s, [0.0])
    enter(["unmark backup.sh"])
    wait(2s)
    enter(["mark backup.sh --daily 10"])
    wait(2s)
    load.expect_shares(5s, [0.0])
    match each(Relief.all) {
      :midnight => {
        move_clock(24h - 10s - Duration.from_ms(Clock.now().ms() % 24h.ms()))
        load.expect_shares(9s, [0.0])
        wait(2s)
        expect shown_after("paused, used ") == 0.0
        load.expect_shares(1m, [1.0])
      }
      :larger_allowance => {
        enter(["mark backup.sh --daily 12"])
        load.expect_shares(3m, [2.0])
      }
      :larger_balance => {
        enter(["set --balance 30"])
        load.expect_shares(6m, [5.0])
        expect (shown_after(backup_paused) - 15.0).abs() <= 0.1
        expect status_line(5).ends_with(" of 10.00 today")
      }
    }
  })
}

test "an allowance never reaches into the reserve" {
  with_allowances("--rate 0 --cap 100 --balance 10", () => {
    var load = Workload {}
    _watcher = start_run()
    load.start("backup.sh")
    load.expect_shares(5s, [0.0])
    enter(["set --balance 12"])
    load.expect_shares(3m, [2.0])
    expect is_paused(load.jobs[0]) and shown_after("Balance  ") >= 10.0
  })
}

test "only jobs with allowance left get what the eighth day may need" {
  with_allowances("--rate 1 --cap 288 --balance 204", () => {
    move_clock(12h - Duration.from_ms(Clock.now().ms() % 24h.ms()))
    var load = Workload {}
    _watcher = start_run()
    load.start("crawl.py")
    load.start("backup.sh")
    load.expect_shares(30s, [0.0, 0.5])
    enter(["mark backup.sh --daily 0", "mark report.py --daily 0"])
    load.expect_shares(30s, [0.5, 0.5])
  })
}

test "other jobs get what would overflow, until a job with an allowance needs it" {
  set_time_limit(120s)
  with_allowances("--rate 12 --cap 20 --balance 20", () => {
    learn_steady_day(0s)
    expect_spare("10.00", "0.00")
    var load = Workload {}, got = 0.0
    _watcher = start_run()
    load.start("crawl.py")
    for _ in 0..50 {
      got += load.work(12s)[0]
      expect shown_after("Balance  ") > 19.9
    }

    expect (got - 2.0).abs() <= 0.1
    load.start("backup.sh")
    _ = load.work(3s)
    load.expect_shares(9m + 55s, [0.0, 9.92])
    load.expect_shares(30s, [0.0, 0.04])
    expect is_paused(load.jobs[1])
  })
}
