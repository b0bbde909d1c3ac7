// These tests run the real main on a simulated machine, whose /proc is a few plain files.
import exec { Exec, Script }
import json
import server/scenarios {
  CommandResult, check_all_or_nothing, check_concurrent, move_clock, read_file, run_command,
  set_disk_fault, start_command, wait, write_file,
}
import sim
import time
import ./machines { InScenario, Kernel, Remains, boot, end, process, set_counters, show, start }
import ./pattern { Sample, slot_ms, slots_per_day }
import ./processes { Process }

with scenarios, Kernel = InScenario {}

const setup_file = "/state/credits/setup.json"

fn on_new_server(scene: fn()) {
  scenarios.run(main, autostart: false, settings: ["XDG_STATE_HOME=/state"], () => {
    Exec.register("/proc/self/exe", Script {})  // test/pausing.py tries the real watchdog.
    boot("first", 1h)
    for each in [process(1, 0, "init"), process(31, 1, "backup"), process(32, 31, "gzip")] {
      start(each)
    }

    scene()
  })
}

fn on_server(scene: fn()) {
  on_new_server(() => {
    expect run_command("set --rate 12 --cap 288 --balance 100") == CommandResult {}
    scene()
  })
}

fn refused(message: Str) -> CommandResult {
  CommandResult { exit_code: 1, stderr: "credits: {message}\n" }
}

const warned = CommandResult {
  stderr: "credits: the reserve is less than half an hour's earnings, so a rush may run short\n",
}

fn status_line(index: Int) -> Text { copy run_command("status").stdout.lines()[index] }

test "the balance follows measured use" {
  on_server(() => {
    set_counters(3h, 30m)
    expect status_line(0) == "Balance  94.00 of 288.00 credits"
    expect status_line(1) == "Earning  12.00 an hour"
    expect status_line(2) == "Reserve  28.80"
  })
}

test "status projects each hour of the next day, and warns of a shortage" {
  on_server(() => {
    shown = run_command("status").stdout
    expect shown.contains("The rest is a cautious guess: 2 times what the server earns")
    expect shown.contains("Lowest   0.00 at Mon 17:30 UTC: the credits run out even without jobs")
    expect shown.contains("now                 100.00     100.00  █████████████\n")
    expect shown.lines().count(line => line.contains(":00  ")) == 24
  })
}

test "status copes with the smallest and the largest figures" {
  on_new_server(() => {
    amount = each(0, 1_000_000)
    expect run_command("set --rate {each(0, 10_000)} --cap {amount} --balance {amount}").exit_code
      == 0
    set_counters(24h * 30_000, each(0s, 24h * 3_000_000))
    expect run_command("status").exit_code == 0
  })
}

test "a new rate applies from now on, and a lower cap cuts the balance" {
  on_server(() => {
    set_counters(2h, 0s)
    expect run_command("set --rate 81.6") == warned
    set_counters(3h, 0s)
    expect status_line(0) == "Balance  193.60 of 288.00 credits"
    expect run_command("set --cap 144") == warned
    expect status_line(0) == "Balance  144.00 of 144.00 credits"
  })
}

test "set warns whenever it leaves a reserve of less than half an hour's earnings" {
  on_new_server(() => {
    expect run_command("set --rate 12 --cap 59 --balance 0") == warned
    expect run_command("set --reserve 5.99") == warned
    expect status_line(2) == "Reserve  5.99"
    expect run_command("set --balance 60") == refused("the balance can't be above the cap")
    expect run_command("set --reserve 5.999999") == warned
    expect run_command("set --reserve 6") == CommandResult {}
    expect run_command("set --rate 24") == warned
    expect run_command("set --rate 0 --reserve 0") == CommandResult {}
  })
}

test "the first figures have to be complete" {
  on_new_server(() => {
    expect run_command(each("status", "mark backup", "run", "set --rate 12 --cap 288"))
      == refused("first enter the figures, as in: credits set --rate 12 --cap 288 --balance 100")
  })
}

test "impossible figures change nothing" {
  on_server(() => {
    before = read_file(setup_file)
    expect run_command("set --balance 288.000001") == refused("the balance can't be above the cap")
    expect run_command("set --cap 20") == refused("the reserve can't be above the cap")
    for figure in ["--rate -1", "--rate 0.001", "--rate 10001", "--cap 1000001", "--balance x"] {
      expect run_command("set {figure}").exit_code == 2
    }

    expect read_file(setup_file) == before
  })
}

test "a damaged file is reported, and isn't overwritten" {
  on_server(() => {
    write_file(setup_file, "[")
    outcome = run_command("set --rate 12 --cap 288 --balance 100")
    expect outcome.exit_code == 1 and outcome.stderr.contains("is damaged")
    expect read_file(setup_file) == "["
  })
}

test "marks are added once, kept by set, listed and removed" {
  on_server(() => {
    for _ in 0..2 {
      expect run_command("mark backup").stdout == "Marked   backup: 2 processes, 0 paused\n"
    }

    expect run_command("mark --pid 32").exit_code == 0
    expect run_command("set --balance 5").exit_code == 0
    expect status_line(4) == "Marked   pid 32: 1 process, 0 paused, used 0.00 today"
    expect run_command("unmark backup") == CommandResult {}
    expect run_command("unmark --pid 32") == CommandResult {}
    expect run_command("unmark backup") == refused("that isn't marked")
    expect status_line(3) == "Marked   nothing"
  })
}

test "a name can be marked before it runs, but a pid can't" {
  on_server(() => {
    expect run_command("mark reindex").stdout == "Marked   reindex: no process now\n"
    expect run_command("mark --pid 99") == refused("no process that can be paused has that pid")
    for mistake in ["mark", "mark backup --pid 31", "mark /bin/backup", "mark --pid 0"] {
      expect run_command(mistake).exit_code == 2
    }
  })
}

test "an allowance is checked as a balance is, but may exceed the cap" {
  on_server(() => {
    expect run_command("mark backup --daily 1000000").stdout
      == "Marked   backup: 2 processes, 0 paused\n"
    before = read_file(setup_file)
    for figure in ["-1", "0.0000001", "1000001", "x"] {
      expect run_command("mark a --daily {figure}").exit_code == 2
    }

    expect run_command("unmark backup --daily 1").exit_code == 2
    expect read_file(setup_file) == before
  })
}

fn enter(commands: [Str]) {
  for command in commands { expect run_command(command).exit_code == 0 }
}

// What status says from the Spare line up to the Lowest line.
fn spare_lines() -> Text {
  shown = run_command("status").stdout.cut_text("Lowest").0
  "Spare{shown.cut_text("Spare").1 else ""}"
}

fn expect_spare(spare: Str, others: Str?) {
  under = if others is some(amount) {
    "Others   {amount} of that for jobs with no allowance left\n"
  } else {
    ""
  }

  expect spare_lines() == "Spare    {spare} for background jobs now\n{under}"
}

fn with_allowances(figures: Str, scene: fn()) {
  on_new_server(() => {
    enter([
      "set --reserve 10 {figures}",
      "mark backup.sh --daily 10",
      "mark report.py --daily 5",
      "mark crawl.py",
    ])
    scene()
  })
}

test "status shows what the allowances leave for other jobs" {
  with_allowances("--rate 0 --cap 100 --balance 30", () => {
    shown = run_command("status").stdout
    expect shown.contains("Marked   backup.sh: no process now, used 0.00 of 10.00 today\n")
    expect shown.contains("Marked   crawl.py: no process now, used 0.00 today\n")
    expect_spare("20.00", "5.00")
    enter(["mark backup.sh"])
    expect run_command("status").stdout == shown
    enter(["mark backup.sh --daily 0"])
    expect_spare("20.00", "15.00")
    enter(["unmark report.py"])
    expect_spare("20.00", none)
  })
}

test "other jobs go by a forecast that's a day longer" {
  with_allowances("--rate 1 --cap 288 --balance 244", () => {
    move_clock(12h - Duration.from_ms(Clock.now().ms() % 24h.ms()))
    expect_spare("65.75", "26.75")
    enter(["set --balance 204"])
    expect_spare("25.75", "0.00")
  })
}

test "files from before allowances open, and a pid's allowance ends with its process" {
  on_new_server(() => {
    account = `{"plan":{"rate":0,"cap":36000000000,"reserve":3600000000},"balance":10800000000,`
      + `"meter":{"boot":"first","uptime_ms":3600000,"busy_ms":0}}`
    slots = List.filled(96, `{"earlier":[]}`).join(",")
    write_file(setup_file, `{"opening":` + account + `,"marks":[{"name":"crawl.py"}]}`)
    write_file(
      "/state/credits/history.json",
      `{"opening":` + account + `,"account":` + account + `,"daily":{"slots":[` + slots + "]}}",
    )
    expect status_line(3) == "Marked   crawl.py: no process now, used 0.00 today"
    expect_spare("20.00", none)
    enter(["mark --pid 32 --daily 5"])
    expect_spare("20.00", "15.00")

    has_rebooted = each(false, true)
    if has_rebooted { boot("second", 1h) } else { end(process(32, 31, "gzip"), each(Remains.all)) }
    expect_spare("20.00", none)
  })
}

fn show_work(backup: Duration, gzip: Duration) {
  set_counters(1h, backup + gzip)
  show(process(31, 1, "backup", backup.ms()))
  show(process(32, 31, "gzip", gzip.ms()))
}

test "a mark's use is kept until the date changes, and only a run adds to it" {
  on_server(() => {
    enter(["set --rate 0", "mark backup", "mark gzip"])
    var watcher = start_command("run --interval 20s")
    wait(30s)
    show_work(1m, 132_590ms)
    wait(1m)
    watcher.signal(each(:term, :kill))
    expect watcher.wait_for_exit(1s) is not none
    expect status_line(3) == "Marked   backup: 2 processes, 0 paused, used 1.00 today"
    expect status_line(4) == "Marked   gzip: 1 process, 0 paused, used 2.20 today"

    show_work(2m, 3m)
    expect run_command("unmark backup").exit_code == 0
    watcher = start_command("run --interval 20s")
    wait(2m)
    enter(["mark backup --daily 3", "mark backup --daily 10.009", "set --balance 90"])

    // Now that the backup has an allowance, its gzip counts under it.
    show_work(2m, 4m)
    wait(2m)
    expect status_line(3) == "Marked   gzip: 1 process, 0 paused, used 2.20 today"
    expect status_line(4) == "Marked   backup: 2 processes, 0 paused, used 2.00 of 10.00 today"
    move_clock(24h)
    expect status_line(4) == "Marked   backup: 2 processes, 0 paused, used 0.00 of 10.00 today"
  })
}

test "run learns as it watches, keeps that when it ends, and runs only once" {
  on_server(() => {
    watcher = start_command("run --interval 20s")
    for minute in 1..=8 {
      wait(1m)
      set_counters(1h + 1m * minute, 30s * minute)
    }

    expect run_command("run") == refused("`credits run` is running")
    expect status_line(4) == "Learned  1% of the day, and `credits run` is watching"
    watcher.signal(:term)
    expect watcher.wait_for_exit(1s) == 0
    expect status_line(0) == "Balance  97.60 of 288.00 credits"
    expect status_line(4) == "Learned  1% of the day, and `credits run` ISN'T RUNNING"
  })
}

test "a balance that's entered during a run isn't lost, even to a kill" {
  on_server(() => {
    watcher = start_command("run --interval 20s")
    set_counters(2h, 0s)
    wait(2m)
    expect run_command("set --balance 40") == CommandResult {}
    wait(each(0s, 2m))
    watcher.signal(each(:term, :kill))
    expect watcher.wait_for_exit(1s) is not none
    set_counters(3h, 0s)
    expect status_line(0) == "Balance  52.00 of 288.00 credits"
  })
}

test "changing the reserve doesn't bring back credits that overflowed" {
  on_server(() => {
    _watcher = start_command("run --interval 20s")

    // Two quiet days reach the cap, and then a rush of two hours uses 216 more than it earns.
    set_counters(49h, 0s)
    wait(2m)
    for step in 1..=24 {
      set_counters(49h + 5m * step, 10m * step)
      wait(20s)
    }

    wait(2m)
    expect status_line(0) == "Balance  72.00 of 288.00 credits"
    expect run_command("set --reserve 40") == CommandResult {}
    expect status_line(0) == "Balance  72.00 of 288.00 credits"
  })
}

const doubt =
  "Nothing was watching, so this balance may be too low. Correct it with `credits set --balance`.\n"

fn expect_balance(balance: Str, is_doubted: Bool) {
  under = if is_doubted { doubt } else { "" }
  expect run_command("status").stdout.cut_text("Earning").0
    == "Balance  {balance} of 288.00 credits\n{under}"
}

// Enters a balance, and lets time pass with no run.
fn leave_unwatched(balance: Int, time: Duration, busy: Duration) {
  expect run_command("set --balance {balance}") == CommandResult {}
  set_counters(1h + time, busy)
}

test "after more than five minutes unwatched, the use is taken to have come last" {
  on_server(() => {
    (entered, time, busy, balance, is_doubted) = each(
      (288, 12h, 162m, "126.00", true),
      (100, 10h, 50m, "170.00", false),
      (288, 5m, 30s, "288.00", false),
      (288, 6m, 30s, "287.50", false),
      (288, 7 * 24h, 336m, "0.00", true),
    )

    leave_unwatched(entered, time, busy)
    expect_balance(balance, is_doubted)
    expect run_command("set --balance 280") == CommandResult {}
    expect_balance("280.00", is_doubted: false)
  })
}

test "set and run carry on from the cautious balance, after a reboot too" {
  on_server(() => {
    leave_unwatched(288, 12h, 162m)
    if each(false, true) { boot("second", 13h, 162m) }
    if each(false, true) {
      expect run_command("set --reserve 40") == CommandResult {}
    } else {
      watcher = start_command("run --interval 20s")
      wait(2m)
      watcher.signal(:term)
      expect watcher.wait_for_exit(1s) == 0 and watcher.stderr() == doubt
    }

    set_counters(14h, 162m)
    expect_balance("138.00", is_doubted: false)
  })
}

test "the time since a run started doesn't count as unwatched, even in its first minute" {
  on_server(() => {
    leave_unwatched(288, 12h, 162m)
    _watcher = start_command("run --interval 20s")
    wait(30s)
    set_counters(13h + 30s, 162m)
    expect_balance("126.10", is_doubted: false)
  })
}

test "a run says nothing of a gap that has cost less than a credit" {
  on_server(() => {
    leave_unwatched(288, 6m, 30s)
    watcher = start_command("run --interval 20s")
    wait(2m)
    expect watcher.exit_code() is none and watcher.stderr() == ""
  })
}

type Event = quiet_day | rush | reboot | new_rate | new_cap | new_reserve | new_balance | new_mark
type Events = List<Event> where it.size <= 6

// The provider's own count, in credits, and the counters of the machine that it's for.
data Provider { balance: Int = 100, rate: Int = 12, cap: Int = 288, hours: Int = 1, used: Int = 0 }

// The hours pass between two readings, and the use comes at their end.
fn Provider.pass(edit self, hours: Int, used: Int) {
  @balance = max(min(@balance + @rate * hours, @cap) - used, 0)
  @hours += hours
  @used += used
  set_counters(1h * @hours, 1m * @used)
  wait(2m)  // The run saves what it has measured.
}

fn Provider.after_set(self, reserve: F64) -> CommandResult {
  if reserve < F64(@rate) / 2.0 { warned } else { CommandResult {} }
}

test "whatever happens and whatever she enters, the balance is the provider's" (events: Events) {
  set_time_limit(120s)
  on_server(() => {
    var provider = Provider {}, watcher = start_command("run --interval 1m"), reserve = 28.8

    // Each history begins with some overflow, which the counters alone don't show.
    provider.pass(hours: 48, used: 0)
    for at, event in events {
      match event {
        :quiet_day => provider.pass(hours: 24, used: 10)
        :rush => provider.pass(hours: 2, used: 200)
        :reboot => {
          watcher.signal(:kill)
          expect watcher.wait_for_exit(1s) is not none
          boot("boot-{at}")
          provider = Provider { ..provider, hours: 0, used: 0 }
          watcher = start_command("run --interval 1m")
        }
        :new_rate => {
          provider.rate = 6 + at
          expect run_command("set --rate {provider.rate}") == provider.after_set(reserve)
        }
        :new_cap => {
          provider.cap = 144 + 50 * at
          provider.balance = min(provider.balance, provider.cap)
          expect run_command("set --cap {provider.cap}") == provider.after_set(reserve)
        }
        :new_reserve => {
          reserve = F64(at)
          expect run_command("set --reserve {at}") == provider.after_set(reserve)
        }
        :new_balance => {
          provider.balance = 50 + at
          expect run_command("set --balance {provider.balance}") == provider.after_set(reserve)
        }
        :new_mark => expect run_command("mark reindex-{at}").exit_code == 0
      }

      expect status_line(0) == "Balance  {provider.balance}.00 of {provider.cap}.00 credits"
    }
  })
}

test "a slow save doesn't make a turn longer" {
  on_server(() => {
    expect run_command("set --rate 0") == CommandResult {}
    expect run_command("mark backup").exit_code == 0
    _watcher = start_command("run --interval 20s")

    // The credits run out at 110s. At 120s, the turn ends and a save is due.
    wait(110s)
    set_disk_fault(:slow(5s))
    set_counters(2h, 2h)
    wait(12s)
    expect read_file("/state/credits/paused/first")?.contains(`"pid":31`) == true
    wait(10s)
    set_disk_fault(:ok)
    expect read_file("/state/credits/history.json")?.contains(`"busy_ms":7200000`) == true
  })
}

// Jobs that each keep a processor busy unless they're on the run's list of paused processes.
data Workload { jobs: List<Process> = [], elapsed: Duration = 0s }

fn is_paused(job: Process) -> Bool {
  read_file("/state/credits/paused/first")?.contains(`"pid":` + "{job.id.pid},") == true
}

fn Workload.start(edit self, name: Str) { @jobs.push(process(40 + @jobs.size, 1, name)) }

// Returns the credits that each job gets in this time.
fn Workload.work(edit self, time: Duration) -> List<F64> {
  before = @jobs.map(job => job.own_ms)
  for _ in 0..time.seconds() {
    for job in @jobs { show(Process { ..job, is_stopped: is_paused(job) }) }
    set_counters(1h + @elapsed, Duration.from_ms(@jobs.sum(job => job.own_ms)))
    wait(1s)
    @elapsed += 1s
    for edit job in @jobs {
      if not is_paused(job) { job.own_ms += 1000 }
    }
  }

  List.filled_by(@jobs.size, at => F64(@jobs[at].own_ms - before[at]) / 60_000.0)
}

fn Workload.expect_shares(edit self, time: Duration, expected: [F64]) {
  for at, got in @work(time) {
    margin = if expected[at] == 0.0 { 0.0 } else { 0.1 }
    expect got >= expected[at] - margin
    expect got <= expected[at] + margin
  }
}

fn start_run() -> scenarios.HostProcess {
  // A round takes no time, or a Workload's whole second could land in the middle of a reading.
  sim.set_max_delay(0ms)
  watcher = start_command("run")
  wait(500ms)
  watcher
}

// The number that follows these words in status.
fn shown_after(words: Str) -> F64 {
  rest = run_command("status").stdout.cut_text(words).1 else panic("status says {words}")
  rest.cut(' ').0.to_float() else panic("a number follows")
}

const backup_paused = "backup.sh: 1 process, 1 paused, used "

test "a crawler leaves the allowances, and each job then gets its own" {
  set_time_limit(120s)
  with_allowances("--rate 0 --cap 100 --balance 30", () => {
    var load = Workload {}
    _watcher = start_run()
    load.start("crawl.py")
    load.expect_shares(6m, [5.0])
    expect 25.0 <= shown_after("Balance  ") <= 25.1
    load.start("backup.sh")
    load.expect_shares(11m, [0.0, 10.0])
    expect (shown_after("Balance  ") - 15.0).abs() <= 0.1
    load.start("report.py")
    load.expect_shares(6m, [0.0, 0.0, 5.0])
    expect 10.0 <= shown_after("Balance  ") <= 10.1
  })
}

type Relief = midnight | larger_allowance | larger_balance

test "a used allowance stays used, until midnight or more credits" {
  set_time_limit(120s)
  with_allowances("--rate 0 --cap 100 --balance 22", () => {
    var load = Workload {}, watcher = start_run()
    load.start("backup.sh")
    load.expect_shares(10m + 5s, [10.0])
    enter(["set --balance 18"])
    watcher.signal(:term)
    expect watcher.wait_for_exit(1s) == 0
    watcher = start_run()
    load.expect_shares(5s, [0.0])
    enter(["set --balance 18"])
    load.expect_shares(5s, [0.0])
    enter(["unmark backup.sh"])
    wait(2s)
    enter(["mark backup.sh --daily 10"])
    wait(2s)
    load.expect_shares(5s, [0.0])
    match each(Relief.all) {
      :midnight => {
        move_clock(24h - 10s - Duration.from_ms(Clock.now().ms() % 24h.ms()))
        load.expect_shares(9s, [0.0])
        wait(2s)
        expect shown_after("paused, used ") == 0.0
        load.expect_shares(1m, [1.0])
      }
      :larger_allowance => {
        enter(["mark backup.sh --daily 12"])
        load.expect_shares(3m, [2.0])
      }
      :larger_balance => {
        enter(["set --balance 30"])
        load.expect_shares(6m, [5.0])
        expect (shown_after(backup_paused) - 15.0).abs() <= 0.1
        expect status_line(5).ends_with(" of 10.00 today")
      }
    }
  })
}

test "an allowance never reaches into the reserve" {
  with_allowances("--rate 0 --cap 100 --balance 10", () => {
    var load = Workload {}
    _watcher = start_run()
    load.start("backup.sh")
    load.expect_shares(5s, [0.0])
    enter(["set --balance 12"])
    load.expect_shares(3m, [2.0])
    expect is_paused(load.jobs[0]) and shown_after("Balance  ") >= 10.0
  })
}

test "only jobs with allowance left get what the eighth day may need" {
  with_allowances("--rate 1 --cap 288 --balance 204", () => {
    move_clock(12h - Duration.from_ms(Clock.now().ms() % 24h.ms()))
    var load = Workload {}
    _watcher = start_run()
    load.start("crawl.py")
    load.start("backup.sh")
    load.expect_shares(30s, [0.0, 0.5])
    enter(["mark backup.sh --daily 0", "mark report.py --daily 0"])
    load.expect_shares(30s, [0.5, 0.5])
  })
}

test "other jobs get what would overflow, until a job with an allowance needs it" {
  set_time_limit(120s)
  with_allowances("--rate 12 --cap 20 --balance 20", () => {
    learn_steady_day(0s)
    expect_spare("10.00", "0.00")
    var load = Workload {}, got = 0.0
    _watcher = start_run()
    load.start("crawl.py")
    for _ in 0..50 {
      got += load.work(12s)[0]
      expect shown_after("Balance  ") > 19.9
    }

    expect (got - 2.0).abs() <= 0.1
    load.start("backup.sh")
    _ = load.work(3s)
    load.expect_shares(9m + 55s, [0.0, 9.92])
    load.expect_shares(30s, [0.0, 0.04])
    expect is_paused(load.jobs[1])
  })
}

const launch = "expect 54 --from 2027-01-09T18:00 --hours 3"
const launch_line = "Expected 54.00 an hour for 3 hours from 2027-01-09 18:00 UTC"

// Sets the clock to this long after the start of Saturday, 2027-01-09.
fn set_clock(since_midnight: Duration) {
  midnight = time.parse("2027-01-09T00:00:00Z") else panic("that's a time")
  move_clock(since_midnight + Duration.from_ms(midnight.ms() - Clock.now().ms()))
}

fn learn_steady_day(busy: Duration) { learn_day(_ => busy) }

// Saves a history in which each quarter of an hour has been watched, and was as busy as `busy_in`
// says for its hour.
fn learn_day(busy_in: fn(Int) -> Duration) {
  entered = json.decode_saved<Setup>(read_file(setup_file) else panic("it's set up")) catch e {
    panic("{e}")
  }

  var history = History(entered.opening)
  for quarter in 0..slots_per_day {
    history.daily.learn(quarter, Sample { watched_ms: slot_ms, busy_ms: busy_in(quarter / 4).ms() })
  }

  write_file("/state/credits/history.json", json.encode(history))
}

// The clock stands still at noon, and the whole day has been learned at 9 credits an hour.
fn on_launch_day(scene: fn()) {
  on_new_server(() => {
    scenarios.main_host().set_clock_speed(0)
    enter(["set --rate 12 --cap 288 --reserve 10 --balance 200"])
    learn_steady_day(9m / 4)
    set_clock(12h)
    scene()
  })
}

fn expected_line() -> Text? {
  copy run_command("status").stdout.lines().first_where(line => line.starts_with("Expected"))
}

test "an announcement is shown above Spare, is kept by other commands, and can be cleared" {
  on_launch_day(() => {
    before = run_command("status")
    expect run_command(launch) == CommandResult {}
    expect run_command("status").stdout.contains("\n{launch_line}\nSpare ")
    enter(["set --reserve 10", "mark backup --daily 1", "unmark backup"])
    expect expected_line() == launch_line
    for _ in 0..2 {
      expect run_command("expect --clear") == CommandResult {}
      expect run_command("status") == before
    }
  })
}

test "an announcement may be made, and is shown, until its last hour ends" {
  on_launch_day(() => {
    set_clock(21h - 1ms)
    enter([launch])
    expect expected_line() == launch_line
    set_clock(21h)
    expect expected_line() is none
    expect run_command(launch) == refused("those hours have all passed")
  })
}

test "a refused announcement changes nothing" {
  on_launch_day(() => {
    enter([launch])
    before = (read_file(setup_file), run_command("status"))
    for mistake in [
      "",
      "54",
      "--from 2027-01-09T18:00",
      "54 --from 2027-01-09T18:30",
      "54 --from 2027-02-30T18:00",
      "54.001 --from 2027-01-09T18:00",
      "-1 --from 2027-01-09T18:00",
      "10000.01 --from 2027-01-09T18:00",
      "54 55 --from 2027-01-09T18:00",
      "54 --from 2027-01-09T18:00 --hours 49",
      "54 --from 2027-01-09T18:00 --hours 0",
      "54 --from 2027-01-09T18:00 --hours 1.5",
      "54 --clear",
      "54 --from 2027-01-09T18:00 --clear",
      "--clear --from 2027-01-09T18:00",
      "--clear --hours 1",
    ] {
      expect run_command("expect {mistake}").exit_code == 2
    }

    for start in ["2027-01-09T09:00", "0000-01-01T00:00"] {
      expect run_command("expect 54 --from {start} --hours 3")
        == refused("those hours have all passed")
    }

    expect (read_file(setup_file), run_command("status")) == before
  })
}

test "before the first figures, nothing can be announced and there's nothing to clear" {
  on_new_server(() => {
    set_clock(12h)
    expect run_command(launch)
      == refused("first enter the figures, as in: credits set --rate 12 --cap 288 --balance 100")
    expect run_command("expect --clear") == CommandResult {}
    expect read_file(setup_file) is none
    write_file(setup_file, "[")
    expect run_command("expect --clear").exit_code == 1 and read_file(setup_file) == "["
  })
}

test "status copes with the smallest, the largest and the latest announcement" {
  on_launch_day(() => {
    (rate, date) = (each(0, 10_000), each("2027-01-08", "9999-12-31"))
    enter(["expect {rate} --from {date}T23:00 --hours 48"])
    expect expected_line() == "Expected {rate}.00 an hour for 48 hours from {date} 23:00 UTC"
  })
}

// The Foreground of the rows for these full hours.
fn foreground_at(hours: [Int]) -> List<Text> {
  shown = run_command("status").stdout
  hours.map(hour => {
    row = shown.cut_text("\n{hour.zero_pad(2)}:00 ").1 else panic("each hour has a row")
    copy row.trim_start().cut(' ').0
  })
}

test "status allows for the launch, until another announcement replaces it" {
  on_launch_day(() => {
    expect_spare("190.00", none)
    enter([launch])
    expect_spare("82.00", none)
    expect run_command("status").stdout.contains("\nLowest   92.00 at Sat 21:00 UTC\n")
    expect foreground_at([18, 19, 20, 21, 22]) == ["9.00", "54.00", "54.00", "54.00", "9.00"]

    enter(["expect 30 --from 2027-01-09T15:00"])
    expect expected_line() == "Expected 30.00 an hour for 1 hour from 2027-01-09 15:00 UTC"
    expect_spare("181.00", none)
    expect foreground_at([16, 19]) == ["30.00", "9.00"]
  })
}

test "only what's left of the launch is expected, and not again on Sunday" {
  on_launch_day(() => {
    enter([launch])
    set_clock(20h)
    enter(["set --balance 60"])
    expect expected_line() == launch_line
    expect_spare("8.00", none)
    expect foreground_at([21, 19, 20]) == ["54.00", "9.00", "9.00"]

    set_clock(21h)
    enter(["set --balance 60"])
    expect expected_line() is none
    expect_spare("50.00", none)
  })
}

test "jobs leave the credits for a launch tomorrow evening, though the chart ends before it" {
  on_launch_day(() => {
    enter(["mark backup.sh --daily 10"])
    expect_spare("190.00", "180.00")
    enter(["expect 54 --from 2027-01-10T18:00 --hours 3"])
    expect_spare("154.00", "144.00")
    expect foreground_at(List.filled_by(24, hour => hour)).all(used => used == "9.00")
    shown = run_command("status").stdout
    expect shown.contains("\nnow                 200.00      46.00  ")
    expect shown.contains("\nLowest   200.00 at Sat 12:00 UTC\n")
    expect shown.lines().count(line => line.contains(":00  ")) == 24

    enter(["expect 15 --from 2027-01-09T12:00 --hours 48"])
    expect_spare("46.00", "36.00")
  })
}

test "a launch counts from seven days ahead, or eight for jobs with no allowance left" {
  on_launch_day(() => {
    learn_steady_day(12m / 4)
    (from, spare, others) = each(
      ("2027-01-16T09:00", "64.00", "54.00"),
      ("2027-01-16T12:00", "179.50", "54.00"),
      ("2027-01-16T13:00", "190.00", "54.00"),
      ("2027-01-17T12:00", "190.00", "169.50"),
      ("2027-01-17T13:00", "190.00", "180.00"),
      ("9999-01-01T00:00", "190.00", "180.00"),
    )

    enter(["mark backup.sh --daily 10", "expect 54 --from {from} --hours 3"])
    expect_spare(spare, others)
  })
}

test "jobs leave what a week of days that use more than they earn will need" {
  on_launch_day(() => {
    learn_day(hour => if 9 <= hour < 17 { 30m / 4 } else { 216s / 4 })
    enter(["mark backup.sh --daily 10"])
    expect_spare("42.40", "22.80")
    expect run_command("status").stdout.contains("\nLowest   110.00 at Sat 17:00 UTC\n")
  })
}

test "a run pauses a job for the launch, even after a restart, and resumes it once that's cleared" {
  on_launch_day(() => {
    scenarios.main_host().set_clock_speed(100)
    enter(["set --balance 100", "mark crawl.py --daily {each(0, 10)}"])
    var load = Workload {}, watcher = start_run()
    load.start("crawl.py")
    expect load.work(3s) == [0.05]
    enter([launch])
    expect load.work(3s) == [0.0]
    expect shown_after("Spare    ") == 0.0
    expect run_command("status").stdout.contains("UTC: the credits run out even without jobs\n")

    watcher.signal(each(:term, :kill))
    expect watcher.wait_for_exit(1s) is not none
    watcher = start_run()
    expect load.work(3s) == [0.0]
    enter(["expect --clear"])
    expect load.work(3s) == [0.05] and expected_line() is none
  })
}

test "other jobs wait for a launch tomorrow evening, while one with an allowance runs" {
  on_launch_day(() => {
    scenarios.main_host().set_clock_speed(100)
    enter(["set --balance 50", "mark crawl.py", "mark backup.sh --daily 10"])
    var load = Workload {}
    _watcher = start_run()
    load.start("crawl.py")
    load.start("backup.sh")
    expect load.work(3s) == [0.05, 0.05]
    enter(["expect 54 --from 2027-01-10T18:00 --hours 3"])
    expect load.work(3s) == [0.0, 0.05]
  })
}

test "resume tells of a listed job that has ended, and takes it off the list" {
  on_server(() => {
    write_file(
      "/state/credits/paused/first",
      `{"ids":[{"pid":31,"started":100},{"pid":33,"started":100}]}`,
    )
    expect run_command("resume") == CommandResult {
      stderr: "credits: process 33 has ended, and an earlier run may have left it paused\n",
    }

    expect run_command("resume") == CommandResult {}
  })
}

table Concurrent | arguments: Str {
  mark           | "mark backup"
  allow          | "mark backup --daily 10"
  unmark         | "unmark backup"
  rate           | "set --rate 6"
  balance        | "set --balance 50"
  announce       | "expect 54 --from 2999-01-09T18:00"
  clear          | "expect --clear"
  status         | "status"
}

test "two commands at once act as if one ran after the other" (
  first: Concurrent,
  second: Concurrent,
) {
  on_server(() => check_concurrent(first.arguments, second.arguments))
}

test "whatever fails, the figures are the old ones or the new ones" {
  on_server(() => check_all_or_nothing("set --rate 6 --balance 50"))
}

test "whatever fails, an announcement is saved whole or not at all" {
  on_server(() => check_all_or_nothing("expect 54 --from 2999-01-09T18:00 --hours 3"))
}
