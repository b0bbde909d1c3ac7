// Runs the real main on a simulated server, and reads what it prints. The tests that use these
// helpers are in commands/, with a file for each subject.
import exec { Exec, Script }
import json
import time
import server/scenarios { CommandResult, move_clock, read_file, run_command, write_file }
import ./machines { InScenario, Kernel, boot, process, start }
import ./pattern { Sample, quarter_ms, quarters_per_day }

with scenarios, Kernel = InScenario {}

pub const setup_file = "/state/credits/setup.json"
pub const history_file = "/state/credits/history.json"
pub const paused_file = "/state/credits/paused/first"

pub fn on_new_server(scene: fn()) { on_new_server_with(["XDG_STATE_HOME=/state"], scene) }

pub fn on_new_server_with(environment: [Str], scene: fn()) {
  scenarios.run(main, autostart: false, settings: environment, () => {
    Exec.register("/proc/self/exe", Script {})  // test/pausing.py tries the real watchdog.
    boot("first", 1h)
    for each in [process(1, 0, "init"), process(31, 1, "backup"), process(32, 31, "gzip")] {
      start(each)
    }

    scene()
  })
}

pub fn on_server(scene: fn()) {
  on_new_server(() => {
    expect run_command("set --rate 12 --cap 288 --balance 100") == CommandResult {}
    scene()
  })
}

// The clock stands still at noon on Saturday, and the whole day has been learned at 9 credits an
// hour.
pub fn on_steady_day(scene: fn()) {
  on_new_server(() => {
    scenarios.main_host().set_clock_speed(0)
    enter(["set --rate 12 --cap 288 --reserve 10 --balance 200"])
    learn_steady_day(9m / 4)
    set_clock(12h)
    scene()
  })
}

pub fn enter(commands: [Str]) {
  for command in commands { expect run_command(command).exit_code == 0 }
}

pub fn refused(message: Str) -> CommandResult {
  CommandResult { exit_code: 1, stderr: "credits: {message}\n" }
}

pub const warned = CommandResult {
  stderr: "credits: the reserve is less than half an hour's earnings, so a rush may run short\n",
}

// Sets the clock to this long after the start of Saturday, 2027-01-09.
pub fn set_clock(since_midnight: Duration) {
  midnight = time.parse("2027-01-09T00:00:00Z") else panic("that's a time")
  move_clock(since_midnight + Duration.from_ms(midnight.ms() - Clock.now().ms()))
}

pub fn learn_steady_day(busy: Duration) { learn_day(_ => busy) }

// Saves a history in which each quarter of an hour has been watched, and was as busy as `busy_in`
// says for its hour.
pub fn learn_day(busy_in: fn(Int) -> Duration) {
  entered = json.decode_saved<Setup>(read_file(setup_file) else panic("it's set up")) catch e {
    panic("{e}")
  }

  var history = History(entered.opening)
  for quarter in 0..quarters_per_day {
    history.pattern.learn(quarter, Sample {
      watched_ms: quarter_ms,
      busy_ms: busy_in(quarter / 4).ms(),
    })
  }

  write_file(history_file, json.encode(history))
}

pub fn status_line(index: Int) -> Text { copy run_command("status").stdout.lines()[index] }

// What status says from the Spare line up to the Lowest line.
fn spare_lines() -> Text {
  shown = run_command("status").stdout.cut_text("Lowest").0
  "Spare{shown.cut_text("Spare").1 else ""}"
}

pub fn expect_spare(spare: Str, others: Str?) {
  under = if others is some(amount) {
    "Others   {amount} of that for jobs with no allowance left\n"
  } else {
    ""
  }

  expect spare_lines() == "Spare    {spare} for background jobs now\n{under}"
}

// The number that follows these words in status.
pub fn shown_after(words: Str) -> F64 {
  rest = run_command("status").stdout.cut_text(words).1 else panic("status says {words}")
  rest.cut(' ').0.to_float() else panic("a number follows")
}
