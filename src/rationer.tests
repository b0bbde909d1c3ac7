// These tests play whole days on a server with two processors, which earns 12 credits an hour. It
// has a job that takes all the processor time that it can get.
import ./activity { measure }
import ./announcement { Announcement }
import ./ledger { Plan, units_per_credit }
import ./machines { process, snapshot_of }
import ./pattern { quarter_ms }
import ./setup { Allowance }

const step_ms = 30_000
const steps_per_hour = 120

// `credits` is the provider's own count, kept apart from the program's.
data Server {
  rationer: Rationer,
  previous: Snapshot,
  credits: F64,
  cap: F64,
  steps: Int = 0,
  busy_ms: Int = 0,
  job_ms: Int = 0,
  announced: Announcement? = none,
  allowances: Map<Mark, Allowance> = Map(),  // for other jobs, which never run
}

// All of these are in credits.
data Day { lowest: F64, job_got: F64 = 0.0, overflowed: F64 = 0.0 }

fn new_server(balance: Int, cap: Int, reserve: Int) -> Server {
  previous = snapshot_of([])
  plan = Plan { rate: 1200, cap: cap * units_per_credit, reserve: reserve * units_per_credit }
  opening = Account { plan, balance: balance * units_per_credit, meter: previous.meter }
  rationer = Rationer { history: History(opening), interval: Duration.from_ms(step_ms) }
  Server { rationer, previous, credits: F64(balance), cap: F64(cap) }
}

// `percent_at` gives the foreground's use of a processor in each hour.
fn Server.play_day(edit self, percent_at: fn(Int) -> Int, has_job: Bool = true) -> Day {
  var day = Day { lowest: @credits }
  entered = Setup {
    opening: @rationer.history.opening,
    marks: [Mark.name("backup")] + @allowances.keys(),
    allowances: @allowances,
    announced: @announced,
  }

  for step in 0..24 * steps_per_hour {
    jobs = [process(31, 1, "backup", @job_ms)]
    snapshot = snapshot_of(jobs, @steps * step_ms, @busy_ms)
    now = Moment.from_ms(@steps * step_ms)
    measured = measure(@previous, snapshot, jobs)
    verdict = @rationer.round(entered, snapshot, measured, Own { pid: 12 }, now)
    @previous = snapshot
    counted = F64(@rationer.history.account.balance) / F64(units_per_credit)
    expect (counted - @credits).abs() < 0.000001

    front_ms = percent_at(step / steps_per_hour) * step_ms / 100
    turn_ms = if has_job and verdict is :run(granted, none) { granted } else { 0 }
    back_ms = (2 * step_ms - front_ms) * turn_ms / step_ms
    @steps += 1
    @job_ms += back_ms
    @busy_ms += front_ms + back_ms
    uncapped = @credits + 12.0 / F64(steps_per_hour) - F64(front_ms + back_ms) / 60_000.0
    @credits = uncapped.clamp(0.0, @cap)
    day.lowest = min(day.lowest, @credits)
    day.job_got += F64(back_ms) / 60_000.0
    day.overflowed += max(uncapped - @cap, 0.0)
  }

  day
}

// This uses 2 * 60 + 22 * 3 = 186 of the 288 credits that a day earns.
fn noon_rush(hour: Int) -> Int {
  if 12 <= hour < 14 { 100 } else { 5 }
}

test "once the rush is known it keeps its reserve, and the job gets all the rest" {
  var server = new_server(100, cap: 288, reserve: 20)
  _ = server.play_day(noon_rush)
  expect server.play_day(noon_rush).lowest >= 19.999
  day = server.play_day(noon_rush)
  expect 19.999 <= day.lowest <= 21.0
  expect 101.0 <= day.job_got <= 103.0 and day.overflowed == 0.0
}

test "on the first day, credits are held back for a rush that hasn't been seen yet" {
  var server = new_server(100, cap: 288, reserve: 20)
  expect server.play_day(noon_rush).lowest >= 19.999
}

test "if the rush needs the whole cap, the job gets the overflow and the rush loses nothing" {
  var server = new_server(100, cap: 100, reserve: 20)
  _ = server.play_day(noon_rush)
  _ = server.play_day(noon_rush)
  day = server.play_day(noon_rush)
  expect day.lowest >= 3.999
  expect day.job_got >= 100.0 and day.overflowed <= 1.0
}

test "if the rush doesn't come, the job gets what would overflow in its place" {
  var server = new_server(100, cap: 100, reserve: 20)
  _ = server.play_day(_ => 100)
  day = server.play_day(_ => 0)

  // The rush could begin with any quarter of an hour, so the job sits out the first step of each.
  expect day.overflowed <= 96.0 * 0.1 + 0.001
}

test "the job gets nothing while the foreground uses more than is earned" {
  var server = new_server(200, cap: 288, reserve: 20)
  expect server.play_day(_ => 40).job_got == 0.0
}

type Percent = Int where 0 <= it <= 200

test "on a day like the last, the job never causes a shortage" (
  quiet: Percent,
  rush: Percent,
  start: u8,
  hours: u8,
) {
  set_time_limit(120s)
  percents = List.filled_by(24, hour => {
    if (hour - start).floor_mod(24) < hours % 6 { rush } else { quiet / 10 }
  })

  var server = new_server(100, cap: 144, reserve: 20)
  _ = server.play_day(hour => percents[hour], has_job: false)
  var twin = copy server
  without_job = twin.play_day(hour => percents[hour], has_job: false).lowest
  expect server.play_day(hour => percents[hour]).lowest >= min(without_job, 20.0) - 0.001
}

fn Server.announce(edit self, percent: Percent, start_hour: Int, hours: Int) {
  start = Moment.from_ms(@steps * step_ms) + 1h * start_hour
  @announced = Announcement { load: percent * units_per_busy_ms / 100, start, hours }
}

fn launch(hour: Int) -> Int {
  if 18 <= hour < 21 { 90 } else { 15 }
}

test "a launch runs out unless it's announced, and then the job gets just what it leaves" {
  var server = new_server(100, cap: 288, reserve: 10)
  _ = server.play_day(_ => 15, has_job: false)
  var surprised = copy server
  expect surprised.play_day(launch).lowest == 0.0
  server.announce(90, start_hour: 18, hours: 3)
  expect 9.999 <= server.play_day(launch).lowest <= 11.0
}

test "an announcement teaches the pattern nothing, whether or not the rush comes" {
  var server = new_server(100, cap: 288, reserve: 10)
  var twin = copy server
  server.announce(200, start_hour: 17, hours: 6)
  _ = server.play_day(launch)
  _ = twin.play_day(launch)
  expect server.rationer.history.pattern == twin.rationer.history.pattern
  expect server.rationer.history.pattern.expected(18 * 4) == 5400
}

test "on a day with an announced rush, the job never causes a shortage" (
  quiet: Percent,
  rush: Percent,
  start: u8,
  hours: u8,
) {
  set_time_limit(120s)
  (first, length) = (Int(start) % 24, 1 + Int(hours) % 48)
  percents =
    List.filled_by(24, hour => if first <= hour < first + length { rush } else { quiet / 10 })
  var server = new_server(100, cap: 144, reserve: 20)
  _ = server.play_day(_ => quiet / 10, has_job: false)
  server.announce(rush, first, length)
  var twin = copy server
  without_job = twin.play_day(hour => percents[hour], has_job: false).lowest
  expect server.play_day(hour => percents[hour]).lowest >= min(without_job, 20.0) - 0.001
}

// A server that has learned this day, and has a balance of 200 as the next one begins.
fn server_that_knows(percent_at: fn(Int) -> Int) -> Server {
  var server = new_server(200, cap: 288, reserve: 10)
  for quarter in -96..0 {
    busy_ms = percent_at((quarter + 96) / 4) * quarter_ms / 100
    server.rationer.history.pattern.learn(quarter, Sample { watched_ms: quarter_ms, busy_ms })
  }

  server
}

// A weekday uses 30 credits an hour from 09:00 to 17:00, and any other hour uses 3.6.
fn office_hours(since_saturday_noon: Int) -> Int {
  hour = since_saturday_noon + 12
  if hour / 24 % 7 >= 2 and 9 <= hour % 24 < 17 { 50 } else { 6 }
}

test "the job gets some credits each week, but not at the weekend what the week needs" {
  set_time_limit(120s)
  var server = server_that_knows(hour => office_hours(48 + hour))
  if each(false, true) { server.allowances[:name("report")] = 10 * units_per_credit }
  for _ in 0..3 {
    days = List
      .filled_by(7, at => at)
      .map(day => { server.play_day(hour => office_hours(24 * day + hour)) })

    expect days.all(day => day.lowest > 0.0) and days.any(day => day.job_got > 1.0)
  }
}

test "the job runs four days before a launch, and leaves what that needs" {
  var server = server_that_knows(_ => 15)
  server.announce(90, start_hour: 4 * 24, hours: 3)
  for day in 0..=4 {
    played = server.play_day(hour => if day == 4 and hour < 3 { 90 } else { 15 })
    expect played.lowest >= 9.0 and (day > 0 or played.job_got > 1.0)
  }
}
