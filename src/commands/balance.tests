// The balance, whether a run is watching or not.
import server/scenarios { CommandResult, run_command, start_command, wait }
import ../machines { InScenario, Kernel, boot, set_counters }
import ../main { on_server, status_line, warned }

with scenarios, Kernel = InScenario {}

const doubt =
  "Nothing was watching, so this balance may be too low. Correct it with `credits set --balance`.\n"

fn expect_balance(balance: Str, is_doubted: Bool) {
  under = if is_doubted { doubt } else { "" }
  expect run_command("status").stdout.cut_text("Earning").0
    == "Balance  {balance} of 288.00 credits\n{under}"
}

// Enters a balance, and lets time pass with no run.
fn leave_unwatched(balance: Int, time: Duration, busy: Duration) {
  expect run_command("set --balance {balance}") == CommandResult {}
  set_counters(1h + time, busy)
}

type Event = quiet_day | rush | reboot | new_rate | new_cap | new_reserve | new_balance | new_mark
type Events = List<Event> where it.size <= 6

// The provider's own count, in credits, and the counters of the machine that it's for.
data Provider { balance: Int = 100, rate: Int = 12, cap: Int = 288, hours: Int = 1, used: Int = 0 }

// The hours pass between two readings, and the use comes at their end.
fn Provider.pass(edit self, hours: Int, used: Int) {
  @balance = max(min(@balance + @rate * hours, @cap) - used, 0)
  @hours += hours
  @used += used
  set_counters(1h * @hours, 1m * @used)
  wait(2m)  // The run saves what it has measured.
}

fn Provider.after_set(self, reserve: F64) -> CommandResult {
  if reserve < F64(@rate) / 2.0 { warned } else { CommandResult {} }
}

test "the balance follows measured use" {
  on_server(() => {
    set_counters(3h, 30m)
    expect status_line(0) == "Balance  94.00 of 288.00 credits"
    expect status_line(1) == "Earning  12.00 an hour"
    expect status_line(2) == "Reserve  28.80"
  })
}

test "a balance that's entered during a run isn't lost, even to a kill" {
  on_server(() => {
    watcher = start_command("run --interval 20s")
    set_counters(2h, 0s)
    wait(2m)
    expect run_command("set --balance 40") == CommandResult {}
    wait(each(0s, 2m))
    watcher.signal(each(:term, :kill))
    expect watcher.wait_for_exit(1s) is not none
    set_counters(3h, 0s)
    expect status_line(0) == "Balance  52.00 of 288.00 credits"
  })
}

test "changing the reserve doesn't bring back credits that overflowed" {
  on_server(() => {
    _watcher = start_command("run --interval 20s")

    // Two quiet days reach the cap, and then a rush of two hours uses 216 more than it earns.
    set_counters(49h, 0s)
    wait(2m)
    for step in 1..=24 {
      set_counters(49h + 5m * step, 10m * step)
      wait(20s)
    }

    wait(2m)
    expect status_line(0) == "Balance  72.00 of 288.00 credits"
    expect run_command("set --reserve 40") == CommandResult {}
    expect status_line(0) == "Balance  72.00 of 288.00 credits"
  })
}

test "after more than five minutes unwatched, the use is taken to have come last" {
  on_server(() => {
    (entered, time, busy, balance, is_doubted) = each(
      (288, 12h, 162m, "126.00", true),
      (100, 10h, 50m, "170.00", false),
      (288, 5m, 30s, "288.00", false),
      (288, 6m, 30s, "287.50", false),
      (288, 7 * 24h, 336m, "0.00", true),
    )

    leave_unwatched(entered, time, busy)
    expect_balance(balance, is_doubted)
    expect run_command("set --balance 280") == CommandResult {}
    expect_balance("280.00", is_doubted: false)
  })
}

test "set and run carry on from the cautious balance, after a reboot too" {
  on_server(() => {
    leave_unwatched(288, 12h, 162m)
    if each(false, true) { boot("second", 13h, 162m) }
    if each(false, true) {
      expect run_command("set --reserve 40") == CommandResult {}
    } else {
      watcher = start_command("run --interval 20s")
      wait(2m)
      watcher.signal(:term)
      expect watcher.wait_for_exit(1s) == 0 and watcher.stderr() == doubt
    }

    set_counters(14h, 162m)
    expect_balance("138.00", is_doubted: false)
  })
}

test "the time since a run started doesn't count as unwatched, even in its first minute" {
  on_server(() => {
    leave_unwatched(288, 12h, 162m)
    _watcher = start_command("run --interval 20s")
    wait(30s)
    set_counters(13h + 30s, 162m)
    expect_balance("126.10", is_doubted: false)
  })
}

test "a run says nothing of a gap that has cost less than a credit" {
  on_server(() => {
    leave_unwatched(288, 6m, 30s)
    watcher = start_command("run --interval 20s")
    wait(2m)
    expect watcher.exit_code() is none and watcher.stderr() == ""
  })
}

test "whatever happens and whatever she enters, the balance is the provider's" (events: Events) {
  set_time_limit(120s)
  on_server(() => {
    var provider = Provider {}, watcher = start_command("run --interval 1m"), reserve = 28.8

    // Each history begins with some overflow, which the counters alone don't show.
    provider.pass(hours: 48, used: 0)
    for at, event in events {
      match event {
        :quiet_day => provider.pass(hours: 24, used: 10)
        :rush => provider.pass(hours: 2, used: 200)
        :reboot => {
          watcher.signal(:kill)
          expect watcher.wait_for_exit(1s) is not none
          boot("boot-{at}")
          provider = Provider { ..provider, hours: 0, used: 0 }
          watcher = start_command("run --interval 1m")
        }
        :new_rate => {
          provider.rate = 6 + at
          expect run_command("set --rate {provider.rate}") == provider.after_set(reserve)
        }
        :new_cap => {
          provider.cap = 144 + 50 * at
          provider.balance = min(provider.balance, provider.cap)
          expect run_command("set --cap {provider.cap}") == provider.after_set(reserve)
        }
        :new_reserve => {
          reserve = F64(at)
          expect run_command("set --reserve {at}") == provider.after_set(reserve)
        }
        :new_balance => {
          provider.balance = 50 + at
          expect run_command("set --balance {provider.balance}") == provider.after_set(reserve)
        }
        :new_mark => expect run_command("mark reindex-{at}").exit_code == 0
      }

      expect status_line(0) == "Balance  {provider.balance}.00 of {provider.cap}.00 credits"
    }
  })
}
