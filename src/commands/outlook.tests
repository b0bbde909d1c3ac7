// What `status` says of the days ahead.
import server/scenarios { run_command }
import ../machines { InScenario, Kernel, set_counters }
import ../main { enter, expect_spare, learn_day, on_new_server, on_server, on_steady_day }

with scenarios, Kernel = InScenario {}

test "status projects each hour of the next day, and warns of a shortage" {
  on_server(() => {
    shown = run_command("status").stdout
    expect shown.contains("The rest is a cautious guess: 2 times what the server earns")
    expect shown.contains("Lowest   0.00 at Mon 17:30 UTC: the credits run out even without jobs")
    expect shown.contains("now                 100.00     100.00  █████████████\n")
    expect shown.lines().count(line => line.contains(":00  ")) == 24
  })
}

test "status copes with the smallest and the largest figures" {
  on_new_server(() => {
    amount = each(0, 1_000_000)
    expect run_command("set --rate {each(0, 10_000)} --cap {amount} --balance {amount}").exit_code
      == 0
    set_counters(24h * 30_000, each(0s, 24h * 3_000_000))
    expect run_command("status").exit_code == 0
  })
}

test "jobs leave what a week of days that use more than they earn will need" {
  on_steady_day(() => {
    learn_day(hour => if 9 <= hour < 17 { 30m / 4 } else { 216s / 4 })
    enter(["mark backup.sh --daily 10"])
    expect_spare("42.40", "22.80")
    expect run_command("status").stdout.contains("\nLowest   110.00 at Sat 17:00 UTC\n")
  })
}

test "status says when the balance is below the reserve, and not when it's just at it" {
  on_steady_day(() => {
    (balance, warning) = each((5, ": below the reserve even without jobs"), (10, ""))
    enter(["set --balance {balance}"])
    expect_spare("0.00", none)
    expect run_command("status").stdout
      .contains("\nLowest   {balance}.00 at Sat 12:00 UTC{warning}\n")
  })
}
