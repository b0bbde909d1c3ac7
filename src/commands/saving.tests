// The saved files: damage, failures, and commands that run at the same time.
import server/scenarios {
  check_all_or_nothing, check_concurrent, read_file, run_command, write_file,
}
import ../machines { InScenario, Kernel }
import ../main { on_server, setup_file }

with scenarios, Kernel = InScenario {}

table Concurrent | arguments: Str {
  mark           | "mark backup"
  allow          | "mark backup --daily 10"
  unmark         | "unmark backup"
  rate           | "set --rate 6"
  balance        | "set --balance 50"
  announce       | "expect 54 --from 2999-01-09T18:00"
  clear          | "expect --clear"
  status         | "status"
}

test "a damaged file is reported, and isn't overwritten" {
  on_server(() => {
    write_file(setup_file, "[")
    outcome = run_command("set --rate 12 --cap 288 --balance 100")
    expect outcome.exit_code == 1 and outcome.stderr.contains("is damaged")
    expect read_file(setup_file) == "["
  })
}

test "two commands at once act as if one ran after the other" (
  first: Concurrent,
  second: Concurrent,
) {
  on_server(() => check_concurrent(first.arguments, second.arguments))
}

test "whatever fails, the figures are the old ones or the new ones" {
  on_server(() => check_all_or_nothing("set --rate 6 --balance 50"))
}

test "whatever fails, an announcement is saved whole or not at all" {
  on_server(() => check_all_or_nothing("expect 54 --from 2999-01-09T18:00 --hours 3"))
}
