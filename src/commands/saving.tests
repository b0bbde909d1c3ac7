// The saved files: where they are, damage, failures, and commands that run at the same time.
import server/scenarios {
  CommandResult, check_all_or_nothing, check_concurrent, read_file, run_command, write_file,
}
import ../machines { InScenario, Kernel }
import ../main {
  enter, history_file, on_new_server_with, on_server, on_steady_day, refused, setup_file,
}

with scenarios, Kernel = InScenario {}

table Concurrent | arguments: Str {
  mark           | "mark backup"
  allow          | "mark backup --daily 10"
  unmark         | "unmark backup"
  rate           | "set --rate 6"
  balance        | "set --balance 50"
  announce       | "expect 54 --from 2999-01-09T18:00"
  clear          | "expect --clear"
  status         | "status"
}

test "without XDG_STATE_HOME, the files are under the home folder" {
  on_new_server_with(["HOME=/home/ann"], () => {
    expect run_command("set --rate 0 --cap 100 --balance 50") == CommandResult {}
    expect read_file("/home/ann/.local/state/credits/setup.json") is not none
  })
}

test "without HOME either, there's nowhere to keep them" {
  on_new_server_with([], () => expect run_command("status") == refused("HOME: it isn't set"))
}

test "a damaged file is reported, and isn't overwritten" {
  on_server(() => {
    write_file(setup_file, "[")
    outcome = run_command("set --rate 12 --cap 288 --balance 100")
    expect outcome.exit_code == 1 and outcome.stderr.contains("is damaged")
    expect read_file(setup_file) == "["
  })
}

test "a damaged history stops only the commands that read it, and isn't overwritten" {
  on_server(() => {
    write_file(history_file, "[")
    for command in ["status", "set --balance 5"] {
      outcome = run_command(command)
      expect outcome.exit_code == 1 and outcome.stderr.contains("is damaged")
    }

    enter(["mark reindex"])
    expect read_file(history_file) == "["
  })
}

test "a history with a time of day missing is reported under the names that the file has" {
  on_steady_day(() => {
    (before, after) = (read_file(history_file) else panic("it's saved")).cut_text(`"slots":[`)
    write_file(history_file, before + `"slots":[` + (after?.cut_text("}}},").1 else ""))
    expect run_command("status").stderr
      .ends_with(`is damaged: "daily": breaks a rule on "slots"` + "\n")
  })
}

test "two commands at once act as if one ran after the other" (
  first: Concurrent,
  second: Concurrent,
) {
  on_server(() => check_concurrent(first.arguments, second.arguments))
}

test "whatever fails, the figures are the old ones or the new ones" {
  on_server(() => check_all_or_nothing("set --rate 6 --balance 50"))
}

test "whatever fails, an announcement is saved whole or not at all" {
  on_server(() => check_all_or_nothing("expect 54 --from 2999-01-09T18:00 --hours 3"))
}
