// Entering the figures with `set`.
import server/scenarios { CommandResult, read_file, run_command }
import ../machines { InScenario, Kernel, set_counters }
import ../main { on_new_server, on_server, refused, setup_file, status_line, warned }

with scenarios, Kernel = InScenario {}

test "the first figures have to be complete" {
  on_new_server(() => {
    expect run_command(each("status", "mark backup", "run", "set --rate 12 --cap 288"))
      == refused("first enter the figures, as in: credits set --rate 12 --cap 288 --balance 100")
  })
}

test "impossible figures change nothing" {
  on_server(() => {
    before = read_file(setup_file)
    expect run_command("set --balance 288.000001") == refused("the balance can't be above the cap")
    expect run_command("set --cap 20") == refused("the reserve can't be above the cap")
    for figure in ["--rate -1", "--rate 0.001", "--rate 10001", "--cap 1000001", "--balance x"] {
      expect run_command("set {figure}").exit_code == 2
    }

    expect read_file(setup_file) == before
  })
}

test "a new rate applies from now on, and a lower cap cuts the balance" {
  on_server(() => {
    set_counters(2h, 0s)
    expect run_command("set --rate 81.6") == warned
    set_counters(3h, 0s)
    expect status_line(0) == "Balance  193.60 of 288.00 credits"
    expect run_command("set --cap 144") == warned
    expect status_line(0) == "Balance  144.00 of 144.00 credits"
  })
}

test "set warns whenever it leaves a reserve of less than half an hour's earnings" {
  on_new_server(() => {
    expect run_command("set --rate 12 --cap 59 --balance 0") == warned
    expect run_command("set --reserve 5.99") == warned
    expect status_line(2) == "Reserve  5.99"
    expect run_command("set --balance 60") == refused("the balance can't be above the cap")
    expect run_command("set --reserve 5.999999") == warned
    expect run_command("set --reserve 6") == CommandResult {}
    expect run_command("set --rate 24") == warned
    expect run_command("set --rate 0 --reserve 0") == CommandResult {}
  })
}
