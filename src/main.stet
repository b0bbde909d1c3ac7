// The command line.
import cli
import io
import ./outlook
import ./pattern { Pattern }
import ./procfs
import ./report
import ./setup { Figures, Setup }
import ./store

// Rations background jobs, so that a server has processor credits left for its daily rush.
type Action =
  | set(Figures)  // enter the earning rate, the cap and the balance, or correct them
  | status        // show the balance, and its projection for the next day

Action is cli.Cli

fn set(folder: Path, figures: Figures) {
  store.change_setup(folder, current => {
    Setup { opening: figures.open_account(current?.opening, procfs.read_meter()) }
  })
}

fn status(folder: Path) {
  account = store.load_setup(folder).opening.settled(procfs.read_meter())
  Console.print(report.account_lines(account))
  points = outlook.project(account, Pattern(), Clock.now())
  Console.print(report.outlook_lines(account.plan, points))
}

fn perform(action: Action) {
  folder = store.open()
  match action {
    :set(figures) => set(folder, figures)
    :status => status(folder)
  }
}

fn main() -> u8 {
  action = cli.read<Action>("credits") catch e { return cli.report(e) }
  perform(action) catch e { return io.report(1, "credits: {e}") }
  0
}
