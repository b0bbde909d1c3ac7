// The command line.
import cli
import io
import unix
import ./outlook
import ./pattern { Pattern }
import ./procfs
import ./report
import ./setup { Figures, Refusal, Setup, Target }
import ./store

// Rations background jobs, so that a server has processor credits left for its daily rush.
type Action =
  | set(Figures)    // enter the earning rate, the cap and the balance, or correct them
  | mark(Target)    // let a process and its descendants be paused
  | unmark(Target)  // take a mark back
  | status          // show the balance, and its projection for the next day

Action is cli.Cli

fn set(folder: Path, figures: Figures) {
  store.change_setup(folder, current => {
    opening = figures.open_account(current?.opening, procfs.read_meter())
    Setup { opening, marks: current?.marks else [] }
  })
}

fn mark(folder: Path, target: Target) {
  snapshot = procfs.read_snapshot()
  added = target.to_mark(snapshot, unix.Process.pid())
  store.change_setup(folder, current => {
    var changed = current else fail Refusal.not_set_up
    changed.add_mark(added)
    changed
  })

  Console.print(report.mark_lines([added], snapshot, unix.Process.pid()))
}

fn unmark(folder: Path, target: Target) {
  store.change_setup(folder, current => {
    var changed = current else fail Refusal.not_set_up
    changed.remove_marks(target)
    changed
  })
}

fn status(folder: Path) {
  entered = store.load_setup(folder)
  snapshot = procfs.read_snapshot()
  account = entered.opening.settled(snapshot.meter)
  Console.print(report.account_lines(account))
  Console.print(report.mark_lines(entered.marks, snapshot, unix.Process.pid()))
  points = outlook.project(account, Pattern(), Clock.now())
  Console.print(report.outlook_lines(account.plan, points))
}

fn perform(action: Action) {
  folder = store.open()
  match action {
    :set(figures) => set(folder, figures)
    :mark(target) => mark(folder, target)
    :unmark(target) => unmark(folder, target)
    :status => status(folder)
  }
}

fn main() -> u8 {
  action = cli.read<Action>("credits") catch e { return cli.report(e) }
  perform(action) catch e { return io.report(1, "credits: {e}") }
  0
}
