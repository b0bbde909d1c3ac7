// The command line.
import cli
import io
import unix { ProcessControl }
import ./announcement { Announcement, Notice }
import ./history { History }
import ./jobs
import ./outlook
import ./pausing { Pauser }
import ./processes { Pid }
import ./procfs
import ./rationer { Interval }
import ./report
import ./runner
import ./setup { Figures, Refusal, Setup, Target, Terms }
import ./store
import ./vigil
import ./warnings
import ./watchdog

// The foreground is never paused. Apart from SIGCONT, the only signal that's ever sent is SIGSTOP,
// to a process that a mark covers according to the latest marks and the latest look at /proc.
claim before ProcessControl.signal_exact(pid, started, what) {
  what is :cont
    or (what is :stop
      and last store.load_setup returned entered
      and last procfs.read_snapshot returned snapshot
      and jobs.is_covered(pid, started, snapshot, entered.marks))
}

claim never uses ProcessControl except [ProcessControl.signal_exact, ProcessControl.wait_for_exit]

// A paused job is never forgotten: nothing else signals a process or changes the saved list, and
// nothing is paused until there's a watchdog, which is never paused itself.
claim never uses ProcessControl.signal_exact except [Pauser.pause_only]
claim never uses pausing.record except [Pauser.pause_only]

claim never uses files except [
  files.read,
  pausing.record,
  Pauser.recover,
  store.open,
  store.change_setup,
  store.save_history,
  store.lock,
  store.is_locked,
  watchdog.start,
]

claim before pausing.stop(id) { last watchdog.start returned pid and id.pid != pid }

// Rations background jobs, so that a server has processor credits left for its daily rush.
type Action =
  | set(Figures)         // enter the earning rate, the cap and the balance, or correct them
  | mark(Target, Terms)  // let a process and its descendants be paused
  | unmark(Target)       // take a mark back
  | announce(Notice)     // announce a rush, so that jobs leave the credits for it
  | run(Pace)            // keep measuring and learning, and pause and resume the jobs
  | status               // show the balance, and its projection for the next day
  | resume(When)         // resume the jobs that a killed run left paused

data Pace {
  interval: Interval = 1s,  // the time between measurements
}

data When {
  after: Pid?,  // first wait for the process with this pid to end
}

Action is cli.Cli { announce as "expect" }

// Also returns whether its balance may be too low.
fn history_until_now(folder: Path, entered: Setup) -> (History, Bool) {
  var history = store.load_history(folder, entered)
  may_be_low = history.settle(entered.opening, procfs.read_meter())
  (history, may_be_low)
}

fn set(folder: Path, figures: Figures) {
  saved = store.change_setup(folder, current => {
    account = if current is some(entered) {
      history_until_now(folder, entered).0.account
    } else {
      none
    }

    opening = figures.open_account(account, procfs.read_meter())
    Setup { ..(current else Setup { opening, marks: [] }), opening }
  })

  if saved.opening.plan.has_thin_reserve() { Log.line(warnings.thin_reserve) }
}

fn mark(folder: Path, target: Target, terms: Terms) {
  snapshot = procfs.read_snapshot()
  added = target.to_mark(snapshot, unix.Process.pid())
  _ = store.change_setup(folder, current => {
    var changed = current else fail Refusal.not_set_up
    changed.add_mark(added, terms)
    changed
  })

  Console.print(report.mark_line(added, snapshot, unix.Process.pid()))
}

fn unmark(folder: Path, target: Target) {
  _ = store.change_setup(folder, current => {
    var changed = current else fail Refusal.not_set_up
    changed.remove_marks(target)
    changed
  })
}

fn announce(folder: Path, rush: Announcement) {
  if rush.is_over(Clock.now()) { fail Refusal.hours_are_over }
  save_announcement(folder, rush)
}

// Before the first figures, there's no announcement to clear.
fn clear_announcement(folder: Path) {
  save_announcement(folder, none) catch Refusal(:not_set_up) {}
}

fn save_announcement(folder: Path, announced: Announcement?) {
  _ = store.change_setup(folder, current => {
    Setup { ..(current else fail Refusal.not_set_up), announced }
  })
}

fn status(folder: Path) {
  entered = store.load_setup(folder)
  (history, may_be_low) = history_until_now(folder, entered)
  snapshot = procfs.read_snapshot()
  account = history.account
  now = Clock.now()
  Console.print(report.account_lines(account, may_be_low))
  Console.print(report.mark_lines(entered, history.tally, snapshot, unix.Process.pid(), now))
  Console.print(report.watch_lines(history.pattern, store.is_locked(folder)))
  if entered.announced is some(rush) and not rush.is_over(now) {
    Console.print(report.announcement_line(rush))
  }

  basis = history.basis(entered.announced, now, recent: none)
  points = outlook.project(account, basis)
  set_aside = entered.set_aside(snapshot)
  for_others = rationer.spare_for_others(account, basis, set_aside)
  Console.print(
    report.outlook_lines(account.plan, points, if set_aside > 0 { for_others } else { none })
  )
}

fn resume(folder: Path, after: Pid?) {
  if after is some(pid) { watchdog.wait_for_end(pid) }
  _lock = store.lock(folder)
  var pauser = Pauser.recover(folder, procfs.read_meter().boot)
  vigil.tell_of_inherited(pauser.held)
  pauser.resume_all()
}

fn perform(action: Action) {
  folder = store.open()
  match action {
    :set(figures) => set(folder, figures)
    :mark(target, terms) => mark(folder, target, terms)
    :unmark(target) => unmark(folder, target)
    :announce(notice) => match notice.to_announcement() {
      some(rush) => announce(folder, rush)
      none => clear_announcement(folder)
    }
    :run(pace) => runner.run(folder, pace.interval)
    :resume(when) => resume(folder, when.after)
    :status => status(folder)
  }
}

fn main() -> u8 {
  action = cli.read<Action>("credits") catch e { return cli.report(e) }
  perform(action) catch e { return io.report(1, "credits: {e}") }
  0
}
