// The loop behind `run`.
import sockets
import unix
import ./jobs
import ./pausing { Pauser }
import ./procfs
import ./rationer { Interval, Rationer }
import ./store
import ./watchdog

// The kernel's counters make up the balance after a crash, so saving needn't be frequent.
const save_every = 1m

type Runner { folder: Path, rationer: Rationer, pauser: Pauser }

// Runs until a signal asks it to end, or something fails. Either way, it resumes the jobs.
pub fn run(folder: Path, interval: Interval) {
  entered = store.load_setup(folder)
  _lock = store.lock(folder)
  history = store.load_history(folder, entered)
  previous = procfs.read_snapshot()
  pauser = Pauser.recover(folder, previous.meter.boot)
  var runner = Runner { folder, rationer: Rationer { history, previous, interval }, pauser }
  watchdog.start()

  sockets.receive_signals([:int, :term, :hup, :quit, :tstp], signals => {
    runner.repeat(signals) catch e {
      runner.pauser.resume_all() catch also { Log.line("credits: {also}") }
      fail e
    }

    runner.pauser.resume_all()
    store.save_history(folder, runner.rationer.history)
  })
}

fn Runner.repeat(edit self, signals: sockets.SignalQueue) {
  var last_save = Clock.monotonic()
  loop {
    until_next = @round()

    // Ctrl-Z is ignored, since it would leave the jobs paused with nobody to resume them.
    if signals.next(wait: until_next) is some(signal) and signal != :tstp { return }
    if Clock.monotonic() - last_save >= save_every {
      store.save_history(@folder, @rationer.history)
      last_save = Clock.monotonic()
    }
  }
}

// Returns the time until the next round.
fn Runner.round(edit self) -> Duration {
  // The setup is read first, so that its meter reading is never newer than the snapshot's.
  entered = store.load_setup(@folder)
  snapshot = procfs.read_snapshot()
  found =
    jobs.find(snapshot, entered.marks, unix.Process.pid()).filter(job => @pauser.can_pause(job.id))
  match @rationer.round(entered.opening, snapshot, found, Clock.now()) {
    :run(turn_ms) => {
      @pauser.resume_all()
      Duration.from_ms(turn_ms)
    }
    :pause => {
      @pauser.pause_only(found)
      @rationer.interval
    }
  }
}
