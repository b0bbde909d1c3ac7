// The loop behind `run`.
import sockets
import unix { ProcessControl }
import ./jobs
import ./pausing { Pauser }
import ./procfs
import ./rationer { Interval, Rationer }
import ./store
import ./watchdog

// The kernel's counters make up the balance after a crash, so saving needn't be frequent.
const save_every = 1m

type Runner { folder: Path, rationer: Rationer, pauser: Pauser }

// Runs until a signal asks it to end, or something fails. Either way, it resumes the jobs.
pub fn run(folder: Path, interval: Interval) {
  claim after Runner.repeat returned _ { Pauser.resume_all called }
  claim after Runner.repeat failed _ { Pauser.resume_all called }

  entered = store.load_setup(folder)
  _lock = store.lock(folder)
  history = store.load_history(folder, entered)
  previous = procfs.read_snapshot()
  pauser = Pauser.recover(folder, previous.meter.boot)
  var runner = Runner { folder, rationer: Rationer { history, previous, interval }, pauser }
  watchdog.start()

  sockets.receive_signals([:int, :term, :hup, :quit, :tstp], signals => {
    runner.repeat(signals) catch e {
      runner.pauser.resume_all() catch also { Log.line("credits: {also}") }
      fail e
    }

    runner.pauser.resume_all()
    store.save_history(folder, runner.rationer.history)
  })
}

fn Runner.repeat(edit self, signals: sockets.SignalQueue) {
  // It waits just until the next round is due.
  claim before sockets.SignalQueue.next(_, wait) {
    last Runner.round returned due
      and last Clock.monotonic returned now
      and wait == max(due - now, 0s)
  }

  var last_save = Clock.monotonic()
  loop {
    due = @round()

    // A save can be slow, so it's made during a turn. Between two, the jobs would run unpaid.
    if Clock.monotonic() - last_save >= save_every {
      store.save_history(@folder, @rationer.history)
      last_save = Clock.monotonic()
    }

    // Ctrl-Z is ignored, since it would leave the jobs paused with nobody to resume them.
    left = max(due - Clock.monotonic(), 0s)
    if signals.next(wait: left) is some(signal) and signal != :tstp { return }
  }
}

// Whether each job that was running at the latest look has been sent SIGSTOP, if that's allowed.
spec fn has_paused_all(pauser: Pauser) -> Bool {
  last store.load_setup returned entered
    and last procfs.read_snapshot returned snapshot
    and last unix.Process.pid returned own_pid
    and every _, job in snapshot.by_pid {
      not jobs.has_to_wait(job, snapshot, entered.marks, own_pid)
        or job.is_stopped
        or not pauser.can_pause(job.id)
        or ProcessControl.signal_exact(job.id.pid, job.id.started, :stop) called
    }
}

// Returns when the next round is due.
fn Runner.round(edit self) -> MonotonicTime {
  // The verdict is reached from the latest figures, the latest look at /proc and the time now.
  claim before Rationer.round(_, opening, seen, _, now) {
    last store.load_setup returned entered
      and last procfs.read_snapshot returned snapshot
      and last Clock.now returned time
      and opening == entered.opening
      and identical(seen, snapshot)
      and now == time
  }

  // The jobs are resumed for just the turn that was granted, or else paused for one interval.
  claim if succeeds {
    last Rationer.round returned verdict and last Clock.monotonic returned now and match verdict {
      :run(turn_ms) => (old @pauser).has_resumed_all() and result == now + Duration.from_ms(turn_ms)
      :pause => has_paused_all(old @pauser) and result == now + @rationer.interval
    }
  }

  claim before pausing.stop(_) { last Rationer.round returned :pause }
  claim if succeeds { Rationer.round.calls.size == 1 }

  // The setup is read first, so that its meter reading is never newer than the snapshot's.
  entered = store.load_setup(@folder)
  snapshot = procfs.read_snapshot()
  found =
    jobs.find(snapshot, entered.marks, unix.Process.pid()).filter(job => @pauser.can_pause(job.id))
  match @rationer.round(entered.opening, snapshot, found, Clock.now()) {
    :run(turn_ms) => {
      began = Clock.monotonic()
      @pauser.resume_all()
      began + Duration.from_ms(turn_ms)
    }
    :pause => {
      @pauser.pause_only(found)
      Clock.monotonic() + @rationer.interval
    }
  }
}
