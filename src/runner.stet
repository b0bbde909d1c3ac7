// The loop behind `run`.
import sockets
import unix
import ./foreground
import ./history { History }
import ./jobs
import ./pattern { Sample }
import ./processes { Snapshot }
import ./procfs
import ./store

// The kernel's counters make up the balance after a crash, so saving needn't be frequent.
const save_every = 1m

pub type Interval = Duration where 100ms <= it <= 1m

type Runner { folder: Path, history: History, previous: Snapshot }

// Runs until a signal asks it to end.
pub fn run(folder: Path, interval: Interval) {
  entered = store.load_setup(folder)
  _lock = store.lock(folder)
  var runner = Runner {
    folder,
    history: store.load_history(folder, entered),
    previous: procfs.read_snapshot(),
  }

  sockets.receive_signals([:int, :term, :hup, :quit], signals => runner.repeat(signals, interval))
  store.save_history(folder, runner.history)
}

fn Runner.repeat(edit self, signals: sockets.SignalQueue, interval: Interval) {
  var last_save = Clock.monotonic()
  loop {
    @round()
    if signals.next(wait: interval) is not none { return }
    if Clock.monotonic() - last_save >= save_every {
      store.save_history(@folder, @history)
      last_save = Clock.monotonic()
    }
  }
}

fn Runner.round(edit self) {
  // The setup is read first, so that its meter reading is never newer than the snapshot's.
  entered = store.load_setup(@folder)
  snapshot = procfs.read_snapshot()
  now = Clock.now()
  found = jobs.find(snapshot, entered.marks, unix.Process.pid())
  @history.settle(entered.opening, snapshot.meter)
  recent = Sample.from_usage(foreground.usage(@previous, snapshot, found))
  if recent is some(sample) { @history.learn(sample, now) }
  @previous = snapshot
}
