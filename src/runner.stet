// The loop behind `run`.
import sockets
import unix { ProcessControl }
import ./activity
import ./jobs { Mark, Own }
import ./lookout { Lookout, glance_every }
import ./pausing { Pauser }
import ./processes { Process, ProcessId, Snapshot }
import ./procfs
import ./rationer { Interval, Rationer, Verdict }
import ./setup { Setup }
import ./store
import ./vigil { Vigil }
import ./warnings
import ./watchdog

// The kernel's counters make up the balance after a crash, so saving needn't be frequent.
const save_every = 1m

type Runner {
  folder: Path,
  own: Own,
  previous: Snapshot,  // as the last round saw it
  rationer: Rationer,
  pauser: Pauser,
  lookout: Lookout,
  vigil: Vigil,
}
  claim every method { @own == old @own }

// The time until the next round. `barred` has the marks of the jobs to look out for in it.
data Period { end: MonotonicTime, verdict: Verdict, barred: List<Mark> }

// Runs until a signal asks it to end, or something fails. Either way, it resumes the jobs.
pub fn run(folder: Path, interval: Interval) {
  claim after Runner.repeat returned _ { Pauser.resume_all called }
  claim after Runner.repeat failed _ { Pauser.resume_all called }

  // Only another run, or not being able to read the list of paused jobs, excuses it from that.
  claim Pauser.resume_all called
    or store.lock failed _
    or procfs.read_meter failed _
    or Pauser.recover failed _

  _lock = store.lock(folder)
  var pauser = Pauser.recover(folder, procfs.read_meter().boot)
  vigil.tell_of_inherited(pauser.held)
  var runner = Runner.start(folder, interval, pauser) catch e {
    wind_down(edit pauser, Vigil(), has_failed: true)
    fail e
  }

  sockets.receive_signals([:int, :term, :hup, :quit, :tstp], signals => {
    runner.repeat(signals) catch e {
      wind_down(edit runner.pauser, runner.vigil, has_failed: true)
      fail e
    }

    wind_down(edit runner.pauser, runner.vigil, has_failed: false)
    store.save_history(folder, runner.rationer.history)
  })
}

// Tells of the jobs that have ended, and resumes the rest. If the run has failed already, a second
// failure is only logged, so that it doesn't hide the first.
fn wind_down(edit pauser: Pauser, watching: Vigil, has_failed: Bool) {
  watching.finish()
  pauser.resume_all() catch e {
    if not has_failed { fail e }
    Log.line("credits: {e}")
  }
}

fn Runner.start(folder: Path, interval: Interval, pauser: Pauser) -> Runner {
  claim if succeeds {
    identical(result.pauser, pauser) and result.rationer.interval == interval
  }

  claim if succeeds {
    last unix.Process.pid returned pid
      and last watchdog.start returned watchdog_pid
      and result.own == Own { pid, watchdog_pid }
  }

  entered = store.load_setup(folder)
  var history = store.load_history(folder, entered)
  previous = procfs.read_snapshot()
  if history.settle(entered.opening, previous.meter) { Log.line(warnings.low_balance) }
  rationer = Rationer { history, interval }
  lookout = Lookout()
  watchdog_pid = watchdog.start()
  own = Own { pid: unix.Process.pid(), watchdog_pid }
  Runner { folder, own, previous, rationer, pauser, lookout, vigil: Vigil() }
}

// Whether, at the latest look, the process is no longer a job, has a place in this turn or is a
// script that waits by having its children paused.
spec fn may_go_on(id: ProcessId, verdict: Verdict, own: Own) -> Bool {
  last store.load_setup returned entered
    and last procfs.read_snapshot returned snapshot
    and every _, process in snapshot.by_pid {
      process.id != id
        or not jobs.is_job(process, snapshot, entered.marks, own)
        or verdict.admits(process, snapshot, own)
        or snapshot.is_supervised_script(process)
    }
}

// Whether, at the latest look, the process has no place in a turn.
spec fn is_left_out(id: ProcessId, verdict: Verdict, own: Own) -> Bool {
  last procfs.read_snapshot returned snapshot and any _, process in snapshot.by_pid {
    process.id == id and not verdict.admits(process, snapshot, own)
  }
}

// Whether, at the latest look, the process isn't a supervised script, or else its caller is a job.
spec fn is_safe_to_stop(id: ProcessId) -> Bool {
  last store.load_setup returned entered
    and last procfs.read_snapshot returned snapshot
    and any _, process in snapshot.by_pid {
      process.id == id
        and (not snapshot.is_supervised_script(process) or any _, caller in snapshot.by_pid {
          caller.id.pid == process.parent_pid
            and jobs.is_covered(caller.id.pid, caller.id.started, snapshot, entered.marks)
        })
    }
}

fn Runner.repeat(edit self, signals: sockets.SignalQueue) {
  // It never waits past the time when the next round is due.
  claim before sockets.SignalQueue.next(_, wait) {
    last Runner.round returned period
      and last Clock.monotonic returned now
      and wait <= max(period.end - now, 0s)
  }

  // A job is never paused during a turn that's for it, and isn't let go at any other time.
  claim before pausing.stop(id) {
    last Rationer.round returned verdict and is_left_out(id, verdict, old @own)
  }

  claim before pausing.resume_with_wrappers(id, _, _) {
    last Rationer.round returned verdict and may_go_on(id, verdict, old @own)
  }

  // No shell in the foreground sees its script stopped, and takes that for the script's end.
  claim before pausing.stop(id) { is_safe_to_stop(id) }

  // The first round is saved, or `status` and `set` would add this run's time to the gap before it.
  var next_save = Clock.monotonic()
  loop {
    period = @round()

    // A save can be slow, so it's made during a turn. Between two, the jobs would run unpaid.
    if Clock.monotonic() >= next_save {
      store.save_history(@folder, @rationer.history)
      next_save = Clock.monotonic() + save_every
    }

    // Ctrl-Z is ignored, since it would leave the jobs paused with nobody to resume them.
    if @wait_out(period, signals) is some(signal) and signal != :tstp { return }
  }
}

// Waits for the end of the period or for a signal, and pauses the barred jobs that start meanwhile.
fn Runner.wait_out(edit self, period: Period, signals: sockets.SignalQueue) -> unix.SignalKind? {
  loop {
    left = max(period.end - Clock.monotonic(), 0s)
    is_idle = period.barred.is_empty() and not @vigil.has_stops_to_confirm()
    if is_idle or left <= glance_every { return signals.next(wait: left) }
    if signals.next(wait: glance_every) is some(signal) { return signal }
    @vigil.confirm_stops()
    if period.barred.is_empty() { continue }

    boot = @previous.meter.boot
    is_sighted = @lookout.glance(process => {
      (period.barred.any(mark => mark.matches(process, boot)) or @vigil.has(process.parent_pid))
        and not period.verdict.admits(process, @previous, @own)
    })

    if is_sighted { @pause_newcomers(period.verdict) }
  }
}

// A sighting is only a hint. What's paused is decided from a full look, as in a round.
fn Runner.pause_newcomers(edit self, verdict: Verdict) {
  claim if succeeds { has_paused_rest(verdict, old @pauser, old @own) }

  entered = store.load_setup(@folder)
  snapshot = procfs.read_snapshot()
  found = @find_jobs(snapshot, entered.marks)
  @hold_back(left_out(found, verdict, snapshot, @own), entered, snapshot)
}

fn Runner.hold_back(edit self, waiting: [Process], entered: Setup, snapshot: Snapshot) {
  claim if succeeds {
    every job in waiting {
      snapshot.is_supervised_script(job)
        or not job.is_running()
        or ProcessControl.signal_exact(job.id.pid, job.id.started, :stop) called
    }
  }

  claim before pausing.resume_with_wrappers(id, _, _) {
    (old @pauser).can_pause(id)
      and every job in waiting { job.id != id or snapshot.is_supervised_script(job) }
  }

  @pauser.pause_only(to_pause(waiting, snapshot))
  @vigil.follow(waiting, @pauser.held, entered, snapshot, @own)
}

// A supervised script is left alone, and waits because what it starts is paused. But if its caller
// is paused first, that can't react, so there's no harm in pausing the script too.
fn to_pause(waiting: [Process], snapshot: Snapshot) -> List<Process> {
  claim every job in result { waiting.has(job) }
  claim every job in waiting {
    result.has(job)
      == (not snapshot.is_supervised_script(job) or any caller in waiting {
        caller.id.pid == job.parent_pid and not snapshot.is_supervised_script(caller)
      })
  }

  unsupervised = waiting.filter(job => not snapshot.is_supervised_script(job))
  paused = Set.of(unsupervised.map(job => Int(job.id.pid)))
  waiting.filter(job => not snapshot.is_supervised_script(job) or paused.has(job.parent_pid))
}

fn left_out(found: [Process], verdict: Verdict, snapshot: Snapshot, own: Own) -> List<Process> {
  claim every job in result { found.has(job) and not verdict.admits(job, snapshot, own) }
  claim every job in found { result.has(job) or verdict.admits(job, snapshot, own) }

  found.filter(job => not verdict.admits(job, snapshot, own))
}

fn Runner.find_jobs(self, snapshot: Snapshot, marks: [Mark]) -> List<Process> {
  jobs.find(snapshot, marks, @own).filter(job => @pauser.can_pause(job.id))
}

// Whether each job that was running at the latest look has a place in the turn or is a supervised
// script, or else has been sent SIGSTOP, if that's allowed.
spec fn has_paused_rest(verdict: Verdict, pauser: Pauser, own: Own) -> Bool {
  last store.load_setup returned entered
    and last procfs.read_snapshot returned snapshot
    and every _, job in snapshot.by_pid {
      not jobs.is_job(job, snapshot, entered.marks, own)
        or verdict.admits(job, snapshot, own)
        or snapshot.is_supervised_script(job)
        or job.is_stopped
        or job.has_ended
        or not pauser.can_pause(job.id)
        or ProcessControl.signal_exact(job.id.pid, job.id.started, :stop) called
    }
}

fn Runner.round(edit self) -> Period {
  // The verdict is reached from the latest figures, the latest look at /proc and the time now.
  claim before Rationer.round(_, figures, seen, _, _, now) {
    last store.load_setup returned entered
      and last procfs.read_snapshot returned snapshot
      and last Clock.now returned time
      and identical(figures, entered)
      and identical(seen, snapshot)
      and now == time
  }

  // It goes by the use since the last round's look, and the next round carries on from this one.
  claim before Rationer.round(_, _, seen, used, _, _) {
    last activity.measure(earlier, later, _) returned measured
      and identical(earlier, old @previous)
      and identical(later, seen)
      and identical(used, measured)
  }

  claim if succeeds {
    last procfs.read_snapshot returned snapshot and identical(@previous, snapshot)
  }

  // The jobs that the verdict admits are resumed, and the rest are paused.
  claim if succeeds {
    last Rationer.round returned verdict
      and result.verdict == verdict
      and has_paused_rest(verdict, old @pauser, old @own)
      and every id: ProcessId {
        if (old @pauser).has_kept(id) { is_left_out(id, verdict, old @own) }
      }
  }

  // That lasts for just the turn that was granted, or else for one interval.
  claim if succeeds {
    last Clock.monotonic returned now and match result.verdict {
      :run(turn_ms, _) => result.end == now + Duration.from_ms(turn_ms)
      :pause => result.end == now + @rationer.interval
    }
  }

  claim if succeeds and result.verdict is :run(_, none) {
    (old @pauser).has_resumed_all() and result.barred.is_empty()
  }

  claim if succeeds { Rationer.round.calls.size == 1 }

  // The setup is read first, so that its meter reading is never newer than the snapshot's.
  entered = store.load_setup(@folder)
  snapshot = procfs.read_snapshot()
  found = @find_jobs(snapshot, entered.marks)
  measured = activity.measure(@previous, snapshot, found)
  is_alert = @lookout.update_alert(@previous, snapshot, measured)

  @vigil.begin_round(measured, snapshot)
  verdict = @rationer.round(entered, snapshot, measured, @own, Clock.now())
  began = Clock.monotonic()
  waiting = left_out(found, verdict, snapshot, @own)

  // Without this step, the claim that the rest are paused takes a long search.
  prove every _, job in snapshot.by_pid {
    if jobs.is_job(job, snapshot, entered.marks, @own) and @pauser.can_pause(job.id) {
      waiting.has(job) or verdict.admits(job, snapshot, @own)
    }
  }

  @hold_back(waiting, entered, snapshot)
  @vigil.end_round()

  end = match verdict {
    :run(turn_ms, _) => began + Duration.from_ms(turn_ms)
    :pause => Clock.monotonic() + @rationer.interval
  }

  @previous = snapshot
  Period { end, verdict, barred: if is_alert { verdict.barred(entered.marks) } else { [] } }
}
