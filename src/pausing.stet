// Pauses and resumes processes, and keeps a list of the paused ones that outlives a crash.
import error
import io
import json { Json }
import tasks
import unix { ProcessControl }
import ./processes { Pid, Process, ProcessId }
import ./procfs
import ./store
import ./warnings

data Paused { ids: List<ProcessId> }

Paused is Json { is_saved = true }

pub type Pauser {
  file: Path,
  pub readonly held: List<ProcessId>,  // the processes that we may have paused, parents first
  refused: Set<ProcessId> = Set(),     // those that this user isn't allowed to signal
  unwoken: Set<ProcessId> = Set(),     // the stopped wrappers that have been reported
}

// Takes over whatever an earlier run left paused. The caller has to hold the store's lock.
pub fn Pauser.recover(folder: Path, boot: Str) -> Pauser {
  claim if succeeds {
    last store.load<Paused>(from) returned saved
      and from == result.file
      and result.held == (saved?.ids else [])
      and result.refused.is_empty()
  }

  // Each boot has its own list. So a list needn't survive a power cut, and a pause never has to
  // wait for a sync behind a job's own writes.
  io.make_folders("{folder}/paused")
  for name in io.list_names("{folder}/paused") {
    if name != boot { io.remove("{folder}/paused/{name}") }
  }

  file: Path = "{folder}/paused/{boot}"
  Pauser { file, held: store.load<Paused>(file)?.ids else [] }
}

pub fn Pauser.can_pause(self, id: ProcessId) -> Bool {
  claim result != @refused.has(id)  // The runner's claims excuse whatever this rules out.

  not @refused.has(id)
}

// Whether the process has been sent SIGCONT, or turned out to be gone or running. Init can't stop.
spec fn is_resumed(id: ProcessId) -> Bool {
  id.pid == 1
    or ProcessControl.signal_exact(id.pid, id.started, :cont) returned :done
    or ProcessControl.signal_exact(id.pid, id.started, :cont) returned :failed(:missing)
    or procfs.is_stopped(id) returned false
}

// Pauses these jobs, and resumes any other that we've paused. A job that someone else has stopped
// is left for them to resume, unless it would be woken along with a process that we resume. Then
// it's taken over, so that it waits for its own turn.
pub fn Pauser.pause_only(edit self, jobs: [Process]) {
  claim before stop(id) {
    any job in jobs { job.id == id }
  }

  claim before stop(id) { last record(_, ids) returned _ and ids.has(id) }

  // A process stays on the saved list until it's resumed, unless we weren't allowed to pause it.
  claim before record(file, ids) {
    file == old @file
      and every id in old @held { ids.has(id) or is_resumed(id) or (old @refused).has(id) }
  }

  claim every id in @refused {
    (old @refused).has(id)
      or ProcessControl.signal_exact(id.pid, id.started, :stop) returned :failed(:denied)
  }

  // Even after a failure, the next call starts from the list that was saved.
  claim record.calls.size <= 1 and @file == old @file
  claim if last record(_, ids) returned _ { @held == ids } else { @held == old @held }

  // Every job is paused, and every other process is resumed.
  claim before resume_with_wrappers(id, _, _) {
    not (old @refused).has(id) and every job in jobs { job.id != id }
  }

  claim if succeeds {
    every job in jobs {
      job.is_stopped
        or job.has_ended
        or ProcessControl.signal_exact(job.id.pid, job.id.started, :stop) called
    }
  }

  claim if succeeds {
    every id in old @held {
      jobs.any(job => job.id == id) or is_resumed(id) or (old @refused).has(id)
    }
  }

  was_held = Set.of(@held)
  taken_over = wrappers_among(jobs, was_held)
  wanted = jobs.filter(job => job.is_running() or was_held.has(job.id) or taken_over.has(job.id))
  ids = wanted.map(job => job.id)
  prove every id in ids { jobs.any(job => job.id == id) }
  if ids == @held and wanted.all(job => not job.is_running()) { return }

  // The order matters: at every moment, the saved list has every process that we've left paused.
  staying = Set.of(ids)
  leaving = @held.filter(id => not staying.has(id) and @can_pause(id))
  resume_each(leaving, was_held.union(staying), edit @unwoken)
  record(@file, ids)
  @held = ids

  parents = Set.of(wanted.map(job => job.parent_pid))
  for job in wanted {
    if not job.is_running() and not taken_over.has(job.id) { continue }
    if not stop(job.id) {
      Log.line(warnings.may_not_pause(job))
      @refused.add(job.id)
    } else if parents.has(job.id.pid) {
      wait_until_stopped(job.id.pid)
    }
  }
}

// Whether each process that it held has been resumed since, apart from any that it couldn't pause.
pub spec fn Pauser.has_resumed_all(self) -> Bool {
  every id in @held { is_resumed(id) or @refused.has(id) }
}

// Whether it had paused this process, and hasn't resumed it since.
pub spec fn Pauser.has_kept(self, id: ProcessId) -> Bool {
  @held.has(id) and not is_resumed(id) and not @refused.has(id)
}

pub fn Pauser.resume_all(edit self) {
  claim if succeeds { (old self).has_resumed_all() }
  claim stop never called

  @pause_only([])
}

fn record(file: Path, ids: [ProcessId]) {
  claim if succeeds {
    last io.save(path, contents, _) returned _
      and path == file
      and json.spells(contents, Paused { ids })
  }

  io.save(file, json.encode(Paused { ids }), durable: false)
}

// Returns false if that isn't allowed.
fn stop(id: ProcessId) -> Bool {
  match ProcessControl.signal_exact(id.pid, id.started, :stop) {
    :done | :failed(:missing) => true
    :failed(:denied) => false
    :failed(reason) => fail error.other("can't pause process {id.pid}: {reason}")
  }
}

// A wrapper such as su or sudo stops itself when it sees its child stopped. So a parent gets a
// moment to stop before its children do, and is resumed after them.
fn wait_until_stopped(pid: Pid) {
  for _ in 0..20 {
    if procfs.read_process(pid) is not some(process) or not process.is_running() { return }
    _ = tasks.sleep(1ms)
  }
}

// Tries every one before it reports a failure.
fn resume_each(ids: [ProcessId], held: Set<ProcessId>, edit reported: Set<ProcessId>) {
  claim if succeeds {
    every id in ids { is_resumed(id) }
  }

  var failures = 0
  for at, id in reverse ids {
    invariant failures >= 0
    invariant failures > 0 or every done in ids[at..] { is_resumed(done) }

    resume_with_wrappers(id, held, edit reported) catch e {
      Log.line("{e}")
      failures += 1
    }
  }

  if failures > 0 {
    fail error.other("some jobs are still paused. Try `credits resume`")
  }
}

// A wrapper that isn't a job has stopped itself, and nothing else would wake it, even if the job
// has been killed since.
fn resume_with_wrappers(id: ProcessId, held: Set<ProcessId>, edit reported: Set<ProcessId>) {
  claim if succeeds { is_resumed(id) }

  // A failure ends the run, which isn't worth it for another user's process that we never paused.
  claim if fails and last ProcessControl.signal_exact(pid, _, _) returned :failed(:denied) {
    pid == id.pid
  }

  if not resume(id) { return }
  var below = id
  while stopped_parent(below) is some(parent) and parent.id.pid != 1 and not held.has(parent.id) {
    match ProcessControl.signal_exact(parent.id.pid, parent.id.started, :cont) {
      :done | :failed(:missing) => below = parent.id
      :failed(:denied) => {
        if reported.add(parent.id) { Log.line(warnings.may_not_wake(parent)) }
        return
      }
      :failed(reason) => fail error.other("can't wake process {parent.id.pid}: {reason}")
    }
  }
}

// Returns the jobs that would be woken along with the held processes that aren't among the jobs.
fn wrappers_among(jobs: [Process], held: Set<ProcessId>) -> Set<ProcessId> {
  unheld = Set.of(jobs.filter(job => job.is_stopped and not held.has(job.id)).map(job => job.id))
  var above = Set<ProcessId>()
  if unheld.is_empty() { return above }
  for id in held.difference(Set.of(jobs.map(job => job.id))) {
    var below = id
    while stopped_parent(below) is some(parent)
        and not held.has(parent.id)
        and above.add(parent.id) {
      below = parent.id
    }
  }

  above.intersection(unheld)
}

fn stopped_parent(id: ProcessId) -> Process? {
  child = try procfs.find(id)
  parent = try procfs.read_process(try Pid.of(child.parent_pid))
  if parent.is_stopped { parent } else { none }
}

// Returns false if the process is one that we can't have paused.
fn resume(id: ProcessId) -> Bool {
  if id.pid == 1 { return false }
  match ProcessControl.signal_exact(id.pid, id.started, :cont) {
    :done | :failed(:missing) => true
    // Otherwise root's run may have paused it.
    :failed(:denied) if not procfs.is_stopped(id) => false
    :failed(reason) => fail error.other("can't resume process {id.pid}: {reason}")
  }
}
