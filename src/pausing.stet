// Pauses and resumes processes, and keeps a list of the paused ones that outlives a crash.
import error
import io
import json { Json }
import tasks
import unix { ProcessControl }
import ./processes { Pid, Process, ProcessId }
import ./procfs
import ./store

data Paused { ids: List<ProcessId> }

Paused is Json { is_saved = true }

pub type Pauser {
  file: Path,
  held: List<ProcessId>,            // the processes that we may have paused, parents first
  refused: Set<ProcessId> = Set(),  // those that this user isn't allowed to signal
}

// Takes over whatever an earlier run left paused. The caller has to hold the store's lock.
pub fn Pauser.recover(folder: Path, boot: Str) -> Pauser {
  // Each boot has its own list. So a list needn't survive a power cut, and a pause never has to
  // wait for a sync behind a job's own writes.
  io.make_folders("{folder}/paused")
  for name in io.list_names("{folder}/paused") {
    if name != boot { io.remove("{folder}/paused/{name}") }
  }

  file: Path = "{folder}/paused/{boot}"
  Pauser { file, held: store.load<Paused>(file)?.ids else [] }
}

pub fn Pauser.can_pause(self, id: ProcessId) -> Bool { not @refused.has(id) }

// Pauses these jobs, and resumes any other that we've paused. A job that someone else has stopped
// is left for them to resume.
pub fn Pauser.pause_only(edit self, jobs: [Process]) {
  claim before stop(id) {
    any job in jobs { job.id == id }
  }

  claim before stop(id) { last record(_, ids) returned _ and ids.has(id) }

  was_held = Set.of(@held)
  wanted = jobs.filter(job => not job.is_stopped or was_held.has(job.id))
  ids = wanted.map(job => job.id)
  if ids == @held and wanted.all(job => job.is_stopped) { return }

  // The order matters: at every moment, the saved list has every process that we've left paused.
  staying = Set.of(ids)
  resume_each(@held.filter(id => not staying.has(id) and @can_pause(id)), was_held)
  record(@file, ids)
  @held = ids

  parents = Set.of(wanted.map(job => job.parent_pid))
  for job in wanted {
    if job.is_stopped { continue }
    if not stop(job.id) {
      name = job.name else "a job"
      Log.line("not allowed to pause {name} ({job.id.pid}), so it counts as foreground")
      @refused.add(job.id)
    } else if parents.has(job.id.pid) {
      wait_until_stopped(job.id.pid)
    }
  }
}

pub fn Pauser.resume_all(edit self) { @pause_only([]) }

fn record(file: Path, ids: [ProcessId]) {
  io.save(file, json.encode(Paused { ids }), durable: false)
}

// Returns false if that isn't allowed.
fn stop(id: ProcessId) -> Bool {
  match ProcessControl.signal_exact(id.pid, id.started, :stop) {
    :done | :failed(:missing) => true
    :failed(:denied) => false
    :failed(reason) => fail error.other("can't pause process {id.pid}: {reason}")
  }
}

// A wrapper such as su or sudo stops itself when it sees its child stopped. So a parent gets a
// moment to stop before its children do, and is resumed after them.
fn wait_until_stopped(pid: Pid) {
  for _ in 0..20 {
    if procfs.read_process(pid) is not some(process) or process.is_stopped { return }
    _ = tasks.sleep(1ms)
  }
}

// Tries every one before it reports a failure.
fn resume_each(ids: [ProcessId], held: Set<ProcessId>) {
  var failures = 0
  for id in reverse ids {
    resume_with_wrappers(id, held) catch e {
      Log.line("{e}")
      failures += 1
    }
  }

  if failures > 0 {
    fail error.other("some jobs are still paused. Try `credits resume`")
  }
}

// A wrapper that isn't a job has stopped itself, and nothing else would wake it.
fn resume_with_wrappers(id: ProcessId, held: Set<ProcessId>) {
  var next = id
  while resume(next) {
    child = procfs.read_process(next.pid) else return
    parent = procfs.read_process(Pid.of(child.parent_pid) else return) else return
    if not parent.is_stopped or held.has(parent.id) { return }
    next = parent.id
  }
}

// Returns false if the process is gone, or is one that we can't have paused.
fn resume(id: ProcessId) -> Bool {
  if id.pid == 1 { return false }
  match ProcessControl.signal_exact(id.pid, id.started, :cont) {
    :done => true
    :failed(:missing) => false
    :failed(:denied) if not is_stopped_now(id) => false  // Otherwise root's run may have paused it.
    :failed(reason) => fail error.other("can't resume process {id.pid}: {reason}")
  }
}

fn is_stopped_now(id: ProcessId) -> Bool {
  procfs.read_process(id.pid) is some(process) and process.id == id and process.is_stopped
}
