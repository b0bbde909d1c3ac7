// A second copy of the program, which sleeps until a run ends and then resumes its jobs. That
// covers the endings that a run can't handle itself, such as SIGKILL.
import error
import exec { Exec }
import unix { ProcessControl }
import ./processes { Pid }
import ./procfs

// Returns its pid. It's never waited for, so no other process gets that pid during the run.
pub fn start() -> Int {
  claim if succeeds {
    last exec.start_detached returned :started(child) and Exec.pid(child) returned result
  }

  command: Command = "/proc/self/exe resume --after {unix.Process.pid()}"
  match exec.start_detached(command, exec.Start { group: :new_session }) {
    :started(child) => Exec.pid(child)
    :not_runnable => fail error.other("can't run /proc/self/exe as the watchdog")
    :failed(reason) => fail error.other("can't start the watchdog: {reason}")
  }
}

pub fn wait_for_end(pid: Pid) {
  watched = procfs.read_process(pid) else return
  if ProcessControl.wait_for_exit(pid, watched.id.started) is not :exited {
    fail error.other("can't wait for process {pid}")
  }
}
