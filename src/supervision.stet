// Judges which shell scripts are supervised, which means that a shell with job control or tmux has
// started them. If such a script stopped, the shell would go on to its next command, and tmux would
// wake it and all that it started.
import ./names { file_name }
import ./processes { Entry, Pid }

// Arguments cost a read, so `arguments_of` is called only where the entries leave the answer open.
// It returns none for a process that has gone.
pub fn is_supervised_script<E>(
  child: Entry,
  parent: Entry,
  arguments_of: fn(Pid) -> List<u8>? fails E,
) -> Bool {
  if not is_tmux(parent) {
    if not has_own_group(child, parent) { return false }
    parent_arguments = arguments_of(parent.process.id.pid) else return false
    if not runs_shell(parent, parent_arguments) { return false }
  }

  arguments = arguments_of(child.process.id.pid) else return false
  may_be_shell_script(child, arguments)
}

fn is_tmux(entry: Entry) -> Bool { entry.process.name is some("tmux" | "tmux: server") }

// Job control puts each command in a process group of its own, within the shell's session.
fn has_own_group(child: Entry, parent: Entry) -> Bool {
  child.group != parent.group and child.session == parent.session
}

// A shell that runs a script may have the script's name, and a login shell any first argument.
fn runs_shell(entry: Entry, arguments: [u8]) -> Bool {
  names.is_shell(entry.short_name) or names.is_shell(file_name(arguments.cut(0).0))
}

// A process has its script's name for an instant before it has any arguments, and `env` has it
// until it starts the interpreter. One that's caught then is judged again at the next look.
fn may_be_shell_script(entry: Entry, arguments: [u8]) -> Bool {
  if arguments.is_empty() { return not entry.has_lost_first_thread }
  words = arguments.split(0).list()
  if file_name(words[0]) == "env" { return true }
  if not runs_shell(entry, arguments) { return false }

  // With -c or -s, the commands don't come from a file.
  for word in words[1..] {
    if not word.starts_with("-") { return not word.is_empty() }
    if not word.starts_with("--") and (word.has('c') or word.has('s')) { return false }
  }

  false
}
