// Works out the name that a process goes by, from the kernel's short name for it and its arguments.
// Those come as /proc has them, with a zero byte after each.

const short_name_bytes = 15
const version_chars = ascii_set("0123456789.")

// A plain option takes no value, and leaves the interpreter to run the script that follows it. If
// `plain_letters` is none, the interpreter goes by its own name whatever it runs.
table Interpreter | is_shell: Bool | plain_letters: Str? {
  sh              | true           | "euxv"
  bash            | true           | "euxv"
  dash            | true           | "euxv"
  zsh             | true           | "euxv"
  ash             | true           | none
  rbash           | true           | none
  ksh             | true           | none
  mksh            | true           | none
  csh             | true           | none
  tcsh            | true           | none
  fish            | true           | none
  python          | false          | "uBOEIs"
  perl            | false          | "w"
  ruby            | false          | "w"
  node            | false          | ""
  php             | false          | ""
}

// Whether the process may go by something other than its short name.
pub fn needs_arguments(short_name: [u8]) -> Bool {
  short_name.size >= short_name_bytes or script_runner_named(short_name) is not none
}

// The name of a process that `needs_arguments`, or none if it can't be found.
pub fn name_from(short_name: [u8], arguments: [u8]) -> Text? {
  running = script_runner_named(short_name) else return full_name(short_name, arguments)
  script_name(running, arguments) else short_name.utf8_lossy()
}

pub fn is_shell(name: [u8]) -> Bool { interpreter_named(name)?.is_shell == true }

// A script that's started through env or as `python3 job.py` has its interpreter's name. After any
// but a plain option there's no telling which argument is the script, and a wrong guess could pause
// the foreground.
fn script_name(running: Interpreter, arguments: [u8]) -> Text? {
  words = arguments.split(0).list()

  // Since its name was read, a shell's child may have become `vim job.sh`, or another interpreter.
  started = try script_runner_named(file_name(try words.first()))
  options =
    try words[1..].find_where(word => not (running.is_plain(word) and started.is_plain(word)))
  script = words[1 + options]
  if script.is_empty() or script.starts_with("-") { return none }

  // A shell's options may go on with a plus, as in `bash -e +x job.sh`.
  if running.is_shell and options > 0 and script.starts_with("+") { return none }
  file_name(script).utf8_lossy()
}

fn Interpreter.is_plain(self, option: [u8]) -> Bool {
  letters = option.strip_prefix("-") else return false
  plain = @plain_letters else return false
  not letters.is_empty() and letters.all(letter => plain.bytes.has(letter))
}

// The kernel cuts a name short, so two programs could pass for each other. The whole name is in the
// first argument, or for a script, after its interpreter's path and that one's option. Returns none
// if it isn't there, as when a process has overwritten its arguments with a title.
fn full_name(short_name: [u8], arguments: [u8]) -> Text? {
  first = arguments.cut(0).0
  after_space = first.cut(' ').1

  // A path that's in a title, or follows one, could mean anything. A folder with a space in its
  // name looks just the same.
  if after_space is some(rest) and rest.has('/') { return none }
  may_run_script = first.starts_with("/") and after_space is none
  for argument in arguments.split(0).list().first_items(if may_run_script { 3 } else { 1 }) {
    name = file_name(argument)
    if name.starts_with(short_name) { return name.utf8_lossy() }
  }

  none
}

// Returns the interpreter of this name, if it's one that may go by its script's.
fn script_runner_named(name: [u8]) -> Interpreter? {
  interpreter = try interpreter_named(name)
  if interpreter.plain_letters is none { none } else { interpreter }
}

fn interpreter_named(name: [u8]) -> Interpreter? {
  Interpreter.from_name(try name.trim_chars(version_chars).utf8())
}

pub fn file_name(path: [u8]) -> [u8] { path.cut_last('/').1 else path }
