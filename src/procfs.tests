import system { FakeDisk }
import unix { FakeProcess, ProcessControl }
import ./machines { InFakes, Kernel, boot, process, show, show_program, stat_line }

with Fs, Disk, FileInfo, FileControl = FakeDisk.new(),
  ProcessControl = FakeProcess {},
  Kernel = InFakes {}

test parse_uptime {
  "61.25 197.35\n" => 61_250
  "-1.00 0.00\n"   => none
  ""               => none
}

test parse_busy {
  "cpu  1 2 4 8 16 32 64 128 256 512\ncpu0 1 1 1 1 1 1 1 1 1 1\n" => 1030
  "cpu  1 2 4 8\n"                         => none
  "cpu  9223372036854775807 1 0 0 0 0 0\n" => none
  ""                                       => none
}

test parse_processors {
  "cpu  1\ncpu0 1\ncpu1 1\nintr 5\n" => 2
  "cpu  1\n"                         => none
}

test parse_latest_pid {
  "1.48 0.85 0.33 2/154 3954\n"  => 3954
  "0.00 0.00 0.00 0/0 0\n"       => 0
  "0.00 0.00 0.00 0/0 4194305\n" => none
  "1.48 0.85 0.33 2/154\n"       => none
}

test "a real line from the kernel is understood" {
  line = "1974 (cat) T 1949 1949 1420 0 -1 4194304 101 0 0 0 1 2 4 8 20 0 1 0 6125 3133440 409\n"
  expect parse_status(1974, line)?.process == Process {
    id: ProcessId { pid: 1974, started: 6125 },
    parent_pid: 1949,
    name: "cat",
    is_stopped: true,
    own_ms: 30,
    reaped_ms: 120,
  }

  expect parse_status(1974, "1974 (cat) R 1949") is none
}

test "a process has ended only once all its threads have" {
  threads = each(1, 2)
  line = "1974 (cat) Z 1949 1949 1420 0 -1 4227084 101 0 0 0 1 2 4 8 20 0 {threads} 0 6125 0 0\n"
  expect parse_status(1974, line)?.process.has_ended == (threads == 1)
}

test "a name can't pass for the fields after it" {
  tricky = process(7, 3, each("a) S 99 (b", ")", "", "two\nlines"))
  expect parse_status(7, stat_line(tricky))?.process == tricky
}

// The name of a process that the kernel calls backup-database. Its arguments are separated by "|".
fn completed(arguments: Str) -> Text? {
  full_name("backup-database", arguments.bytes.replace("|", [0]))
}

test completed {
  "/opt/backup-database-nightly|--all"   => "backup-database-nightly"
  "/bin/sh|-e|./backup-database-nightly" => "backup-database-nightly"
  "backup-database"                      => "backup-database"
  "/bin/sh|./my app/backup-database"     => "backup-database"
  "/opt/backup-database for ann"         => "backup-database for ann"
  "./my app/backup-database"             => none
  "backup-database for ann"              => "backup-database for ann"
  "title: worker"                        => none
  "worker|/srv/backup-database"          => none
  "serving /srv/backup-database"         => none
  ""                                     => none
}

table Word | text: Str {
  option   | "--data"
  verb     | "serving"
  bare     | "backup-database"
  absolute | "/srv/backup-database"
  relative | "srv/backup-database"
  other    | "/srv/www"
}

test "whatever its arguments or its title mention, a program doesn't pass for another" (
  words: List<Word>,
  joined: u8,
) {
  folder = each("", "./", "/opt/", "/opt/backup-database/", "/opt/backup-database old/")
  program = each("backup-database-web", "web: worker")
  all = ["{folder}{program}"] + words.map(word => copy word.text)

  // A title is some or all of the words in one argument.
  in_title = 1 + joined % all.size
  arguments = ([all[..in_title].join(" ")] + all[in_title..]).join("|")
  expect completed(arguments) != "backup-database"
}

test "a program with a title doesn't go by the first 15 bytes of its name" {
  web = process(7, 1, "own-fifteen-abc-web")
  show_program(web, "title: worker")
  expect read_process(7) == Process { ..web, name: none }
}

test "a shell's child that becomes an editor between two reads doesn't go by the file's name" {
  show_program(process(7, 1, "bash"), "vim|backup.sh")
  expect read_process(7) == process(7, 1, "bash")
}

test "if a process's name and its arguments disagree, an option has to be plain for both" {
  (name, program) = each(("bash", "python3"), ("python3", "bash"))
  show_program(process(7, 1, name), "{program}|-s|backup.sh")
  expect read_process(7) == process(7, 1, name)
}

test "a snapshot leaves out kernel threads, and processes that are gone or hidden" {
  boot("first")
  show(process(1, 0, "init"))
  Fs.write_file("/proc/2/stat", stat_line(process(2, 0, "kthreadd")).replace("4194304", "2129984"))
  Fs.write_file("/proc/3/cmdline", "")
  show(process(4, 1, "secret"))
  show_program(process(5, 1, "backup-database-nightly"), "backup-database-nightly")
  Fs.denied = ["/proc/4/stat"]
  expect read_snapshot().by_pid.values()
    == [process(1, 0, "init"), process(5, 1, "backup-database-nightly")]
}

test "an interpreter goes by its script's name, and an editor doesn't" {
  for (program, arguments, name) in [
    ("bash", "./backup.sh|--all", "backup.sh"),
    ("python3.12", "/opt/reindex.py", "reindex.py"),
    ("node", "-r|backup.js|server.js", "node"),
    ("bash", "", "bash"),
    ("vim", "backup.sh", "vim"),
  ] {
    show_program(process(7, 1, program), "{program}|{arguments}")
    expect read_process(7) == process(7, 1, name)
  }
}

// The name of a process that has these arguments, separated by "|".
fn name_of(arguments: Str) -> Text? {
  program = file_name(arguments.cut('|').0).utf8_lossy()
  show_program(process(7, 1, program), "{arguments}|")
  read_process(7)?.name
}

test name_of {
  "python3|-u|job.py"              => "job.py"
  "python3|-uB|-O|./job.py"        => "job.py"
  "/bin/bash|-eu|job.sh"           => "job.sh"
  "perl|-w|/opt/job.pl|-x"         => "job.pl"
  "python3|-u|web.py|job.py"       => "web.py"
  "python3|-W|job.py|web.py"       => "python3"
  "bash|-ec|sleep 60; true|job.sh" => "bash"
  "bash|-s|job.sh"                 => "bash"
  "bash|-e|+x|job.sh"              => "bash"
  "python3|-u|+job.py"             => "+job.py"
  "python3|-u"                     => "python3"
}

// `letters` are the options that its script may follow.
table Program | path: Str             | letters: Str {
  python      | "/usr/bin/python3.12" | "uBOEIs"
  sh          | "/bin/sh"             | "euxv"
  bash        | "bash"                | "euxv"
  dash        | "dash"                | "euxv"
  zsh         | "zsh"                 | "euxv"
  perl        | "perl"                | "w"
  ruby        | "ruby3.1"             | "w"
  node        | "node"                | ""
  php         | "php8.2"              | ""
}

fn Program.own_name(self) -> Text { file_name(@path).utf8_lossy() }

test "a script may follow its interpreter's own letters, and no other character" {
  program = each(Program.all)
  for byte in '!'..='z' {
    letter = "{Char(byte)}"
    name = if program.letters.contains(letter) { copy "job" } else { program.own_name() }
    expect name_of("{program.path}|-{letter}|job") == name
  }
}

table Argument | text: Str {
  script       | "./job"
  folder       | "/srv/job"
  letter       | "-u"
  value        | "-uW"
  code         | "-c"
  dash         | "-"
  dashes       | "--"
  long         | "--u"
  empty        | ""
}

type Letters = List<u8> where 1 <= it.size <= 4

test "a process goes by the script that follows plain options, and never by a later argument" (
  program: Program,
  options: List<Letters>,
  later: List<Argument>,
) {
  var words: List<Text> = [program.path]
  for picks in options {
    if program.letters.is_empty() { break }
    letters = picks.map(pick => "{Char(program.letters[pick % program.letters.size])}")
    words.push("-{letters.join("")}")
  }

  before = words.join("|")
  after = later.map(argument => "|{argument.text}").join("")
  expect name_of("{before}|/opt/web{after}") == "web"
  expect name_of(before) == program.own_name()
  for other in ["-", "--", "-c", "-uW", "-Wu", "--u", "-u-", ""] {
    expect name_of("{before}|{other}{after}") == program.own_name()
  }
}

test "a program whose first thread has ended has no arguments, but isn't about to be a script" {
  state = each("R", "Z")
  line = "7 (backup) {state} 3 7 3 0 -1 4227084 101 0 0 0 1 2 4 8 20 0 2 0 6125 0 0\n"
  Fs.write_file("/proc/7/cmdline", "")
  expect may_be_shell_script(parse_status(7, line) else panic("it's a line")) == (state == "R")
}
