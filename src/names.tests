import system { FakeDisk }
import unix { FakeProcess, ProcessControl }
import ./machines { InFakes, Kernel, process, show_program }
import ./processes { Process }
import ./procfs { read_process }

with Fs, Disk, FileInfo, FileControl = FakeDisk.new(),
  ProcessControl = FakeProcess {},
  Kernel = InFakes {}

// The name of a process that the kernel calls backup-database. Its arguments are separated by "|".
fn completed(arguments: Str) -> Text? {
  full_name("backup-database", arguments.bytes.replace("|", [0]))
}

test completed {
  "/opt/backup-database-nightly|--all"   => "backup-database-nightly"
  "/bin/sh|-e|./backup-database-nightly" => "backup-database-nightly"
  "backup-database"                      => "backup-database"
  "/bin/sh|./my app/backup-database"     => "backup-database"
  "/opt/backup-database for ann"         => "backup-database for ann"
  "./my app/backup-database"             => none
  "backup-database for ann"              => "backup-database for ann"
  "title: worker"                        => none
  "worker|/srv/backup-database"          => none
  "serving /srv/backup-database"         => none
  ""                                     => none
}

table Word | text: Str {
  option   | "--data"
  verb     | "serving"
  bare     | "backup-database"
  absolute | "/srv/backup-database"
  relative | "srv/backup-database"
  other    | "/srv/www"
}

test "whatever its arguments or its title mention, a program doesn't pass for another" (
  words: List<Word>,
  joined: u8,
) {
  folder = each("", "./", "/opt/", "/opt/backup-database/", "/opt/backup-database old/")
  program = each("backup-database-web", "web: worker")
  all = ["{folder}{program}"] + words.map(word => copy word.text)

  // A title is some or all of the words in one argument.
  in_title = 1 + joined % all.size
  arguments = ([all[..in_title].join(" ")] + all[in_title..]).join("|")
  expect completed(arguments) != "backup-database"
}

test "a program with a title doesn't go by the first 15 bytes of its name" {
  web = process(7, 1, "own-fifteen-abc-web")
  show_program(web, "title: worker")
  expect read_process(7) == Process { ..web, name: none }
}

test "a shell's child that becomes an editor between two reads doesn't go by the file's name" {
  show_program(process(7, 1, "bash"), "vim|backup.sh")
  expect read_process(7) == process(7, 1, "bash")
}

test "if a process's name and its arguments disagree, an option has to be plain for both" {
  (name, program) = each(("bash", "python3"), ("python3", "bash"))
  show_program(process(7, 1, name), "{program}|-s|backup.sh")
  expect read_process(7) == process(7, 1, name)
}

test "an interpreter goes by its script's name, and an editor doesn't" {
  for (program, arguments, name) in [
    ("bash", "./backup.sh|--all", "backup.sh"),
    ("python3.12", "/opt/reindex.py", "reindex.py"),
    ("node", "-r|backup.js|server.js", "node"),
    ("bash", "", "bash"),
    ("vim", "backup.sh", "vim"),
  ] {
    show_program(process(7, 1, program), "{program}|{arguments}")
    expect read_process(7) == process(7, 1, name)
  }
}

// The name of a process that has these arguments, separated by "|".
fn name_of(arguments: Str) -> Text? {
  program = file_name(arguments.cut('|').0).utf8_lossy()
  show_program(process(7, 1, program), "{arguments}|")
  read_process(7)?.name
}

test name_of {
  "python3|-u|job.py"              => "job.py"
  "python3|-uB|-O|./job.py"        => "job.py"
  "/bin/bash|-eu|job.sh"           => "job.sh"
  "perl|-w|/opt/job.pl|-x"         => "job.pl"
  "python3|-u|web.py|job.py"       => "web.py"
  "python3|-W|job.py|web.py"       => "python3"
  "bash|-ec|sleep 60; true|job.sh" => "bash"
  "bash|-s|job.sh"                 => "bash"
  "bash|-e|+x|job.sh"              => "bash"
  "python3|-u|+job.py"             => "+job.py"
  "python3|-u"                     => "python3"
}

// `letters` are the options that its script may follow.
table Program | path: Str             | letters: Str {
  python      | "/usr/bin/python3.12" | "uBOEIs"
  sh          | "/bin/sh"             | "euxv"
  bash        | "bash"                | "euxv"
  dash        | "dash"                | "euxv"
  zsh         | "zsh"                 | "euxv"
  perl        | "perl"                | "w"
  ruby        | "ruby3.1"             | "w"
  node        | "node"                | ""
  php         | "php8.2"              | ""
}

fn Program.own_name(self) -> Text { file_name(@path).utf8_lossy() }

test "a script may follow its interpreter's own letters, and no other character" {
  program = each(Program.all)
  for byte in '!'..='z' {
    letter = "{Char(byte)}"
    name = if program.letters.contains(letter) { copy "job" } else { program.own_name() }
    expect name_of("{program.path}|-{letter}|job") == name
  }
}

table Argument | text: Str {
  script       | "./job"
  folder       | "/srv/job"
  letter       | "-u"
  value        | "-uW"
  code         | "-c"
  dash         | "-"
  dashes       | "--"
  long         | "--u"
  empty        | ""
}

type Letters = List<u8> where 1 <= it.size <= 4

test "a process goes by the script that follows plain options, and never by a later argument" (
  program: Program,
  options: List<Letters>,
  later: List<Argument>,
) {
  var words: List<Text> = [program.path]
  for picks in options {
    if program.letters.is_empty() { break }
    letters = picks.map(pick => "{Char(program.letters[pick % program.letters.size])}")
    words.push("-{letters.join("")}")
  }

  before = words.join("|")
  after = later.map(argument => "|{argument.text}").join("")
  expect name_of("{before}|/opt/web{after}") == "web"
  expect name_of(before) == program.own_name()
  for other in ["-", "--", "-c", "-uW", "-Wu", "--u", "-u-", ""] {
    expect name_of("{before}|{other}{after}") == program.own_name()
  }
}

test "a shell whose options aren't known goes by its own name, even if it runs a script" {
  shell = each("ash", "rbash", "ksh", "mksh", "csh", "tcsh", "fish")
  expect is_shell(shell) and name_of("/bin/{shell}|job.sh") == shell
}
