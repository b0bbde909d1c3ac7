// The files that the program keeps, in the user's state folder.
import error
import io
import json { Json }
import settings
import ./history { History }
import ./setup { Refusal, Setup }

pub fn open() -> Path {
  folder = settings.path("XDG_STATE_HOME/credits")
    else settings.path("HOME/.local/state/credits")
    else fail settings.invalid("HOME", "it isn't set")
  io.make_private_folders(folder)
  folder
}

pub fn load_setup(folder: Path) -> Setup {
  load<Setup>("{folder}/setup.json") else fail Refusal.not_set_up
}

// Commands take turns here, so that none undoes another's change. Returns what was saved.
pub fn change_setup<E>(folder: Path, change: readonly fn(Setup?) -> Setup fails E) -> Setup {
  file: Path = "{folder}/setup.json"
  var changed: Setup? = none
  io.update(file, had => {
    current = if had is some(saved) { decode<Setup>(file, saved) } else { none }
    entered = change(current)
    changed = entered
    json.encode(entered).into_bytes()
  })

  changed else panic("an update that succeeds has made its change")
}

pub fn load_history(folder: Path, entered: Setup) -> History {
  load<History>("{folder}/history.json") else History(entered.opening)
}

// Only the holder of the lock may call this.
pub fn save_history(folder: Path, history: History) {
  io.save("{folder}/history.json", json.encode(history))
}

pub data AlreadyRunning {}

pub AlreadyRunning is Shown {
  fn text(self) -> LogLine { "`credits run` is running" }
}

// It waits a little, since `is_locked` holds the lock for an instant.
pub fn lock(folder: Path) -> io.Lock {
  io.lock("{folder}/lock", 2s) catch io.Error { reason: :busy, .. } { fail AlreadyRunning {} }
}

pub fn is_locked(folder: Path) -> Bool {
  _lock = io.lock("{folder}/lock", 0s, shared: true) catch io.Error { reason: :busy, .. } {
    return true
  }

  false
}

pub fn load<T: Json + Owned>(file: Path) -> T? {
  saved = io.read(file) catch io.Error { reason: :missing, .. } { return none }
  decode<T>(file, saved)
}

fn decode<T: Json + Owned>(file: Path, saved: [u8]) -> T {
  json.decode_saved<T>(saved) catch e { fail error.other("{file.display()} is damaged: {e}") }
}
