// Keeps the history in one file, which is only ever replaced whole.
import error
import io
import ./history { History }

// Returns none if nothing has been saved in this folder.
pub fn load(folder: Path) -> History? {
  saved = io.read("{folder}/history") catch io.Error { reason: :missing, .. } { return none }
  History.decode(saved) else fail error.other("the history is damaged, or is from a newer version")
}

pub fn load_existing(folder: Path) -> History { load(folder) else fail no_history() }

fn no_history() -> error.Error {
  error.other("there's no history yet, so fold some samples first")
}

pub fn save(folder: Path, history: History) { io.save("{folder}/history", history.encode()) }

// Hold this from loading to saving, so that runs take turns.
pub fn lock(folder: Path) -> io.Lock {
  io.lock("{folder}/") catch io.Error { reason: :missing, .. } { fail no_history() }
}
