// The folder that holds one year group.
import io
import json
import ./year { Year }

// Keeps other runs out until the result is dropped, since they would save over each other.
pub fn open(folder: Path) -> io.Lock {
  io.make_folders(folder)
  io.lock("{folder}/", wait: 0s)
}

// Returns none if nothing has been saved here yet.
pub fn load(folder: Path) -> Year? {
  saved = io.read("{folder}/year.json") catch io.Error { reason: :missing, .. } { return none }
  json.decode_saved<Year>(saved)
}

// The file holds staff notes, so other users of the computer can't read it.
pub fn save(folder: Path, year: Year) {
  io.save_private("{folder}/year.json", json.pretty(json.encode(year)) + "\n")
}
