// The folder that holds one year group.
import io
import json
import ./year { Year }

// The table is frozen meanwhile, and a save that gives up is tried again.
const wait_for_other_save = 1s

// What this run last read or saved, which is all that it may save over. A save that fails may still
// have reached the file, so that `attempt` counts too.
pub data LastSeen { year: Frozen<Year>, attempt: Frozen<Year>? = none }

pub data ChangedElsewhere {}

pub ChangedElsewhere is Shown {
  fn text(self) -> LogLine { "the year group was changed elsewhere" }
}

// Keeps other runs out until the result is dropped, since only one of them could save.
pub fn open(folder: Path) -> io.Lock {
  io.make_folders(folder)
  io.lock("{folder}/", wait: 0s)
}

// Returns none if nothing has been saved here yet.
pub fn load(folder: Path) -> Year? {
  saved = io.read("{folder}/year.json") catch io.Error { reason: :missing, .. } { return none }
  json.decode_saved<Year>(saved)
}

// The lock doesn't keep out a backup that's restored, or a run on a copy of the folder, so this
// looks at what it would replace. The file holds staff notes, so other users can't read it.
pub fn save(folder: Path, year: Frozen<Year>, edit seen: LastSeen) {
  claim if succeeds { io.update_private returned _ and seen == LastSeen { year } }
  claim never uses files except [io.update_private]

  io.update_private("{folder}/year.json", wait: wait_for_other_save, contents => {
    if contents is some(found) {
      seen.year = seen.recognize(found) else fail ChangedElsewhere {}
    }

    seen.attempt = year
    (json.pretty(json.encode(year.value)) + "\n").into_bytes()
  })

  seen = LastSeen { year }
}

// Returns none if the file holds anything else, even something that can't be read.
fn LastSeen.recognize(self, contents: [u8]) -> Frozen<Year>? {
  claim if result is some(known) { known == @year or known == @attempt }

  found = json.decode_saved<Year>(contents) catch _ { return none }
  if found == @year.value { @year } else if found == @attempt?.value { @attempt } else { none }
}
