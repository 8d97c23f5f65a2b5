// Keeps a year group in its folder, and knows whether the work is saved.
//
// That takes two facts, and only this module changes them. `LastSeen` is what the file held when
// this run last looked. `App.save_failure` is why the latest save failed, which App holds so that
// the table can show it and refuse to quit. `is_saved` puts the two together.
import io
import json
import extra/term_ui as ui
import ./app { App }
import ./year { Year }

// The table is frozen meanwhile, and a save that gives up is tried again.
const wait_for_other_save = 1s
const retry_interval = 2s

// What this run last read or saved, which is all that it may save over. A save that fails may still
// have reached the file, so that `attempt` counts too.
pub data LastSeen { year: Frozen<Year>, attempt: Frozen<Year>? = none }

pub data ChangedElsewhere {}

pub ChangedElsewhere is Shown {
  fn text(self) -> LogLine { "the year group was changed elsewhere" }
}

// After a failure the file may hold either year group, so even one that's been undone back to what
// was last seen has to be saved again.
fn is_saved(app: App, seen: LastSeen) -> Bool {
  app.save_failure is none and app.year() == seen.year
}

// A change is saved before it's drawn. After a failure, work goes on and a timer tries again.
pub fn autosave(folder: Path, edit app: App, edit seen: LastSeen) {
  claim seen.year == app.year() or app.save_failure is not none

  if app.save_failure is none or ui.every("save", retry_interval) {
    save_changes(folder, edit app, edit seen) catch _ {}  // The table now shows why it failed.
  }
}

// Saves the table's year group if that's needed, and tells the table how it went.
pub fn save_changes(folder: Path, edit app: App, edit seen: LastSeen) {
  claim app.year() == (old app).year()
  claim before save(to, year, _) { to == folder and year == (old app).year() }

  // A year group only counts as saved once a save of it has succeeded.
  claim succeeds == (app.save_failure is none)
  claim if succeeds { seen.year == app.year() }
  claim if succeeds and (old seen.year != app.year() or old app.save_failure is not none) {
    save returned _
  }

  if is_saved(app, seen) { return }
  save(folder, app.year(), edit seen) catch e {
    app.report_save_failure(match e {
      io.Error(problem) => "{problem}"
      ChangedElsewhere(problem) => "{problem}. Ctrl-C quits without saving."
    })

    fail e
  }

  app.report_saved()
}

// Keeps other runs out until the result is dropped, since only one of them could save.
pub fn open(folder: Path) -> io.Lock {
  io.make_folders(folder)
  io.lock("{folder}/", wait: 0s)
}

// Returns none if nothing has been saved here yet.
pub fn load(folder: Path) -> Year? {
  saved = io.read("{folder}/year.json") catch io.Error { reason: :missing, .. } { return none }
  json.decode_saved<Year>(saved)
}

// The lock doesn't keep out a backup that's restored, or a run on a copy of the folder, so this
// looks at what it would replace. The file holds staff notes, so other users can't read it.
pub fn save(folder: Path, year: Frozen<Year>, edit seen: LastSeen) {
  claim if succeeds { io.update_private returned _ and seen == LastSeen { year } }
  claim never uses files except [io.update_private]

  io.update_private("{folder}/year.json", wait: wait_for_other_save, contents => {
    if contents is some(found) {
      seen.year = seen.recognize(found) else fail ChangedElsewhere {}
    }

    seen.attempt = year
    (json.pretty(json.encode(year.value)) + "\n").into_bytes()
  })

  seen = LastSeen { year }
}

// Returns none if the file holds anything else, even something that can't be read.
fn LastSeen.recognize(self, contents: [u8]) -> Frozen<Year>? {
  claim if result is some(known) { known == @year or known == @attempt }

  found = json.decode_saved<Year>(contents) catch _ { return none }
  if found == @year.value { @year } else if found == @attempt?.value { @attempt } else { none }
}
