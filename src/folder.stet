// The folder that holds one year group.
import io
import json
import time
import ./parent_lists
import ./staff_sheet
import ./year { Year }

// Keeps other runs out until the result is dropped, since they would save over each other.
pub fn open(folder: Path) -> io.Lock {
  io.make_folders(folder)
  io.lock("{folder}/", wait: 0s)
}

// Returns none if nothing has been saved here yet.
pub fn load(folder: Path) -> Year? {
  saved = io.read("{folder}/year.json") catch io.Error { reason: :missing, .. } { return none }
  json.decode_saved<Year>(saved)
}

// The file holds staff notes, so other users of the computer can't read it.
pub fn save(folder: Path, year: Year) {
  claim if succeeds { io.save_private returned _ }

  io.save_private("{folder}/year.json", json.pretty(json.encode(year)) + "\n")
}

// The two sheets go in separate folders, so that the wrong one is harder to send.
pub fn print_parent_lists(folder: Path, year: Year, today: time.Date) {
  claim before io.save(_, contents) { contents == parent_lists.document(year, today).text().bytes }
  claim if succeeds { io.save returned _ }
  claim never uses files except [io.make_folders, io.save]

  io.make_folders("{folder}/for-parents")
  io.save("{folder}/for-parents/class-lists.html", parent_lists.document(year, today).text())
}

pub fn print_staff_sheet(folder: Path, year: Year, today: time.Date) {
  claim before io.save_private(_, contents) {
    contents == staff_sheet.document(year, today).text().bytes
  }

  claim if succeeds { io.save_private returned _ }
  claim never uses files except [io.make_folders, io.save_private]

  io.make_folders("{folder}/staff-only")
  io.save_private("{folder}/staff-only/concerns.html", staff_sheet.document(year, today).text())
}
