// Writes the lists for parents and the sheet for staff, in the year group's folder.
import io
import system
import time
import zone
import ./app { App }
import ./parent_lists
import ./staff_sheet
import ./year { Year }

pub fn print_sheets(folder: Path, edit app: App) {
  {
    today = zone.local(system.time_zone()).to_local(Clock.now()).date
    print_parent_lists(folder, app.year(), today)
    print_staff_sheet(folder, app.year(), today)
  } catch e {
    return app.warn("Printing failed, so the sheets may be out of date: {e}")
  }

  app.report_printed()
}

// The two sheets go in separate folders, so that the wrong one is harder to send.
pub fn print_parent_lists(folder: Path, year: Year, today: time.Date) {
  claim before io.save(_, contents) { contents == parent_lists.document(year, today).text().bytes }
  claim if succeeds { io.save returned _ }
  claim never uses files except [io.make_folders, io.save]

  io.make_folders("{folder}/for-parents")
  io.save("{folder}/for-parents/class-lists.html", parent_lists.document(year, today).text())
}

pub fn print_staff_sheet(folder: Path, year: Year, today: time.Date) {
  claim before io.save_private(_, contents) {
    contents == staff_sheet.document(year, today).text().bytes
  }

  claim if succeeds { io.save_private returned _ }
  claim never uses files except [io.make_folders, io.save_private]

  io.make_folders("{folder}/staff-only")
  io.save_private("{folder}/staff-only/concerns.html", staff_sheet.document(year, today).text())
}
