// class-lists FOLDER [--import FILE]
//
// Shows the placement table for the year group in FOLDER, and saves each change there.
import cli
import io
import json
import screen_io { ScreenIo }
import tasks
import terminal
import extra/term_ui as ui
import ./app { App }
import ./drafter { Drafter }
import ./failure { Failure }
import ./importing
import ./printing
import ./saving { LastSeen }
import ./view
import ./year { Year }

// Divides a year group into next year's classes, and keeps it in FOLDER.
data Options {
  folder: cli.File,
  spreadsheet: cli.File?,  // add the children in this CSV file, without opening the table
}

Options is cli.Cli { folder as "FOLDER", spreadsheet as "--import FILE" }

// Only these write files, so nothing else can put a note in the folder for parents.
claim never uses files except [
  files.read,
  saving.open,
  saving.save,
  printing.print_parent_lists,
  printing.print_staff_sheet,
]

// How long the program has to finish after a signal such as SIGTERM.
const time_to_stop = 5s

type State { screen: view.Screen, seen: LastSeen }

fn run_view(path: Path, edit state: State) -> ui.Ending {
  options = ui.Options { redraw_on: drafter.changed }
  ui.run(edit state, options, (edit next, edit provider) => with ui.View = edit provider {
    drafter.attend_to(edit next.screen)
    view.show(edit next.screen)
    saving.autosave(path, edit next.screen.app, edit next.seen)
    if replace(edit next.screen.wants_printing, false) {
      printing.print_sheets(path, edit next.screen.app)
    }
  })
}

fn run_table(path: Path, year: Year) -> ui.Ending {
  app = App.new(year)
  var state = State { seen: LastSeen { year: app.year() }, screen: view.Screen { app } }

  (ending, received) = terminal.full_screen(time_to_stop, screen => with ScreenIo = screen.io() {
    with Drafter = drafter.Desk {} {
      tasks.cancel_when(() => run_view(path, edit state), drafter.run)
    }
  }) catch e {
    fail Failure { message: "can't use the terminal: {e}" }
  }

  // This takes effect when main returns.
  if received is some(signal) { Signals.exit_with_signal(signal) }

  saving.save_changes(path, edit state.screen.app, edit state.seen) catch e {
    fail Failure { message: "the latest changes weren't saved: {e}" }
  }

  ending
}

fn load_or_start(path: Path) -> Year {
  saved = saving.load(path) catch e {
    fail Failure {
      message: match e {
        io.Error(problem) => "can't read the year group: {problem}"
        json.Error(problem) => "year.json doesn't hold a valid year group: {problem}"
      },
    }
  }

  saved else Year.starting()
}

fn run(options: Options) -> u8 {
  path = options.folder.path()
  _lock = saving.open(path) catch e {
    if e.reason is :busy {
      fail Failure { message: "this year group is open in another window" }
    }

    fail Failure { message: "can't open the folder: {e}" }
  }

  year = load_or_start(path)
  if options.spreadsheet is some(file) {
    importing.import_children(path, year, file.path())
    return 0
  }

  match run_table(path, year) {
    :quit => 0
    :interrupted => 130  // as a shell reports Ctrl-C
  }
}

fn main() -> u8 {
  options = cli.read<Options>("class-lists") catch e { return cli.report(e) }
  run(options) catch failure { io.report(1, "class-lists: {failure.message}") }
}
