// Adds the children in a spreadsheet to a folder's year group, without opening the table.
import csv
import io
import system
import ./failure { Failure }
import ./saving { LastSeen }
import ./spreadsheet
import ./year { Year }

pub fn import_children(path: Path, year: Year, file: Path) {
  text = io.read_text(file) catch e {
    if e.reason is :not_utf8 {
      fail Failure { message: "save the spreadsheet as CSV UTF-8 first" }
    }

    fail Failure { message: "can't read the spreadsheet: {e}" }
  }

  after = spreadsheet.with_children(year, text) catch e {
    fail Failure {
      message: match e {
        csv.ParseError(problem) => "nobody was added: {problem}"
        spreadsheet.Mistake(mistake) =>
          "nobody was added: line {mistake.line}: {system.unquoted_line(mistake.message)}"
      },
    }
  }

  var seen = LastSeen { year: Frozen.of(year) }
  saving.save(path, Frozen.of(after), edit seen) catch e {
    fail Failure { message: "can't save the year group: {e}" }
  }

  Console.print(
    "Added {(after.children.size - year.children.size).with_noun("child", "children")}."
  )
}
