// Takes the built program, PROGRAM, through a summer's work on a terminal of its own. The year
// group is far larger than a real one, with 1,040 children in all 26 classes.
import exec
import file_details
import io
import json
import net
import settings
import tasks
import extra/tui
import /src/spreadsheet
import /src/year { Year }

const child_count = 1040
const letters = "ABCDEFGHIJKLMNOPQRSTUVWXYZ"

// Esc is sent in kitty's form, since a plain one would join with the next key to make Alt.
const escape = "\x1b[27u"

fn name(number: Int) -> Text { "Child {(number % child_count).zero_pad(4)}" }

// The classes are uneven and most children lack a friend, so there's a great deal to suggest. The
// first child is unplaced.
fn children_csv() -> Text {
  var text = "Name,Class,Support,Friends,Apart,Note,Gender\n"
  for n in 0..child_count {
    class = if n == 0 { "" } else { "{Char(letters[n % 31 % 26])}" }
    support = ["high", "some", "", "", "", "", ""][n % 7]
    friends = "{name(n + 1)};{name(n + 7)};{name(n + 100)}"
    apart = if n % 50 == 1 { name(n + 31) } else { "" }
    text.add("{name(n)},{class},{support},{friends},{apart},Private {n},{["F", "M"][n % 11 % 2]}\n")
  }

  text
}

// Types the keys, and plays the program's output on `screen` until that shows `text`.
fn press(terminal: net.Conn, edit screen: tui.Pane, keys: Str, text: Str) {
  terminal.add(keys.bytes)
  started = Clock.monotonic()
  while not screen.frame(0).text().contains(text) {
    if Clock.monotonic() - started > 30s { panic("it took over 30 seconds to show {text}") }
    output = tasks.limit_waits(30s, () => terminal.next()) catch _ { none }
    _ = screen.push(output else panic("it didn't show {text}, but {screen.frame(0).text()}"))
  }

  Console.print("{Clock.monotonic() - started} to show {text}")
}

fn main() {
  program = settings.program("PROGRAM") else panic("PROGRAM isn't set")
  io.make_folders("year4")
  io.save(
    "year4/year.json",
    json.encode(spreadsheet.with_children(Year.starting(), children_csv())),
  )

  options = exec.Start {
    input: :terminal,
    output: :terminal,
    rows: 40,
    columns: 120,
    input_permit: exec.any_input(),
  }

  :started(child) = exec.start("{program} year4", options) else panic("it didn't start")
  terminal = Exec.stream(child, :input) else panic("it has no terminal")
  var screen = tui.Pane.new(120, 40, 0)
  press(terminal, edit screen, "", "1 unplaced")
  press(terminal, edit screen, "Z", "Child 0000 is in Z.")
  press(terminal, edit screen, "p", "Ready to print")
  press(terminal, edit screen, "/1039\ra", "Child 1039 is in A.")
  press(terminal, edit screen, "/0001\rx\r", "is already recorded")
  press(terminal, edit screen, "r\x12", "Child 0001 no longer asks")
  press(terminal, edit screen, "s", "separates 2 pairs")
  press(terminal, edit screen, "u", "Undone")
  press(terminal, edit screen, "{escape}/0002\r!", "Child 0002 is fixed in C.")

  // One redraft is canceled, and the next is taken and undone.
  press(terminal, edit screen, "t\x1b[B\r", "Redraft: working")
  press(terminal, edit screen, "{escape}/0000\r\x7f", "Child 0000 is unplaced.")
  press(terminal, edit screen, "t\x1b[B\r", "Classes with the draft")
  press(terminal, edit screen, "\r", "The draft placed 1 child and moved")
  press(terminal, edit screen, "u", "Undone: The draft")

  // With this limit there's a place for everyone, and none to spare.
  press(terminal, edit screen, "m\x1b[Z40\r", "5 overfull (w clears): A, B, C, D, E")
  press(terminal, edit screen, "s", "Suggested swaps")
  press(
    terminal,
    edit screen,
    "{escape}t\x1b[B\r",
    "Overfull classes                          5      0",
  )
  press(terminal, edit screen, "\r", "The draft placed 1 child and moved")
  terminal.add("q".bytes)

  // Read to the end, since it can't end while the terminal's buffer is full.
  while tasks.limit_waits(10s, () => terminal.next()) is not none {}
  if not exec.wait_for_end(child) is :exited(0) { panic("it didn't end cleanly") }

  lists = io.read_text("year4/for-parents/class-lists.html")
  if lists.count("Child ") != child_count { panic("a child isn't on exactly one list") }
  if lists.contains("Private") { panic("a note is on a list for parents") }
  if not io.read_text("year4/staff-only/concerns.html").contains("Private") {
    panic("the staff sheet has no notes")
  }

  if file_details.metadata("year4/staff-only/concerns.html", true)?.mode != 0o600 {
    panic("other users can read the staff sheet")
  }

  if io.list_names("year4/for-parents") != ["class-lists.html"] {
    panic("there's another file among those for parents")
  }
}
