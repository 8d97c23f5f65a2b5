// Types into the whole interface, with no terminal.
import extra/term_ui as ui
import extra/tui { Frame }
import ./app { App }
import ./draft_dialog
import ./drafts
import ./keys { down }
import ./view
import ./year { Year }

pub data Driver { screen: view.Screen, session: ui.Session }

pub fn Driver.new(year: Year) -> Driver {
  Driver { screen: view.Screen { app: App.new(year) }, session: ui.Session.new((80, 24)) }
}

pub fn Driver.year(self) -> Year { @screen.app.year().value }

pub fn Driver.frame(edit self) -> Frame {
  @session.render((edit provider) => with ui.View = edit provider { view.show(edit @screen) })
}

pub fn Driver.press(edit self, typed: Str) {
  @session.send_keys(typed)
  _ = @frame()
}

// Clicks where the screen first has this text, or some columns to the right of that.
pub fn Driver.click(edit self, text: Str, columns_on: Size = 0) {
  lines = @frame().text().lines().map(line => Text(line))
  row = lines.find_where(line => line.contains(text)) else panic("{text} isn't on the screen")
  column = lines[row].cut_text(text).0.char_count() + columns_on
  @press("\x1b[<0;{column + 1};{row + 1}M\x1b[<0;{column + 1};{row + 1}m")
}

pub fn Driver.has_nothing_to_undo(edit self) -> Bool {
  @press("u")
  @messages().contains("There's nothing to undo.")
}

// Chooses the draft, and does the work that src/drafter.stet would.
pub fn Driver.draft(edit self, kind: drafts.Kind) {
  @press("t{down.repeat(Int(kind))}\r")
  expect @screen.dialog is :draft(:working(chosen)) and chosen == kind
  year = @screen.app.year()
  @screen.dialog = :draft(draft_dialog.finished(year, kind, drafts.draft(year, kind)))
  _ = @frame()
}

// Returns the words on the screen, with one space between each and the next.
pub fn Driver.words(edit self) -> Text { @frame().text().words().list().join(" ") }

pub fn Driver.selection(edit self) -> Text {
  ui.highlighted_text(@frame()).words().list().join(" ")
}

// Returns the words below the selected child's details, which is where the messages are.
pub fn Driver.messages(edit self) -> Text {
  @words().cut_text(" Note ").1 else panic("the details are out of sight")
}

// Returns what each offer would do, if the list of swaps were opened now.
pub fn Driver.offers(self) -> List<Text> {
  var other = Driver.new(@year())
  other.press("s")
  other.frame().text().lines().filter_map(line => {
    inside = try line.split_text("│").get(1)
    offer = inside.trim()
    if offer.starts_with("Move ") or offer.starts_with("Swap ") { Text(offer) } else { none }
  })
}

// It doesn't matter where a line breaks, even in a dialog.
pub fn Driver.shows(edit self, text: Str) -> Bool {
  letters_of(@words()).contains(letters_of(text))
}

fn letters_of(text: Str) -> Text { text.replace("│", "").replace(" ", "") }
