// The dialog for the year group's title, its classes and their largest size.
import extra/term_ui as ui
import ./app { App }
import ./names { tidy }
import ./removal
import ./styles { alarm, muted }
import ./year { Letter, Limit, Year, same_requests }

// Nothing changes until the form is saved, and then it's one step to undo.
pub data Form { title: Text, classes: List<(Letter, Text)>, limit: Text, is_refused: Bool = false }

data NotALimit {}

pub fn Form.new(year: Year) -> Form {
  Form {
    title: year.title,
    classes: year.letters().map(letter => (letter, year.classes[letter])),
    limit: if year.limit is some(limit) { "{limit}" } else { "" },
  }
}

// Returns true when the dialog should close.
pub fn show(edit app: App, edit form: Form) -> Bool {
  var is_entered = false, is_done = false
  ui.dialog("classes", "Classes", width: :fixed(66), () => {
    ui.row(() => {
      ui.label("Title", style: muted, width: :fixed(7))
      if ui.text_input("title", edit form.title) { is_entered = true }
    })

    if class_rows(edit form) { is_entered = true }
    if form.free_letter() is some(letter) {
      ui.row(() => if ui.button("add", "Add class {letter}") {
        form.classes.push((letter, ""))
        form.classes.sort_by(((each, _)) => each)
      })
    }

    if limit_row(edit form) { is_entered = true }
    if is_entered and save(edit app, edit form) { is_done = true }

    ui.label("Parents see the title and the classes' names.", style: muted)
    ui.label("Tab next field   Enter save   Esc cancel", style: muted)
    if ui.is_pressed(:escape) { is_done = true }
  })

  is_done
}

// Returns false if the limit is refused.
fn save(edit app: App, edit form: Form) -> Bool {
  limit = parse_limit(form.limit) catch _ {
    form.is_refused = true
    ui.focus("limit")
    return false
  }

  app.change(form.applied_to(app.year(), limit), "The classes are updated.")
  true
}

// Returns none for a blank.
fn parse_limit(typed: Str) -> Limit? {
  digits = tidy(typed)
  if digits.is_empty() { return none }
  number = digits.parse_digits(10) else fail NotALimit {}
  limit = Limit.of(number) else fail NotALimit {}
  limit
}

// Returns true when Enter is pressed in it. A refusal goes on the same row, since many classes can
// push the next one off the screen.
fn limit_row(edit form: Form) -> Bool {
  var is_entered = false
  ui.row(gap: 1, () => {
    ui.label("Largest class", style: muted)
    is_entered = ui.text_input("limit", edit form.limit, width: :fixed(5))
    if form.is_refused {
      ui.label("Type a whole number, 1 to 999, or nothing.", style: alarm)
    } else {
      ui.label("Blank for no limit", style: muted)
    }
  })

  is_entered
}

// Returns true when Enter is pressed in a name.
fn class_rows(edit form: Form) -> Bool {
  var is_entered = false, removed: Letter? = none
  for edit class in form.classes {
    letter = class.0
    ui.row(gap: 1, () => {
      ui.label("{letter}", width: :fixed(6))
      if ui.text_input("name {letter}", edit class.1, placeholder: "Name or teacher") {
        is_entered = true
      }

      if removal.offer("Remove", has_cursor: ui.has_focus("name {letter}")) { removed = letter }
    })
  }

  form.classes.retain(((letter, _)) => letter != removed)
  is_entered
}

fn Form.free_letter(self) -> Letter? {
  "ABCDEFGHIJKLMNOPQRSTUVWXYZ".char_list().first_where(char => not @has(char))
}

fn Form.has(self, letter: Char) -> Bool { @classes.any(((each, _)) => each == letter) }

fn Form.applied_to(self, take year: Year, limit: Limit?) -> Year {
  claim same_requests(old year, result) and result.separations == (old year).separations
  claim result.limit == limit

  year.set_title(tidy(@title))
  year.set_limit(limit)
  for letter in year.letters() {
    if not @has(letter) { year.remove_class(letter) }
  }

  for (letter, name) in @classes { year.set_class(letter, tidy(name)) }
  year
}
