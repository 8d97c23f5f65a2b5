// The dialog for the year group's title and its classes.
import extra/term_ui as ui
import ./app { App }
import ./names { tidy }
import ./styles { muted }
import ./year { Letter, Year, same_requests }

// Nothing changes until the form is saved, and then it's one step to undo.
pub data Form { title: Text, classes: List<(Letter, Text)> }

pub fn Form.new(year: Year) -> Form {
  Form { title: year.title, classes: year.letters().map(letter => (letter, year.classes[letter])) }
}

// Returns true when the dialog should close.
pub fn show(edit app: App, edit form: Form) -> Bool {
  var is_entered = false, is_canceled = false
  ui.dialog("classes", "Classes", width: :fixed(66), () => {
    ui.row(() => {
      ui.label("Title", style: muted, width: :fixed(7))
      if ui.text_input("title", edit form.title) { is_entered = true }
    })

    if class_rows(edit form) { is_entered = true }
    if form.free_letter() is some(letter) {
      ui.row(() => if ui.button("add", "Add class {letter}") {
        form.classes.push((letter, ""))
        form.classes.sort_by(((each, _)) => each)
      })
    }

    ui.label("Parents see the title and the classes' names.", style: muted)
    ui.label("Tab next field   Enter save   Esc cancel", style: muted)
    if ui.is_pressed(:escape) { is_canceled = true }
  })

  if is_entered {
    app.change(form.applied_to(app.year), "The classes are updated.")
  }

  is_entered or is_canceled
}

// Returns true when Enter is pressed in a name.
fn class_rows(edit form: Form) -> Bool {
  var is_entered = false, removed: Letter? = none
  for edit class in form.classes {
    letter = class.0
    ui.row(gap: 1, () => {
      ui.label("{letter}", width: :fixed(6))
      if ui.text_input("name {letter}", edit class.1, placeholder: "Name or teacher") {
        is_entered = true
      }

      if ui.button("remove {letter}", "Remove") { removed = letter }
    })
  }

  form.classes.retain(((letter, _)) => letter != removed)
  is_entered
}

fn Form.free_letter(self) -> Letter? {
  "ABCDEFGHIJKLMNOPQRSTUVWXYZ".char_list().first_where(char => not @has(char))
}

fn Form.has(self, letter: Char) -> Bool { @classes.any(((each, _)) => each == letter) }

fn Form.applied_to(self, take year: Year) -> Year {
  claim same_requests(old year, result) and result.separations == (old year).separations

  year.set_title(tidy(@title))
  for letter in year.letters() {
    if not @has(letter) { year.remove_class(letter) }
  }

  for (letter, name) in @classes { year.set_class(letter, tidy(name)) }
  year
}
