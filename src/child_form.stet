// The dialog for adding a child, or changing their details.
import extra/term_ui as ui
import ./app { App }
import ./names { label, tidy }
import ./namesakes
import ./removal
import ./styles { alarm, muted }
import ./year { Details, Gender, Id, Status, Support }

// `id` is none for a child who is being added.
pub data Form { id: Id? = none, details: Details = Details { name: "" }, objection: Text = "" }

// Returns true when the dialog should close.
pub fn show(edit app: App, edit form: Form) -> Bool {
  var is_done = false
  title = if form.id is some(id) { label(app.year(), id) } else { "New child" }
  ui.dialog("child", title, width: :fixed(66), () => {
    is_entered = fields(edit form.details)
    if (ui.is_pressed(:enter) or is_entered) and save(edit app, edit form) { is_done = true }
    if ui.is_pressed(:escape) { is_done = true }
    if form.id is some(id) {
      ui.row(() => if removal.offer("Delete this record", has_cursor: true) {
        app.delete(id)
        is_done = true
      })
    }

    ui.text(form.objection, style: alarm)
    ui.label("Tab next field   ←→ choose   Enter save   Esc cancel", style: muted)
  })

  is_done
}

// Returns true when Enter is pressed in an input.
fn fields(edit details: Details) -> Bool {
  var is_entered = false
  var support = Size(Int(details.support)), status = Size(Int(details.status))
  var gender = Size(Int(details.gender))
  field("Name", () => if ui.text_input("name", edit details.name) { is_entered = true })
  field("Current class", () => if ui.text_input("now", edit details.current_class) {
    is_entered = true
  })

  field(
    "Language support",
    () => ui.tabs("support", Support.all.map(each => each.label), edit support),
  )
  field("Status", () => ui.tabs("status", Status.all.map(each => each.name), edit status))
  field("Staff note", () => if ui.text_input("note", edit details.note, max_rows: 4) {
    is_entered = true
  })

  field("Gender", () => ui.tabs("gender", Gender.all.map(each => each.name), edit gender))

  details.support = Support.all[support]
  details.status = Status.all[status]
  details.gender = Gender.all[gender]
  is_entered
}

fn field(title: Str, input: fn()) {
  ui.row(() => {
    ui.label(title, style: muted, width: :fixed(18))
    input()
  })
}

// Returns false if the details are refused.
fn save(edit app: App, edit form: Form) -> Bool {
  details = Details {
    ..form.details,
    name: tidy(form.details.name),
    current_class: tidy(form.details.current_class),
    note: tidy(form.details.note),
  }

  if namesakes.objection(app.year(), details, form.id) is some(objection) {
    form.objection = objection
    return false
  }

  if form.id is some(id) { app.set_details(id, details) } else { app.add(details) }
  true
}
