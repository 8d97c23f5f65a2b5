// The placement table, and what each key does there.
import extra/term_ui as ui
import extra/tui { Run, Style }
import ./app { App }
import ./child_form { Form }
import ./class_form
import ./draft_dialog
import ./friendships { are_together, lacks_friend }
import ./help
import ./messages
import ./names { label, label_with_class, name_of, whereabouts }
import ./picker { Picker }
import ./styles { alarm, attention, attention_if, muted, strong }
import ./swap_list { SwapList }
import ./totals
import ./year { Details, Id, Letter, Year }

// A wide screen has room to name everyone's requested friends.
const wide_table = 71

table Column | title: Str  | width: ui.Length {
  name       | "Child"     | :fixed(28)
  now        | "Now"       | :at_most(6)
  class      | "Class"     | :fixed(8)
  support    | "Lang"      | :fixed(4)
  friends    | "Friends"   | :fixed(7)
  asked_for  | "Asked for" | :fill
}

pub type Dialog =
  | child(Form)
  | picker(Picker)
  | classes(class_form.Form)
  | swaps(SwapList)
  | draft(draft_dialog.Stage)
  | concerns(Size)
  | help

// The view uses no files and never waits, so it leaves printing to main, and making drafts too.
pub data Screen { app: App, dialog: Dialog? = none, wants_printing: Bool = false }

// This runs again after every key, so the state changes only inside a handler.
pub fn show(edit screen: Screen) {
  ui.with_size((columns, rows) => overview(edit screen.app, columns * rows))
  commands(edit screen.app, edit screen.dialog, edit screen.wants_printing)
  if edit screen.dialog is some(dialog) and show_dialog(edit screen.app, edit dialog) {
    screen.dialog = none
  }
}

// Returns true when the dialog should close.
fn show_dialog(edit app: App, edit dialog: Dialog) -> Bool {
  match edit dialog {
    :child(form) => child_form.show(edit app, edit form)
    :swaps(list) => swap_list.show(edit app, edit list)
    :draft(stage) => draft_dialog.show(edit app, edit stage)
    :concerns(row) => concern_list(edit app, edit row)
    :help => help.show()
    :picker(search) => picker.show(edit app, edit search)
    :classes(form) => class_form.show(edit app, edit form)
  }
}

fn concern_list(edit app: App, edit selected: Size) -> Bool {
  var is_done = false
  ui.dialog("concerns", "Unresolved concerns", width: :fixed(80), () => {
    if app.concerns.is_empty() { ui.text("There are none.") }
    selected = ui.list("concerns", app.concerns.size, selected, height: :at_most(16), row => {
      concern = app.concerns[row]
      ui.row(() => {
        ui.label(concern.kind.heading, style: strong, width: :fixed(21))
        ui.text(concern.text, width: :fill)
      })
    })

    ui.label("↑↓ choose   Enter go to the child   Esc close", style: muted)

    if ui.is_pressed(:enter) {
      app.select(app.concerns.get(selected)?.about.first())
      is_done = true
    }

    if ui.is_pressed(:escape) { is_done = true }
  })

  is_done
}

fn overview(edit app: App, room: Int) {
  heading(app)
  ui.separator()
  ui.row(height: :fill, gap: 1, () => {
    ui.with_size((width, _) => placement_table(edit app, width >= wide_table))
    ui.separator()
    totals.show(app.year())
  })

  ui.separator()
  if app.selected() is some(id) { child_details(app.year(), id) }
  messages.show(app, room)
  for line in app.flags.lines(app.year()) {
    ui.column(height: :at_most(2), () => ui.text(line, style: attention))
  }

  help.reminder()
}

fn heading(app: App) {
  enrolled = app.year().children.count((_, child) => child.details.status == :enrolled)
  kept = app.year().children.count((_, child) => child.details.status == :expected)
  unplaced = app.year().children.count((_, child) => child.is_unplaced())
  ui.row(gap: 2, () => {
    ui.label(app.year().title, style: strong, width: :fill)
    ui.label("{enrolled.with_noun("child", "children")} + {kept} kept")
    ui.label("{unplaced} unplaced", style: attention_if(unplaced > 0))
    ui.label(
      app.concerns.size.with_noun("concern", "concerns"),
      style: attention_if(not app.concerns.is_empty()),
    )
  })
}

fn placement_table(edit app: App, is_wide: Bool) {
  if app.rows.is_empty() {
    return ui.text("There are no children yet. Press n to add one.", width: :fill)
  }

  shown = Column.all.filter(column => is_wide or column != :asked_for)
  columns = shown.map(column => ui.TableColumn {
    title: column.title,
    width: if column == :name and not is_wide { :fill } else { column.width },
  })

  app.row = ui.table_list("children", columns, app.rows.size, app.row, (row, column) => {
    (text, style) = cell(app.year(), app.rows[row], shown[column])
    ui.label(text, style: style)
  })
}

// Whatever a color says is also said in words, for terminals that have none.
fn cell(year: Year, id: Id, column: Column) -> (Text, Style) {
  child = year.child(id)
  usual = Style { dim: child.details.status == :left, italic: child.details.status == :expected }
  match column {
    :name => (name_of(child.details), usual)
    :now => (child.details.current_class, muted)
    :class if child.is_unplaced() => ("unplaced", attention)
    :class if year.kept_apart_from(id).any(other => are_together(year, id, other)) =>
      ("{marked_class(year, id)} clash", alarm)
    :class if child.details.status == :expected => ("{marked_class(year, id)} kept", usual)
    :class if child.is_fixed => ("{marked_class(year, id)} fixed", usual)
    :class => (whereabouts(year, id), usual)
    :support if child.details.support == :no_support => ("", usual)
    :support => (child.details.support.label, usual)
    :asked_for => (with_classes(year, child.friends), muted)
    :friends if child.friends.is_empty() => ("", usual)
    :friends => {
      together = child.friends.count(friend => are_together(year, id, friend))
      ("{together} of {child.friends.size}", if lacks_friend(year, id) { alarm } else { usual })
    }
  }
}

// The column has room for just one word, which a clash or a kept place may need.
fn marked_class(year: Year, id: Id) -> Text {
  whereabouts(year, id) + if year.child(id).is_fixed { "!" } else { "" }
}

fn child_details(year: Year, id: Id) {
  // A row may have no room for the part of a name or a class that tells two children apart.
  ui.column(height: :at_most(2), () => ui.text(label(year, id), style: strong))

  askers = year.children.keys().filter(other => year.child(other).friends.has(id))
  detail("Asked for", with_classes(year, year.child(id).friends))
  detail("Wanted by", with_classes(year, askers))
  detail("Apart from", with_classes(year, year.kept_apart_from(id)))
  detail("Note", year.child(id).details.note)
}

fn with_classes(year: Year, ids: [Id]) -> Text {
  ids.map(id => label_with_class(year, id)).join(", ")
}

fn detail(title: Str, text: Str) {
  ui.styled_text([Run { text: title.pad_end(12), style: muted }, Run { text }], wraps: false)
}

// Commands keep clear of a to l, which are classes.
fn commands(edit app: App, edit dialog: Dialog?, edit wants_printing: Bool) {
  ui.on_event(event => {
    :key(:char(typed), :plain) = event else return false
    app.place_selected(class_for_key(typed) else return false)
    true
  })

  if ui.is_pressed(:backspace) or ui.is_pressed(:delete) { app.place_selected(none) }
  if app.selected() is some(id) {
    if ui.is_pressed(:enter) {
      dialog = :child(Form { id, details: app.year().child(id).details })
    }

    if ui.is_pressed(:char('!')) { app.fix_or_free(id) }

    if ui.is_pressed(:char('r')) { dialog = :picker(Picker { purpose: :friend_of(id) }) }

    if ui.is_pressed(:char('x')) { dialog = :picker(Picker { purpose: :apart_from(id) }) }

    if ui.is_pressed(:char('/')) { dialog = :picker(Picker { purpose: :find }) }
  }

  if ui.is_pressed(:char('n')) { dialog = :child(Form {}) }
  if ui.is_pressed(:char('+')) { app.add(Details { name: "", status: :expected }) }

  if ui.is_pressed(:char('s')) { dialog = :swaps(SwapList(app.year())) }
  if ui.is_pressed(:char('t')) { dialog = :draft(:choosing(0)) }
  if ui.is_pressed(:char('v')) { dialog = :concerns(0) }
  if ui.is_pressed(:char('p')) { wants_printing = true }
  if ui.is_pressed(:char('m')) { dialog = :classes(class_form.Form(app.year())) }
  if ui.is_pressed(:char('o')) { app.next_order() }
  if ui.is_pressed(:char('u')) { app.undo() }
  if ui.is_pressed(:char('w')) { app.clear_flags() }
  if ui.is_pressed(:char('?')) { dialog = :help }
  if ui.is_pressed(:char('q')) and app.ask_to_quit() { ui.quit() }
}

// The first twelve classes don't need Shift.
fn class_for_key(typed: Char) -> Letter? {
  Letter.of(if typed is 'a'..='l' { typed.upper_ascii() } else { typed })
}
