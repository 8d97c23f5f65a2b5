// The dialog for choosing a child by name: to go to them, or as a friend, or to keep apart.
import extra/term_ui as ui
import ./app { App }
import ./names { label, label_with_class, name_of, sort_key }
import ./styles { muted }
import ./year { Id, Year }

// Letters, Backspace and Delete all edit the query, so removing takes a key that doesn't.
const editing_keys = "Enter add   Ctrl-R remove"

pub type Purpose = find | friend_of(Id) | apart_from(Id)

pub data Picker { purpose: Purpose, query: Text = "", row: Size = 0 }

// Returns true when the dialog should close.
pub fn show(edit app: App, edit picker: Picker) -> Bool {
  var is_done = false
  (title, actions) = match picker.purpose {
    :find => ("Find a child", "Enter go to")
    :friend_of(id) => ("{label(app.year(), id)} asks to be with", editing_keys)
    :apart_from(id) => ("Keep {label(app.year(), id)} apart from", editing_keys)
  }

  ui.dialog("picker", title, width: :fixed(60), height: :fixed(16), () => {
    is_entered = ui.text_input("query", edit picker.query, placeholder: "Type part of a name")
    if ui.has_changed("query", picker.query) { picker.row = 0 }
    ticked = already_chosen(app.year(), picker.purpose)
    ids = matches(app, picker, ticked)
    picker.row = ui.list("matches", ids.size, picker.row, takes_focus: false, row => {
      id = ids[row]
      ui.text("{if ticked.has(id) { "✓" } else { " " }} {label_with_class(app.year(), id)}")
    })

    ui.label("↑↓ choose   {actions}   Esc cancel", style: muted)

    is_removing = picker.purpose != :find and ui.is_pressed(:char('r'), mods: :ctrl)
    if (is_entered or is_removing) and ids.get(picker.row) is some(id) {
      match picker.purpose {
        :find => app.select(id)
        :friend_of(asker) => app.set_request(asker, id, is_wanted: is_entered)
        :apart_from(other) => app.set_separation(other, id, is_wanted: is_entered)
      }

      is_done = true
    }

    if ui.is_pressed(:escape) { is_done = true }
  })

  is_done
}

fn already_chosen(year: Year, purpose: Purpose) -> List<Id> {
  match purpose {
    :find => []
    :friend_of(id) => year.child(id).friends
    :apart_from(id) => year.kept_apart_from(id)
  }
}

// Returns the children whose names have every word of the query. Those who are ticked come first,
// but only until something is typed, so that a search for Ali doesn't choose Khalid.
fn matches(app: App, picker: Picker, ticked: [Id]) -> List<Id> {
  query = sort_key(picker.query.trim())
  others =
    app.rows.filter(id => picker.purpose != :friend_of(id) and picker.purpose != :apart_from(id))
  if query.is_empty() { return others.sorted_by(id => not ticked.has(id)) }

  found = others.filter_map(id => {
    name = sort_key(name_of(app.year().child(id).details))
    if query.words().all(word => name.contains(word)) { (id, name) } else { none }
  })

  found.sorted_by(((_, name)) => (not name.starts_with(query), name[..])).map(((id, _)) => id)
}
