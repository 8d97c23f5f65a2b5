// How a form offers to remove something. It isn't a button, since Tab would stop on one, and then
// a space or Enter that was meant for a field would press it.
import extra/term_ui as ui
import ./styles { muted, plain }

// Returns true at a click, or at Ctrl-R if the cursor is on what would be removed.
pub fn offer(title: Str, has_cursor: Bool) -> Bool {
  var is_clicked = false
  ui.row(() => {
    ui.label("{title} (Ctrl-R)", style: if has_cursor { plain } else { muted })
    is_clicked = ui.is_clicked()
  })

  is_clicked or (has_cursor and ui.is_pressed(:char('r'), mods: :ctrl))
}
