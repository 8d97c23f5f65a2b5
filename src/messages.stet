// What the last action did, and any failure to save. A dialog that stays open after a change has to
// show these too, since it can cover the table's.
import extra/term_ui as ui
import ./app { App }
import ./styles { alarm, done }

// Of the room. That's about eleven of 24 rows.
const longest_warning_percent = 45

// `room` is how many cells they share with whatever else is showing. Undoing a draft can leave a
// hundred children without a friend, and naming them all here would push the table and any failure
// to save out of sight.
pub fn show(app: App, room: Int) {
  if not app.notice.is_warning { ui.text(app.notice.text, style: done) }
  for alert in app.alerts() {
    match alert {
      :warning(text) if text.char_count() > room * longest_warning_percent / 100 => {
        ui.column(height: :at_most(3), () => ui.text(text, style: alarm))
        ui.text("That's too many to show. The concerns (v) name them all.", style: alarm)
      }
      :warning(text) | :not_saved(text) => ui.text(text, style: alarm)
    }
  }
}
