// What the last action did, and any failure to save. A dialog that stays open after a change has to
// show these too, since it can cover the table's.
import extra/term_ui as ui
import ./app { App }
import ./styles { alarm, done }

pub fn show(app: App) {
  if not app.notice.is_warning { ui.text(app.notice.text, style: done) }
  for alert in app.alerts() { ui.text(alert, style: alarm) }
}
