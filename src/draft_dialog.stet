// The dialog that offers drafts. Making one takes seconds, so it leaves that to src/drafter.stet.
import extra/term_ui as ui
import ./app { App }
import ./draft_preview { Line }
import ./drafts { Kind, are_allowed, is_acceptable }
import ./moves { Moves, after_moves, is_as_promised }
import ./styles { alarm, muted, strong }
import ./year { Year }

pub type Stage = choosing(Size) | working(Kind) | ready(Preview) | nothing_better | failed(Text)

pub type Preview { kind: Kind, before: Frozen<Year>, moves: Moves, lines: List<Line> }
  // What's shown is about the very moves that Enter makes.
  claim @lines == draft_preview.lines(@before, @moves)

pub fn finished(year: Frozen<Year>, kind: Kind, moves: Moves) -> Stage {
  if moves.is_empty() { return :nothing_better }
  :ready(Preview { kind, before: year, moves, lines: draft_preview.lines(year, moves) })
}

// Returns true when the dialog should close.
pub fn show(edit app: App, edit stage: Stage) -> Bool {
  claim never uses App.change except [take_draft]

  var is_done = false
  (title, height): (Text, ui.Length) = match stage {
    :ready(preview) => (preview.kind.title, :fill)
    else => ("Draft the classes", :fit)
  }

  ui.dialog("draft", title, width: :fixed(80), height: height, () => {
    match edit stage {
      :choosing(row) => if choose(edit row) is some(kind) { stage = :working(kind) }
      :working(kind) => {
        ui.spinner(title: "{kind.title}: working…")
        ui.label("Esc cancel", style: muted)
      }
      :ready(preview) => {
        ui.scroll_list("preview", preview.lines.size, at => ui.styled_text(preview.lines[at]))
        ui.label("↑↓ PgUp PgDn scroll   Enter take this draft   Esc change nothing", style: muted)
        if ui.is_pressed(:enter) {
          take_draft(edit app, preview)
          is_done = true
        }
      }
      :nothing_better => {
        ui.text("The draft found nothing better than the classes as they stand.")
        is_done = is_dismissed()
      }
      :failed(reason) => {
        ui.text("The draft failed, and nothing has changed: {reason}", style: alarm)
        is_done = is_dismissed()
      }
    }

    if ui.is_pressed(:escape) { is_done = true }
  })

  is_done
}

fn choose(edit row: Size) -> Kind? {
  row = ui.list("kinds", Kind.all.size, row, height: :fit, at => {
    ui.text(Kind.all[at].title, style: strong)
    ui.row(padding: (2, 0), () => ui.text(Kind.all[at].explanation))
  })

  ui.label("↑↓ choose   Enter see the draft   Esc close", style: muted)
  if ui.is_pressed(:enter) { Kind.all[row] } else { none }
}

fn is_dismissed() -> Bool {
  ui.label("Esc close", style: muted)
  ui.is_pressed(:enter)
}

fn take_draft(edit app: App, preview: Preview) {
  claim (old app).year() == preview.before
  claim app.year().value == after_moves((old app).year(), preview.moves)
  claim are_allowed((old app).year(), preview.kind, preview.moves)
  claim is_as_promised((old app).year(), app.year())

  if app.year() != preview.before or not is_acceptable(app.year(), preview.kind, preview.moves) {
    panic("nothing changes while a draft is shown")
  }

  placed = preview.moves.count((id, _) => app.year().class_of(id) is none)
  moved = preview.moves.size - placed
  description = "The draft placed {placed.with_noun("child", "children")} and moved {moved}."
  app.change(after_moves(app.year(), preview.moves), description)
}
