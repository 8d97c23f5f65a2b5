// The dialog that offers swaps.
import extra/term_ui as ui
import ./app { App }
import ./balance { Measure }
import ./messages
import ./moves { after_moves, is_as_promised, keeps_promise }
import ./names { label, label_with_class }
import ./styles { muted, strong }
import ./swaps { Suggestion, Swap }
import ./year { Year }

// The dialog is laid out for the smallest screen, however large the real one is.
const dialog_columns = 80
const dialog_rows = 24

// As many as fit in those rows.
const offer_count = 6

type Offer { swap: Swap, action: Text, reasons: Text }

// The offers are for the year group as it stands, so they're made again after each swap.
pub type SwapList { offers: List<Offer>, row: Size = 0 }

pub fn SwapList.new(year: Year) -> SwapList {
  SwapList {
    offers: swaps.suggest(year, offer_count).map(each => {
      Offer { swap: each.swap, action: action(year, each.swap), reasons: reasons(year, each) }
    }),
  }
}

// Returns true when the dialog should close.
pub fn show(edit app: App, edit list: SwapList) -> Bool {
  claim never uses App.change except [make]

  var is_done = false
  ui.dialog("swaps", "Suggested swaps", width: :fixed(dialog_columns), () => {
    messages.show(app, room: dialog_columns * dialog_rows)
    if list.offers.is_empty() {
      ui.text("No single swap makes anything better without harm.")
    }

    // The offers scroll, so that they never push the messages out of sight.
    rows = offer_count * if app.alerts().is_empty() { 3 } else { 2 }
    list.row = ui.list("offers", list.offers.size, list.row, height: :at_most(rows), row => {
      offer = list.offers[row]
      ui.text(offer.action, style: strong)
      ui.row(padding: (2, 0), () => ui.text(offer.reasons))
    })

    ui.label("↑↓ choose   Enter make this swap   u undo   Esc close", style: muted)

    if list.offers.get(list.row)?.swap is some(swap) and ui.is_pressed(:enter) {
      make(edit app, swap)
      list = SwapList.new(app.year())
    }

    if ui.is_pressed(:char('u')) {
      app.undo()
      list = SwapList.new(app.year())
    }

    if ui.is_pressed(:escape) { is_done = true }
  })

  is_done
}

// An offer that was harmless may not be after another change, so it's checked again as it's made.
fn make(edit app: App, swap: Swap) {
  claim app.year().value == after_moves((old app).year(), swap.moves())
  claim is_as_promised((old app).year(), app.year())

  after = after_moves(app.year(), swap.moves())
  if not keeps_promise(app.year(), after) { panic("the offers are made again after each change") }

  app.change(after, outcome(app.year(), swap))
}

fn action(year: Year, swap: Swap) -> Text {
  child = label_with_class(year, swap.child)
  partner = swap.partner else return "Move {child} to {swap.to}"
  "Swap {child} with {label_with_class(year, partner)}"
}

fn outcome(year: Year, swap: Swap) -> Text {
  moved = "{label(year, swap.child)} is in {swap.to}"
  partner = swap.partner else return "{moved}."
  "{moved}, and {label(year, partner)} is in {swap.from}."
}

// Gives each count that changes, for both classes, before and after.
fn reasons(year: Year, suggestion: Suggestion) -> Text {
  Suggestion { swap, benefit } = suggestion
  after = after_moves(year, swap.moves())
  var parts = List<Text>()
  if benefit.pairs_separated > 0 {
    parts.push("separates {benefit.pairs_separated.with_noun("pair", "pairs")}")
  }

  if benefit.friends_found > 0 { parts.push("{benefit.friends_found} more with a friend") }
  for measure in Measure.all {
    was = counts(year, swap, measure)
    now = counts(after, swap, measure)
    if was != now { parts.push("{measure.label} {was} → {now}") }
  }

  parts.join(", ")
}

fn counts(year: Year, swap: Swap, measure: Measure) -> Text {
  "{balance.count(year, swap.from, measure)}:{balance.count(year, swap.to, measure)}"
}
