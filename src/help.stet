// The reminder of the keys at the foot of the screen, and the dialog that explains them.
import extra/term_ui as ui
import extra/tui { Run }
import ./styles { muted, strong }

const placing_keys = [
  ("a-l", "class"),
  ("Bksp", "unplace"),
  ("!", "fix"),
  ("Enter", "edit"),
  ("r", "requests"),
  ("x", "apart"),
  ("n", "new"),
  ("+", "keep"),
]

const other_keys = [
  ("t", "draft"),
  ("s", "swaps"),
  ("v", "concerns"),
  ("p", "print"),
  ("m", "classes"),
  ("/", "find"),
  ("u", "undo"),
  ("?", "help"),
  ("q", "quit"),
]

const explanations = [
  ("a to l", "Put the child in that class. Classes M to Z take a capital."),
  ("Backspace", "Make the child unplaced."),
  ("!", "Fix the child in their class, or free them."),
  ("Enter", "Edit details, or record that a child has arrived or left."),
  ("r  x", "Add a friend request, or a separation."),
  (
    "Ctrl-R",
    "In the list for r or x, remove the one that's highlighted. In a form, remove the class that the cursor is on, or delete the child.",
  ),
  ("n  +", "Add a child, or keep a place for one who arrives later."),
  (
    "t",
    "Draft the classes. Place the unplaced moves nobody else. Redraft may also move any enrolled child who isn't fixed, and brings overfull classes down. You see it first, and then Enter takes it, or Esc changes nothing.",
  ),
  ("s  v", "See suggested swaps, or the unresolved concerns."),
  ("p", "Write the lists for parents and the sheet for staff."),
  ("m", "Set the title and largest class, and add, name or remove classes."),
  ("/  o", "Find a child, or change the table's order."),
  ("u  q", "Undo, or quit. Each change is saved as you make it."),
  ("w", "Clear the names that warnings left. They're still concerns."),
  ("", ""),
  ("Now", "The class that the child is in this year."),
  ("clash", "They're with a child whom they must be separated from."),
  ("fixed, !", "Nothing moves them. Leaving, or removing the class, frees them."),
  ("Friends", "How many of those they asked for are in their class."),
  (
    "Overfull",
    "The class's size, kept places included, is above the largest class that m sets. You can overfill one, but no draft or swap does.",
  ),
  ("Size, Kept", "The class's places, and how many of them are kept."),
  ("Lang, High", "How many need language support, and how many need a lot."),
  ("Girl, Boy", "How many are girls and boys. Enter sets a child's gender."),
  ("Alone", "How many have none of the friends that they asked for."),
]

pub fn reminder() {
  key_line(placing_keys)
  key_line(other_keys)
}

fn key_line(keys: [(Str, Str)]) {
  var runs = List<Run>()
  for (key, action) in keys {
    if not runs.is_empty() { runs.push(Run { text: "  " }) }
    runs.push(Run { text: key, style: strong })
    runs.push(Run { text: " {action}", style: muted })
  }

  ui.styled_text(runs)
}

// Returns true when the dialog should close.
pub fn show() -> Bool {
  var is_done = false
  ui.dialog("help", "Help", width: :fixed(80), height: :fill, () => {
    ui.scroll(
      "explanations",
      () => for (term, meaning) in explanations {
        ui.row(() => {
          ui.label(term, style: strong, width: :fixed(12))
          ui.text(meaning, width: :fill)
        })
      },
    )

    ui.label("↑↓ scroll   Esc close", style: muted)
    is_done = ui.is_pressed(:escape) or ui.is_pressed(:enter)
  })

  is_done
}
