// Types anything at all, anywhere in each form.
import ./driver { Driver }
import ./keys { back_tab, down, pasted, up }
import ./samples { Sketch }

table Step | key: Str {
  next     | "\t"
  previous | back_tab
  below    | down
  above    | up
}

type StepCount = Int where 0 <= it <= 12

// Moves the cursor, and then types or pastes. Every text has a space, as most names do.
data Entry { step: Step, count: StepCount, words: (Text, Text), is_pasted: Bool, has_enter: Bool }

fn Entry.keys(self) -> Text {
  var text = ""
  for char in "{@words.0} {@words.1}".chars {
    if not char.is_unsafe_to_print() { text.push_char(char) }
  }

  if @is_pasted { text = pasted("{text}\r{text}") }
  @step.key.repeat(@count) + text + if @has_enter { "\r" } else { "" }
}

test "no text, wherever it's typed in a form, loses a class or a child, or moves anyone" (
  sketch: Sketch,
  tabs: StepCount,
  entries: [Entry; 3],
) {
  set_time_limit(120s)
  before = sketch.year_with_promises()
  var screen = Driver.new(before)
  screen.press(each("m", "\r", "n") + "\t".repeat(tabs))
  for typed in entries.map(entry => entry.keys()) + ["\r"] {
    // Once the form has closed, letters are commands.
    if screen.screen.dialog is none { break }
    screen.press(typed)
    after = screen.year()
    expect before.letters().all(letter => after.classes.has(letter))
    expect after.separations == before.separations
    for id, was in before.children {
      expect after.children.get(id) is some(child)
        and (child.class, child.is_fixed, child.friends) == (was.class, was.is_fixed, was.friends)
    }
  }
}
