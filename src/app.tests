// Wanders through the whole interface with generated keys.
import ./balance
import ./driver { Driver, backspace, down, escape, right, up }
import ./samples { Sketch }

const keys: List<Text> = [
  "a",
  "b",
  "c",
  "d",
  backspace,
  down,
  up,
  right,
  escape,
  "\r",
  "\t",
  "n",
  "+",
  "r",
  "x",
  "/",
  "s",
  "v",
  "m",
  "o",
  "u",
  // These reach the far ends of the forms.
  "\r\t\t\t\t\t\r",
  "\r\t\t\t{right}\r",
  "m\t\t\r\r",
  "r\r",
  "x\r",
]

// Goes by the record alone, and uses nothing from the friendships module.
fn classmates_asked_for(year: Year, id: Id) -> Size {
  child = year.children.get(id) else return 0
  child.friends.count(
    friend => child.class is not none and year.children[friend].class == child.class
  )
}

// Leaves out the spaces and a dialog's borders, so that it doesn't matter where a line breaks.
fn letters_of(text: Str) -> Text { text.replace("│", "").replace(" ", "") }

test "whatever is typed, nobody drops out of sight, and undo leads back to the start" (
  sketch: Sketch,
  choices: [u8; 25],
) {
  set_time_limit(120s)
  var driver = Driver.new(sketch.year())
  for choice in choices {
    before = driver.screen.app
    driver.press(keys[choice % keys.size])
    app = driver.screen.app
    year = driver.year()

    placed = year.letters().sum(letter => balance.count(year, letter, :places))
    unplaced = year.children.count((_, child) => child.details.status != :left) - placed
    expect driver.words().contains(" {unplaced} unplaced ")
    expect app.rows.sorted() == year.children.keys().sorted()
    expect (app.selected() is none) == year.children.is_empty()

    for id, child in year.children {
      has_lost = classmates_asked_for(before.year, id) > 0 and classmates_asked_for(year, id) == 0
      if has_lost and child.class is not none {
        expect app.notice.text.cut_text("without a requested friend").1 is some(listed)
          and listed.contains(label(year, id))

        // A form that a later key has opened may be in the way.
        if driver.screen.dialog is none or driver.screen.dialog is :swaps(_) {
          expect letters_of(driver.words()).contains(letters_of(app.notice.text))
        }
      }
    }
  }

  driver.press(escape)
  driver.press("u".repeat(driver.screen.app.past.size))
  expect driver.year() == sketch.year()
}

test "undo remembers the latest changes" {
  var app = App.new(samples.year_of("Ann"))
  for step in 0..=max_undo_steps {
    app.place_selected(if step % 2 == 0 { 'A' } else { 'B' })
  }

  for _ in 0..=max_undo_steps { app.undo() }
  expect app.year.class_of(1) == 'A' and app.notice.text == "There's nothing to undo."
}
