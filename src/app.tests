// Wanders through the whole interface with generated keys.
import ./balance
import ./driver { Driver }
import ./keys {
  add_request, add_separation, backspace, delete_key, delete_record, down, escape, next_status,
  previous_status, remove_first_class, remove_request, remove_separation, right, up,
}
import ./model { friends_there, is_alone, is_in_breach }
import ./samples { Sketch }
import ./year { Status }

const any_keys: List<Text> = [
  "a",
  "b",
  "c",
  "d",
  backspace,
  down,
  up,
  right,
  escape,
  "\r",
  "\t",
  "n",
  "+",
  "r",
  "x",
  "/",
  "s",
  "v",
  "m",
  "o",
  "u",
  "!",
  // These do what single keys would seldom reach.
  delete_record,
  next_status,
  remove_first_class,
  add_request,
  add_separation,
  remove_request,
  remove_separation,
]

test "whatever is typed, nobody drops out of sight, and undo leads back to the start" (
  sketch: Sketch,
  choices: [u8; 25],
) {
  set_time_limit(120s)
  var driver = Driver.new(sketch.year())
  for choice in choices {
    before = driver.screen.app
    driver.press(any_keys[choice % any_keys.size])
    app = driver.screen.app
    year = driver.year()

    placed = year.letters().sum(letter => balance.count(year, letter, :places))
    unplaced = year.children.count((_, child) => child.details.status != :left) - placed
    expect driver.words().contains(" {unplaced} unplaced ")
    expect app.rows.sorted() == year.children.keys().sorted()
    expect (app.selected() is none) == year.children.is_empty()

    for id, child in year.children {
      has_lost = friends_there(before.year(), id).size > 0 and friends_there(year, id).is_empty()
      if has_lost and child.class is not none {
        expect app.notice.text.cut_text("without a requested friend").1 is some(listed)
          and listed.contains(label(year, id))

        // A form that a later key has opened may be in the way.
        if driver.screen.dialog is none or driver.screen.dialog is :swaps(_) {
          expect driver.shows(app.notice.text)
        }
      }
    }
  }

  driver.press(escape)
  driver.press("u".repeat(driver.screen.app.past.size))
  expect driver.year() == sketch.year()
}

test "undo remembers the latest changes" {
  var app = App.new(samples.year_of("Ann"))
  for step in 0..=max_undo_steps {
    app.place_selected(if step % 2 == 0 { 'A' } else { 'B' })
  }

  for _ in 0..=max_undo_steps { app.undo() }
  expect app.year().class_of(1) == 'A' and app.notice.text == "There's nothing to undo."
}

// Keys that replace the message, and leave no dialog open.
const quick_keys: List<Text> = [
  "a",
  "b",
  "c",
  "d",
  backspace,
  down,
  up,
  "u",
  "o",
  add_request,
  add_separation,
  remove_request,
  remove_separation,
]

fn has_no_chance(year: Year, id: Id) -> Bool {
  is_alone(year, id) and year.children[id].friends.all(friend => {
    year.children[friend].class is not none or year.children[friend].details.status == :left
  })
}

test "however many keys follow, the screen names whoever was harmed and still is" (
  sketch: Sketch,
  choices: [u8; 15],
) {
  set_time_limit(120s)
  var driver = Driver.new(sketch.year()), alone = Set<Id>(), joined = Set<(Id, Id)>()
  for choice in choices {
    before = driver.year()
    driver.press(quick_keys[choice % quick_keys.size])
    year = driver.year()
    for id, _ in year.children {
      has_lost_chance = has_no_chance(year, id) and not has_no_chance(before, id)
      if friends_there(before, id).size > 0 or has_lost_chance { _ = alone.add(id) }
    }

    joined.extend(year.separations.filter(pair => not is_in_breach(before, pair)))
    alone.retain(id => is_alone(year, id))
    joined.retain(pair => is_in_breach(year, pair))

    messages = driver.messages()
    for id in alone { expect messages.contains(label(year, id)) }
    for (a, b) in joined {
      expect messages.contains("{label(year, a)} and {label(year, b)}")
    }
  }
}

// These also change a child's status, and delete a record.
const arrival_keys: List<Text> = quick_keys + [previous_status, next_status, delete_record, "w"]

// A year group, with the friends that children had just before Backspace, until their next class.
data Stage { year: Year, had: Map<Id, List<Status>> = Map() }

// Returns what `friends_there` does, for the moment that the child's next change is judged against.
fn Stage.friends_had(self, id: Id) -> List<Status> { @had.get(id) else friends_there(@year, id) }

// Presses the key, follows it in the history, and returns the stage that it started from.
fn press_and_follow(edit driver: Driver, key: Str, edit history: List<Stage>) -> Stage {
  before = copy history[history.size - 1]
  selected = driver.screen.app.selected()
  driver.press(key)
  year = driver.year()
  if year == before.year { return before }
  if key == "u" {
    _ = history.pop()
    return before
  }

  var had = copy before.had
  had.retain((id, _) => year.children.has(id) and year.children[id].class is none)
  if (key == backspace or key == delete_key) and selected is some(id) {
    had[id] = friends_there(before.year, id)
  }

  history.push(Stage { year, had })
  before
}

test "the screen names just those who were left waiting, for as long as they are" (
  sketch: Sketch,
  choices: [u8; 15],
) {
  set_time_limit(120s)
  var driver = Driver.new(sketch.close_knit_year()), flagged = List<Id>()
  var history: List<Stage> = [Stage { year: driver.year() }]
  for choice in choices {
    key = arrival_keys[choice % arrival_keys.size]
    before = press_and_follow(edit driver, key, edit history)
    year = driver.year()
    waiting = model.waiting(year)
    newly = waiting.filter(id => before.friends_had(id).has(:enrolled))
    flagged = if key == "w" { [] } else { newly + flagged.filter(id => waiting.has(id)) }

    words = driver.words()
    if not newly.is_empty() {
      expect words.contains(
        "Now only with a friend who hasn't arrived: {names.labels(year, newly)}."
      )
    } else if year != before.year {
      expect not words.contains("hasn't arrived")
    }

    if flagged.is_empty() {
      expect not words.contains("waiting")
    } else {
      expect words.contains("to arrive (w clears): {names.labels(year, flagged)} a-l")
    }
  }
}

// These also remove a class, and add a child, who may be given a deleted one's id.
const keys_between: List<Text> = arrival_keys + [backspace, delete_key, "+", remove_first_class]

test "whatever comes between Backspace and a child's next class, just those harmed are named" (
  sketch: Sketch,
  choices: [u8; 12],
) {
  set_time_limit(120s)
  var driver = Driver.new(each(sketch.year(), sketch.close_knit_year()))
  var history: List<Stage> = [Stage { year: driver.year() }]

  // It begins by unplacing two children, and ends by giving everyone a class.
  typed = choices.map(choice => keys_between[choice % keys_between.size])
  last_keys = List.filled(9, Text(up)) + List.filled(9, Text("b"))
  for key in [Text(backspace), down, backspace] + typed + last_keys {
    before = press_and_follow(edit driver, key, edit history)
    if driver.screen.dialog is not none { driver.press(escape) }
    year = driver.year()
    if year == before.year { continue }

    var alone = List<Id>(), waiting = List<Id>()
    for id, child in year.children {
      if child.class is none { continue }
      had = before.friends_had(id)
      has = friends_there(year, id)
      has_lost_chance = has_no_chance(year, id)
        and not (before.year.children.has(id) and has_no_chance(before.year, id))
      if has_lost_chance or (had.size > 0 and has.is_empty()) { alone.push(id) }
      if had.has(:enrolled) and has.size > 0 and not has.has(:enrolled) { waiting.push(id) }
    }

    app = driver.screen.app
    expect named_after(app.notice, "a requested friend: ") == names.labels(year, alone)
    expect named_after(app.notice, "hasn't arrived: ") == names.labels(year, waiting)
    expect alone.all(id => app.flags.alone.has(id) == is_alone(year, id))
    expect waiting.all(id => app.flags.waiting.has(id))
  }
}

fn named_after(notice: Notice, words: Str) -> Text {
  (notice.text.cut_text(words).1 else "").cut('.').0
}
