import ./driver { Driver }
import ./keys { backspace, down, enrolled_to_left, escape, go_to, remove_first_class, set_limit_to }
import ./model
import ./samples { Sketch, SmallLimit, limited, two_classes }

fn concerns_of(screen: Driver) -> List<Text> { screen.screen.app.concerns.map(each => each.text) }

test "I can overfill a class, and am warned" {
  var screen = Driver.new(two_classes("Ann:A Bo:A Cy:B Di:B Ed"))
  screen.press(set_limit_to("2"))
  expect screen.year().limit == 2 and not screen.screen.app.notice.is_warning
  screen.press("{go_to("Ed")}a")
  expect screen.messages().starts_with("Ed is in A. Now overfull: A has 3. The limit is 2.")
  expect concerns_of(screen) == ["A has 3, and the limit is 2."]
  screen.press("v")
  expect screen.selection() == "Overfull classes A has 3, and the limit is 2."
  screen.press(escape)
  screen.press("u")
  expect concerns_of(screen) == ["Ed has no class."] and not screen.shows("overfull")
}

test "a warning names just the classes that are further over the limit" {
  var screen = Driver.new(limited(two_classes("Ann:A Bo:A Cy:A Di:A Ed:B Flo:B"), 2))
  screen.press("b")
  expect screen.screen.app.notice.text == "Ann is in B. Now overfull: B has 3. The limit is 2."
  screen.press(set_limit_to("1"))
  expect screen.shows("Now overfull: A has 3, B has 3. The limit is 1.")
  screen.press("u")
  expect not screen.screen.app.notice.is_warning
}

test "an overfilled class stays flagged when I type straight on, until w" {
  var screen = Driver.new(limited(two_classes("Ann:A Bo Cy"), 1))
  screen.press("aab")
  expect screen.messages().starts_with("Cy is in B. 1 overfull (w clears): A a-l")
  screen.press("w")
  expect not screen.shows("overfull") and concerns_of(screen) == ["A has 2, and the limit is 1."]
}

// Among these are ones that change the limit, remove a class and record that a child has left.
const crowding_keys: List<Text> = [
  "a",
  "b",
  "c",
  backspace,
  down,
  "u",
  "w",
  set_limit_to(""),
  set_limit_to("1"),
  set_limit_to("3"),
  remove_first_class,
  enrolled_to_left,
]

test "whatever is typed, the screen names just the classes that were overfilled and still are" (
  sketch: Sketch,
  limit: SmallLimit,
  choices: [u8; 15],
) {
  set_time_limit(120s)
  var screen = Driver.new(limited(sketch.year(), limit)), flagged = List<Letter>()
  for choice in choices {
    before = screen.year()
    key = crowding_keys[choice % crowding_keys.size]
    screen.press(key)
    if screen.screen.dialog is not none { screen.press(escape) }
    year = screen.year()
    worse =
      year.letters().filter(each => model.places_over(year, each) > model.places_over(before, each))
    flagged = year.letters().filter(each => {
      key != "w" and model.places_over(year, each) > 0 and (worse.has(each) or flagged.has(each))
    })

    if not worse.is_empty() {
      sizes = worse.map(each => "{each} has {class_size(year, each)}").join(", ")
      expect screen.shows("Now overfull: {sizes}.")
    } else if year != before {
      expect not screen.shows("Now overfull")
    }

    if flagged.is_empty() {
      expect not screen.shows("overfull (w clears)")
    } else {
      expect screen.shows("overfull (w clears): {flagged.map(each => "{each}").join(", ")} a-l")
    }
  }
}
