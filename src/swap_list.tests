import ./concerns { Concern }
import ./driver { Driver }
import ./friendships { does_no_harm }
import ./keys { add_request, down, keep_apart_from, take_first_offer }
import ./samples { Sketch, limited, two_classes, year_of }

test "an offer says what it improves, and Enter makes it" {
  var screen =
    Driver.new(year_of("Ann:A:high Bo:A:high Cy:B Di:B:kept Ed:C:kept Flo:C:kept Ann>Di"))
  screen.press("s")
  expect screen.selection()
    == "Swap Ann (A) with Cy (B) 1 more with a friend, language support 2:0 → 1:1, high support 2:0 → 1:1"
  screen.press("\r")
  expect screen.year() == year_of("Ann:B:high Bo:A:high Cy:A Di:B:kept Ed:C:kept Flo:C:kept Ann>Di")
  expect screen.words().contains("Ann is in B, and Cy is in A.")
  expect screen.words().contains("No single swap")
}

test "the offers are made again after a swap, and after an undo" {
  // Each of these moves is safe alone, but together they would join Ann and Cy.
  year = year_of("Ann:A Bo:A:kept Cy:B Di:B:kept Ann!Cy")
  var screen = Driver.new(year)
  screen.press("s{down}\r\r")
  expect screen.year() == year_of("Ann:A Bo:A:kept Cy:C Di:B:kept Ann!Cy")
  screen.press("u")
  expect screen.year() == year and screen.selection() == "Move Ann (A) to C size 2:0 → 1:1"
}

test "whichever offers are taken, nobody is harmed" (sketch: Sketch, choices: [Bool; 8]) {
  var screen = Driver.new(sketch.year())
  screen.press("s")
  for is_taken in choices {
    before = screen.year()
    screen.press(if is_taken { "\r" } else { down })
    expect does_no_harm(before, screen.year()) and not screen.screen.app.notice.is_warning
  }
}

// Says what happened in the words of an offer, going by the two records alone.
fn moves_between(before: Year, after: Year) -> Text {
  moved = before.children.keys().filter(id => before.class_of(id) != after.class_of(id))
  named = moved.map(id => label_with_class(before, id))
  if moved is [id] { return "Move {named[0]} to {names.whereabouts(after, id)}" }
  expect moved is [a, b]
    and after.class_of(a) == before.class_of(b)
    and after.class_of(b) == before.class_of(a)
  "Swap {named.join(" with ")}"
}

test "Enter moves just the children whom the chosen offer names" (sketch: Sketch, choice: u8) {
  year = sketch.year()
  var screen = Driver.new(year)
  screen.press("s{down.repeat(choice % offer_count)}")
  if screen.words().contains("No single swap") { return }
  offer = screen.selection()
  screen.press("\r")
  expect offer.starts_with(moves_between(year, screen.year()))
}

test "a full list of offers hides neither a warning nor a failure to save" {
  askers = "Ann Bo Cy Di Ed Flo Gus".words().map(name => "{name}:A:high {name}>Jo").join(" ")
  var screen = Driver.new(year_of("Hal:A:high Ivy:A:high Jo:B {askers}"))
  screen.press("{take_first_offer}u")
  screen.screen.app.report_save_failure("the disk is full")
  expect screen.words().contains("Now without a requested friend: Ann.")
  expect screen.words().contains("NOT SAVED: the disk is full")

  // They stay in sight when the last offer is chosen, and so does that offer.
  screen.press(down.repeat(offer_count))
  expect screen.words().contains("Undone") and screen.words().contains("NOT SAVED")
  expect screen.selection().starts_with("Move Flo (A) to B")
}

// Names that are this long make a full list of offers as tall as the screen.
fn crowded_year(surname: Str) -> Year {
  askers = List.filled_by(9, n => "Child{n}{surname}")
  year_of("Ann:C:kept Bo:B:kept {askers.map(name => "{name}:A:high {name}>Bo").join(" ")}")
}

test "undoing a separation from the list of offers says so" {
  var screen = Driver.new(crowded_year("-Abdulrahman-Al-Maktoum"))
  screen.press("{keep_apart_from("bo")}{take_first_offer}uu")
  expect screen.year().separations.is_empty()
  expect screen.words().contains("Undone: Ann and Bo are to be kept apart.")
}

type SurnameSize = Int where 0 <= it <= 60

test "whatever is done in the list of offers, the message about it is in sight" (
  surname_size: SurnameSize,
  choices: [u8; 6],
) {
  set_time_limit(120s)
  var screen = Driver.new(crowded_year("x".repeat(surname_size)))
  screen.press("{keep_apart_from("bo")}{add_request}bs")
  for choice in choices {
    screen.press(["u", "\r", down][choice % 3])
    expect screen.shows(screen.screen.app.notice.text)
    if swaps.suggest(screen.year(), 1).is_empty() {
      expect screen.shows("No single swap")
    } else {
      expect screen.selection().starts_with("Move")
    }
  }
}

fn offers_for(words: Str) -> List<Text> { Driver.new(two_classes(words)).offers() }

test "no offer takes away the only friend who has arrived" {
  expect offers_for("Ann:A Bo:A Di:A:kept Ed:B Ann>Bo Ann>Di").is_empty()
}

test "no offer moves a child from a friend who has arrived to one who hasn't" {
  expect offers_for("Ann:A Bo:A Cy:A Di:B:kept Ann>Bo Bo>Ann Cy>Ann Cy>Di").is_empty()
}

test "no offer parts a waiting child from the friend who's expected" {
  var screen = Driver.new(two_classes("Ann:A Cy:A Di:A:kept Ed:B Ann>Di"))
  expect screen.offers() == ["Move Cy (A) to B"]

  // She's a concern before and after, and it gives no warning.
  concern = Concern { kind: :waiting, text: "Ann (A) asked for Di (A).", about: [1] }
  expect screen.screen.app.concerns.has(concern)
  screen.press(take_first_offer)
  expect screen.screen.app.concerns == [concern] and not screen.screen.app.notice.is_warning
}

test "giving a waiting child an enrolled friend counts as finding them one" {
  var screen = Driver.new(two_classes("Ann:A Bo:B Di:A:kept Ed:B Ann>Bo Ann>Di"))
  expect screen.offers() == ["Swap Ann (A) with Ed (B)"]
  screen.press("s")
  expect screen.selection() == "Swap Ann (A) with Ed (B) 1 more with a friend"
  screen.press("\r")
  expect screen.screen.app.concerns.is_empty()
}

test "no offer moves a fixed child, even to separate a pair" {
  expect offers_for("Ann:A:fixed Bo:A:fixed Cy:A Di:B Ann!Bo") == ["Move Cy (A) to B"]
  expect offers_for("Ann:A:girl:fixed Bea:A:girl Cal:B:boy:fixed Dan:B:boy")
    == ["Swap Bea (A) with Dan (B)"]
  expect offers_for("Ann:A:fixed Bo:A Cy:A Di:A Ann>Bo Cy>Di").is_empty()
}

test "no offer moves a child into a class that has no room" {
  year = two_classes("Ann:A Bo:A Cy:A Di:A Ed:B Flo:B")
  offers = ["Ann", "Bo", "Cy", "Di"].map(name => "Move {name} (A) to B")
  expect Driver.new(year).offers() == offers and Driver.new(limited(year, 3)).offers() == offers
  expect Driver.new(limited(year, 2)).offers().is_empty()
  expect Driver.new(limited(two_classes("Ann:A Bo:A Cy:A Ed:B:kept"), 1)).offers().is_empty()
}

test "an exchange is offered between classes that are full, or overfull" {
  year = two_classes("Ann:A:girl Bea:A:girl Cal:B:boy Dan:B:boy")
  var screen = Driver.new(limited(year, 2))
  expect screen.offers() == ["Swap Ann (A) with Cal (B)", "Swap Bea (A) with Dan (B)"]
  expect Driver.new(limited(year, 1)).offers() == screen.offers()
  screen.press("s{each("", down)}\r")
  expect screen.screen.app.concerns.is_empty()
}

test "moves that separate a pair are offered before one that only evens the sizes" {
  var screen = Driver.new(two_classes("Ann:A Bo:A Cy:A Di:B Ann!Bo"))
  expect screen.offers() == ["Move Ann (A) to B", "Move Bo (A) to B", "Move Cy (A) to B"]
  screen.press("s")
  expect screen.selection() == "Move Ann (A) to B separates 1 pair, size 3:1 → 2:2"
  screen.press(down)
  expect screen.selection() == "Move Bo (A) to B separates 1 pair, size 3:1 → 2:2"
  screen.press(down)
  expect screen.selection() == "Move Cy (A) to B size 3:1 → 2:2"
}
