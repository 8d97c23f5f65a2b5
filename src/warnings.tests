// The warning that follows a harmful change, as the screen shows it.
import ./driver { Driver }
import ./samples { limited, two_classes, year_of }

test "a move that leaves someone else alone warns, and can be undone" {
  year = year_of("Ann:A Bo:A Bo>Ann")
  var screen = Driver.new(year)
  screen.press("b")
  expect screen.words().contains("Ann is in B. Now without a requested friend: Bo.")
  screen.press("u")
  expect screen.year() == year and screen.selection() == "Ann A"
  expect screen.has_nothing_to_undo()
}

test "one move can do all four harms, and one u mends them" {
  year = limited(
    two_classes("Ann:A Bo:A Cy:A Di:A:kept Ed:B Flo:B Gus:B Hal:B Bo>Ann Cy>Ann Cy>Di Ann!Ed"),
    4,
  )
  var screen = Driver.new(year)
  screen.press("b")
  warning = [
    "Ann is in B. Now overfull: B has 5. The limit is 4.",
    "Ann and Ed must be separated, but are both in B.",
    "Now without a requested friend: Bo.",
    "Now only with a friend who hasn't arrived: Cy.",
  ]

  flags = [
    "1 pair to separate (w clears): Ann and Ed",
    "1 to find a friend for (w clears): Bo",
    "1 waiting for a friend to arrive (w clears): Cy",
    "1 overfull (w clears): B",
  ]

  expect screen.messages().starts_with("{warning.join(" ")} {flags.join(" ")} a-l")
  screen.press("u")
  expect screen.year() == year and screen.messages().starts_with("Undone: Ann is in B. a-l")
}

test "an undo warns like any other move" {
  var screen = Driver.new(year_of("Ann:A Bo:B Cy:A Ann>Bo Ann!Cy"))
  screen.press("bu")
  expect screen.screen.app.notice.is_warning
  expect screen.words().contains(
    "Undone: Ann is in B. Ann and Cy must be separated, but are both in A. Now without a requested friend: Ann."
  )
}

test "a child who had no friend just before isn't warned about for waiting" {
  var screen = Driver.new(year_of("Ann:B Di:A:kept Ann>Di"))
  screen.press("a")
  expect screen.messages().starts_with("Ann is in A. a-l")
}

test "a warning about a whole class fits on the smallest screen, beside 26 classes' totals" {
  askers = List.filled_by(30, n => "Abdulrahman-Al-Maktoum{n + 10}")
  var year = year_of("Aaron:A {askers.map(name => "{name}:A {name}>Aaron").join(" ")}")
  for letter in "DEFGHIJKLMNOPQRSTUVWXYZ".chars { year.set_class(letter, "") }
  var screen = Driver.new(year)
  screen.press("b")
  expect screen.words().contains("Now without a requested friend: {askers.join(", ")}.")
}
