import ./driver { Driver }
import ./keys { delete_record, down, previous_status, up }
import ./samples { limited, two_classes, year_of }

test "a warning isn't lost when the next child's class is typed straight after it" {
  var screen = Driver.new(year_of("Ann:A Bo:A Cy:B Zed:A Zed>Ann Ann!Cy"))
  screen.press("ba")
  expect screen.messages().contains("Bo is in A.")
  expect screen.messages().contains("Zed") and screen.messages().contains("Ann and Cy")
}

test "a name stays flagged until the harm is mended, or w is pressed" {
  var screen = Driver.new(year_of("Ann:A Bo:A Cy:B Yan:A Zed:A Zed>Ann Yan>Bo Ann!Cy"))
  screen.press("bcbp")
  expect screen.messages().contains(
    "1 pair to separate (w clears): Ann and Cy 2 to find a friend for (w clears): Yan, Zed a-l"
  )
  screen.press("c")
  expect screen.messages().contains("1 to find a friend for (w clears): Zed a-l")
  screen.press("w")
  expect screen.messages().starts_with("Yan is in C. a-l")
  expect screen.screen.app.concerns.count(concern => not concern.about.is_empty()) == 2
}

test "a change that leaves a child waiting warns and flags, and so does an undo" {
  warning = "Now only with a friend who hasn't arrived: Ann."
  flag = "1 waiting for a friend to arrive (w clears): Ann"
  var screen = Driver.new(two_classes("Ann:A Bo:A Di:A:kept Ed:B Ann>Bo Ann>Di"))
  screen.press("{down}b")
  expect screen.messages().starts_with("Bo is in B. {warning} {flag} a-l")
  expect screen.screen.app.concerns.map(concern => concern.kind) == [:waiting]

  // Di arrives.
  screen.press(previous_status)
  expect screen.year() == two_classes("Ann:A Bo:B Di:A Ed:B Ann>Bo Ann>Di")
  expect screen.messages().starts_with("Di is updated. a-l")
    and screen.screen.app.concerns.is_empty()

  screen.press("u")
  expect screen.messages().starts_with("Undone: Di is updated. {warning} {flag} a-l")
  expect screen.screen.app.concerns.map(concern => concern.kind) == [:waiting]

  // The flag outlasts the warning, and the concern outlasts the flag.
  screen.press("o")
  expect screen.messages().contains(flag) and not screen.messages().contains(warning)
  screen.press("w")
  expect not screen.messages().contains(flag) and screen.screen.app.concerns.size == 1
}

test "deleting a child who is flagged drops their flags" {
  var screen = Driver.new(year_of("Ann:A Bo:A Cy:B Ann>Bo Ann!Cy"))
  screen.press("b{up}{delete_record}")
  expect screen.messages().starts_with("Ann is deleted. a-l")
}

test "every kind of flag fits on the smallest screen, with a warning and a failure to save" {
  // Each mover who goes to B joins a rival, leaves one child alone and leaves another waiting.
  groups = List.filled_by(12, n => n + 10).map(n => {
    children = "Mover{n}:A Rival{n}:B Stayer{n}:A Waiter{n}:A"
    "{children} Mover{n}!Rival{n} Stayer{n}>Mover{n} Waiter{n}>Mover{n} Waiter{n}>Zoe"
  })

  var screen = Driver.new(limited(year_of("Zoe:A:kept {groups.join(" ")}"), 20))
  screen.press("b".repeat(12))
  screen.screen.app.report_save_failure("the disk is full")
  expect screen.shows(screen.screen.app.notice.text) and screen.shows("NOT SAVED")
  for flag in [
    "12 pairs to separate",
    "12 to find a friend for",
    "12 waiting for a friend",
    "1 overfull (w clears): B",
  ] {
    expect screen.messages().contains(flag)
  }

  expect screen.selection() == "Rival10 B clash"
}

test "a long run of warnings is counted, and leaves room for the table and a failure to save" {
  numbers = List.filled_by(40, n => n + 10)
  var screen =
    Driver.new(year_of(numbers.map(n => "Mover{n}:A Stayer{n}:A Stayer{n}>Mover{n}").join(" ")))
  screen.press("b".repeat(40))
  screen.screen.app.report_save_failure("the disk is full")
  expect screen.messages().contains("40 to find a friend for (w clears): Stayer49, Stayer48,")
  expect screen.messages().contains("…") and screen.messages().contains("NOT SAVED")
  expect screen.selection() == "Stayer10 A 0 of 1"
}
