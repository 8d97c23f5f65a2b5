import ./driver { Driver, backspace, ctrl_r, down, escape, left, right, up }
import ./samples { Sketch, after_leaving, limited, two_classes, year_of }

test "classes are typed straight down the column, and the totals follow" {
  var screen = Driver.new(year_of("Ann Bo Cy Di Ann>Bo"))
  expect screen.words().contains("4 unplaced") and screen.selection() == "Ann unplaced 0 of 1"
  screen.press("aAb")
  expect screen.year() == year_of("Ann:A Bo:A Cy:B Di Ann>Bo")
  expect screen.words().contains("1 unplaced") and screen.selection() == "Di unplaced"
  expect screen.words().contains("Ann A 1 of 1 │ A 2 0 0 0 0 0 0")
}

test "each child's row shows their class, or that they're unplaced or have left" (sketch: Sketch) {
  year = sketch.year()
  var screen = Driver.new(year)
  lines = screen.frame().text().lines().map(line => line.words().list().join(" "))
  for _, child in year.children {
    place = if child.class is some(letter) {
      "{letter}"
    } else if child.details.status == :left {
      "left"
    } else {
      "unplaced"
    }

    expect lines.count(line => line.starts_with("{child.details.name} {place} ")) == 1
  }
}

test "the totals show kept places, support and children who are alone" {
  var screen = Driver.new(year_of("Ann:A:high Bo:A:some:kept Cy:A Di:B Ann>Di Ann!Cy"))
  expect screen.words().contains("Ann A clash high 0 of 1 │ A 3 1 2 1 0 0 1 Bo A kept some")
  expect screen.words().contains("Asked for Di (B) Wanted by Apart from Cy (A)")
}

test "the smallest screen has the girls and boys of twelve classes, kept places included" {
  var year = year_of("Ann:A:girl Bea:A:girl:kept Cal:A:boy Di:A Ed::boy")
  for letter in "DEFGHIJKL".chars { year.set_class(letter, "") }
  var screen = Driver.new(year)
  expect screen.words().contains("│ Size Kept Lang High Girl Boy Alone Ann A │ A 4 1 0 0 2 1 0 ")
  expect screen.words().contains("│ L 0 0 0 0 0 0 0 ")
}

test "a move that leaves someone else alone warns, and can be undone" {
  year = year_of("Ann:A Bo:A Bo>Ann")
  var screen = Driver.new(year)
  screen.press("b")
  expect screen.words().contains("Ann is in B. Now without a requested friend: Bo.")
  screen.press("u")
  expect screen.year() == year and screen.selection() == "Ann A"
  screen.press("u")
  expect screen.words().contains("There's nothing to undo.")
}

test "a warning about a whole class fits on the smallest screen, beside 26 classes' totals" {
  askers = List.filled_by(30, n => "Abdulrahman-Al-Maktoum{n + 10}")
  var year = year_of("Aaron:A {askers.map(name => "{name}:A {name}>Aaron").join(" ")}")
  for letter in "DEFGHIJKLMNOPQRSTUVWXYZ".chars { year.set_class(letter, "") }
  var screen = Driver.new(year)
  screen.press("b")
  expect screen.words().contains("Now without a requested friend: {askers.join(", ")}.")
}

test "an undo warns like any other move" {
  var screen = Driver.new(year_of("Ann:A Bo:B Cy:A Ann>Bo Ann!Cy"))
  screen.press("bu")
  expect screen.screen.app.notice.is_warning
  expect screen.words().contains(
    "Undone: Ann is in B. Ann and Cy must be separated, but are both in A. Now without a requested friend: Ann."
  )
}

test "Backspace makes a child unplaced" {
  var screen = Driver.new(year_of("Ann:A Bo:A"))
  screen.press(backspace)
  expect screen.selection() == "Ann unplaced"
}

test "retyping a class warns of a lost friend, as the letter alone would" {
  var screen = Driver.new(two_classes("Ann:A Bo:A Cy::kept Di:B Ann>Bo Ann>Cy"))
  screen.press(each("b", "{backspace}b", "{backspace}/Di\ra/Ann\rb"))
  expect screen.messages().starts_with(
    "Ann is in B. Now without a requested friend: Ann. 1 to find a friend for (w clears): Ann a-l"
  )
}

test "retyping a class warns if it leaves the child waiting" {
  var screen = Driver.new(two_classes("Ann:A Bo:A Cy:B:kept Di:B Ann>Bo Ann>Cy"))
  screen.press("{backspace}b")
  expect screen.messages().starts_with(
    "Ann is in B. Now only with a friend who hasn't arrived: Ann. 1 waiting for a friend to arrive (w clears): Ann a-l"
  )
}

test "there's no warning for going back to a friend, or for a child who began unplaced" {
  others = "Bo:A Cy::kept Di:B Ann>Bo Ann>Cy"
  var screen = Driver.new(two_classes("Ann:A {others}"))
  screen.press("{backspace}a")
  expect screen.messages().starts_with("Ann is in A. a-l")

  screen = Driver.new(two_classes("Ann {others}"))
  screen.press(each("b", "{backspace}b"))
  expect screen.messages().starts_with("Ann is in B. a-l")
}

test "a second Backspace, or a class that's undone, doesn't hide the warning" {
  var screen = Driver.new(two_classes("Ann:A Bo:A Cy::kept Ann>Bo Ann>Cy"))
  screen.press("{backspace}{each(backspace, "au", "bu", "u{backspace}")}b")
  expect screen.messages().starts_with("Ann is in B. Now without a requested friend: Ann.")
}

test "a draft that places the child warns too" {
  var screen = Driver.new(two_classes("Ann:A Bo:A Cy:A Di::kept Ed:B Ann>Bo Ann>Di Di!Bo Di!Ed"))
  screen.press(backspace)
  screen.draft(:place_unplaced)
  screen.press("\r")
  expect screen.shows("moved 0. Now without a requested friend: Ann.")
}

test "a child who is added isn't judged by the friends of one who was deleted" {
  var screen = Driver.new(two_classes("Bo:A Ann:A Ann>Bo"))
  screen.press("{backspace}\r{ctrl_r}nCy\rb")
  expect screen.year().child(2).details.name == "Cy"
  expect screen.messages().starts_with("Cy is in B. a-l")
}

test "a missing class, or a child who has left, is refused" {
  year = after_leaving(year_of("Ann:A Bo:A"), "Ann")
  var screen = Driver.new(year)
  screen.press("d")
  expect screen.words().contains("There's no class D.") and screen.selection() == "Bo A"
  screen.press(down + "a")
  expect screen.words().contains("Ann has left") and screen.year() == year
}

test "a fixed child's class can't be typed over until they're freed" {
  var screen = Driver.new(two_classes("Ann:A Bo:A Cy:A Di:B Ann!Bo"))
  screen.press("!{down}!{up}")
  year = two_classes("Ann:A:fixed Bo:A:fixed Cy:A Di:B Ann!Bo")
  screen.press(each("b", backspace))
  expect screen.year() == year and screen.selection() == "Ann A! clash"
  expect screen.messages().starts_with("Ann is fixed in A. Press ! to free them.")
  screen.press("a")
  expect screen.year() == year and screen.selection() == "Bo A! clash"

  // She leaves, and that's undone.
  screen.press("{up}\r\t\t\t{right}{right}\r")
  expect screen.selection() == "Ann left" and not screen.year().child(1).is_fixed
  screen.press("u")
  expect screen.year() == year
  screen.press("!b")
  expect screen.year() == two_classes("Ann:B Bo:A:fixed Cy:A Di:B Ann!Bo")
}

test "fixing shows in the child's row, outlasts an edit, and can be undone" {
  year = year_of("Ann:A Bo:B:kept")
  var screen = Driver.new(year)
  screen.press("!")
  expect screen.selection() == "Ann A! fixed" and screen.shows("Ann is fixed in A.")
  screen.press("{down}!")
  expect screen.selection() == "Bo B! kept"
  screen.press("\r\t\t\t{left}\r")
  expect screen.selection() == "Bo B! fixed"
  screen.press("uuu")
  expect screen.year() == year
}

test "a child with no class can't be fixed" {
  var screen = Driver.new(each(year_of("Bo"), after_leaving(year_of("Bo"), "Bo")))
  screen.press("!")
  expect screen.shows("Bo has no class, and can't be fixed.")
  screen.press("u")
  expect screen.shows("There's nothing to undo.")
}

test "in order of class, typing goes on to the child who was next" {
  var screen = Driver.new(year_of("Ann:B Bo Cy Di"))
  screen.press("o" + up + up + up + "ca")
  expect screen.year() == year_of("Ann:B Bo:C Cy:A Di")
}

test "the table can be put in order of current class, with leavers still last" {
  var year = after_leaving(year_of("Ann Bo Cy"), "Ann")
  year.set_details(2, Details { name: "Bo", current_class: "3B" })
  year.set_details(3, Details { name: "Cy", current_class: "3a" })
  var screen = Driver.new(year)
  screen.press("oo")
  expect screen.screen.app.rows == [3, 2, 1] and screen.selection() == "Bo 3B unplaced"
  expect screen.words().contains("The table is in order of current class.")
}

test "a screen of any size can be drawn" (columns: u8, rows: u8) {
  var screen = Driver.new(year_of("Ann:A Bo Ann>Bo"))
  screen.session.resize((Int(columns), Int(rows)))
  screen.press("b")
}

test "the concerns are listed, and Enter goes to the child" {
  var screen = Driver.new(year_of("Ann:A Bo:B Cy:C Di Cy>Ann"))
  screen.press("v")
  expect screen.selection() == "Not placed Di has no class."
  screen.press(down + "\r")
  expect screen.selection() == "Cy C 0 of 1"
}

test "a waiting child is a concern, but isn't alone" {
  var screen = Driver.new(two_classes("Ann:A Bo:B Di:A:kept Ed:B Ann>Bo Ann>Di"))
  expect screen.words().contains(" 1 concern ")
  expect screen.words().contains("│ A 2 1 0 0 0 0 0 ")
    and screen.words().contains("│ B 2 0 0 0 0 0 0 ")
  screen.press("v")
  expect screen.selection() == "Friend not here yet Ann (A) asked for Bo (B), Di (A)."
}

test "every concern can be reached in a list that's longer than the screen" {
  children = List.filled_by(40, n => "Child{n}")
  var screen = Driver.new(year_of(children.join(" ")))
  screen.press("v")
  for name in children {
    expect screen.selection() == "Not placed {name} has no class."
    screen.press(down)
  }

  screen.press(escape)
  expect screen.screen.dialog is none
}

test "? explains the keys, and keys do nothing else until it's closed" {
  var screen = Driver.new(year_of("Ann"))
  screen.press("?a")
  expect screen.words().contains("Classes M to Z take a capital.")
    and screen.year() == year_of("Ann")
  screen.press("\ra")
  expect screen.year() == year_of("Ann:A")
}

test "the help scrolls to its end on the smallest screen" {
  var screen = Driver.new(year_of("Ann"))
  screen.press("?")
  expect screen.shows("! Fix the child in their class, or free them.")
  expect screen.shows("m Set the title and largest class")
  screen.press(down.repeat(12))
  expect screen.shows("Overfull The class's size")
  expect screen.shows("Alone How many have none") and screen.shows("Esc close")
}

test "a wide screen names each child's requested friends" {
  var screen = Driver.new(year_of("Ann:A Bo:B Ann>Bo"))
  screen.session.resize((each(110, 120), 24))
  expect screen.selection() == "Ann A 0 of 1 Bo (B)"
}

test "typing a child's own class clears an old message, and isn't a step to undo" {
  var screen = Driver.new(year_of("Ann:A"))
  screen.press("da")
  expect screen.words().contains("Ann is in A.")
  screen.press("u")
  expect screen.words().contains("There's nothing to undo.")
}

test "a warning isn't lost when the next child's class is typed straight after it" {
  var screen = Driver.new(year_of("Ann:A Bo:A Cy:B Zed:A Zed>Ann Ann!Cy"))
  screen.press("ba")
  expect screen.messages().contains("Bo is in A.")
  expect screen.messages().contains("Zed") and screen.messages().contains("Ann and Cy")
}

test "a name stays flagged until the harm is mended, or w is pressed" {
  var screen = Driver.new(year_of("Ann:A Bo:A Cy:B Yan:A Zed:A Zed>Ann Yan>Bo Ann!Cy"))
  screen.press("bcbp")
  expect screen.messages().contains(
    "1 pair to separate (w clears): Ann and Cy 2 to find a friend for (w clears): Yan, Zed a-l"
  )
  screen.press("c")
  expect screen.messages().contains("1 to find a friend for (w clears): Zed a-l")
  screen.press("w")
  expect screen.messages().starts_with("Yan is in C. a-l")
  expect screen.screen.app.concerns.count(concern => not concern.about.is_empty()) == 2
}

test "a change that leaves a child waiting warns and flags, and so does an undo" {
  warning = "Now only with a friend who hasn't arrived: Ann."
  flag = "1 waiting for a friend to arrive (w clears): Ann"
  var screen = Driver.new(two_classes("Ann:A Bo:A Di:A:kept Ed:B Ann>Bo Ann>Di"))
  screen.press("{down}b")
  expect screen.messages().starts_with("Bo is in B. {warning} {flag} a-l")
  expect screen.screen.app.concerns.map(concern => concern.kind) == [:waiting]

  // Di arrives.
  screen.press("\r\t\t\t{left}\r")
  expect screen.year() == two_classes("Ann:A Bo:B Di:A Ed:B Ann>Bo Ann>Di")
  expect screen.messages().starts_with("Di is updated. a-l")
    and screen.screen.app.concerns.is_empty()

  screen.press("u")
  expect screen.messages().starts_with("Undone: Di is updated. {warning} {flag} a-l")
  expect screen.screen.app.concerns.map(concern => concern.kind) == [:waiting]

  // The flag outlasts the warning, and the concern outlasts the flag.
  screen.press("o")
  expect screen.messages().contains(flag) and not screen.messages().contains(warning)
  screen.press("w")
  expect not screen.messages().contains(flag) and screen.screen.app.concerns.size == 1
}

test "a child who had no friend just before isn't warned about for waiting" {
  var screen = Driver.new(year_of("Ann:B Di:A:kept Ann>Di"))
  screen.press("a")
  expect screen.messages().starts_with("Ann is in A. a-l")
}

test "every kind of flag fits on the smallest screen, with a warning and a failure to save" {
  numbers = List.filled_by(12, n => n + 10)
  var screen = Driver.new(
    year_of(
      "Zoe:A:kept "
        + numbers
          .map(n => {
            "Mover{n}:A Rival{n}:B Stayer{n}:A Waiter{n}:A Mover{n}!Rival{n} Stayer{n}>Mover{n} Waiter{n}>Mover{n} Waiter{n}>Zoe"
          })
          .join(" ")
    )
  )
  screen.press("b".repeat(12))
  screen.screen.app.report_save_failure("the disk is full")
  expect screen.shows(screen.screen.app.notice.text) and screen.shows("NOT SAVED")
  for flag in ["12 pairs to separate", "12 to find a friend for", "12 waiting for a friend"] {
    expect screen.messages().contains(flag)
  }

  expect screen.selection() == "Rival10 B clash"
}

test "deleting a child who is flagged drops their flags" {
  var screen = Driver.new(year_of("Ann:A Bo:A Cy:B Ann>Bo Ann!Cy"))
  screen.press("b{up}\r{ctrl_r}")
  expect screen.messages().starts_with("Ann is deleted. a-l")
}

test "a long run of warnings is counted, and leaves room for the table and a failure to save" {
  numbers = List.filled_by(40, n => n + 10)
  var screen =
    Driver.new(year_of(numbers.map(n => "Mover{n}:A Stayer{n}:A Stayer{n}>Mover{n}").join(" ")))
  screen.press("b".repeat(40))
  screen.screen.app.report_save_failure("the disk is full")
  expect screen.messages().contains("40 to find a friend for (w clears): Stayer49, Stayer48,")
  expect screen.messages().contains("…") and screen.messages().contains("NOT SAVED")
  expect screen.selection() == "Stayer10 A 0 of 1"
}

test "children whose rows look the same can be told apart" {
  var year = year_of("")
  _ = year.add(Details { name: "Mohammed Abdulrahman Al Maktoum" })
  _ = year.add(Details { name: "Mohammed Abdulrahman Al Mansoori" })
  _ = year.add(Details { name: "Sara Khan", current_class: "Year 3A" })
  _ = year.add(Details { name: "Sara Khan", current_class: "Year 3B" })
  var screen = Driver.new(year)
  expect screen.shows("Al Maktoum") and not screen.shows("Al Mansoori")
  screen.press(down.repeat(3))
  expect screen.shows("Sara Khan of Year 3B") and not screen.shows("Year 3A")
}

type NameSize = Int where 1 <= it <= 100
type ClassSize = Int where 0 <= it <= 30

test "wherever a child is chosen, the screen has all that sets them apart from another" (
  name_size: NameSize,
  class_size: ClassSize,
  are_namesakes: Bool,
  extra_columns: u8,
) {
  var year = year_of("")
  for ending in ["1", "2"] {
    _ = year.add(Details {
      name: "{"n".repeat(name_size)}{if are_namesakes { "" } else { ending }}",
      current_class: "{"c".repeat(class_size)}{ending}",
    })
  }

  var screen = Driver.new(year)
  screen.session.resize((80 + Int(extra_columns), 24))
  screen.press(down)
  expect screen.shows(names.label(year, 2))

  // Requests, separations and searches all use this list.
  screen.press("x")
  expect screen.selection().replace(" ", "").contains(names.label(year, 1).replace(" ", ""))
}

test "one move can do all four harms, and one u mends them" {
  year = limited(
    two_classes("Ann:A Bo:A Cy:A Di:A:kept Ed:B Flo:B Gus:B Hal:B Bo>Ann Cy>Ann Cy>Di Ann!Ed"),
    4,
  )
  var screen = Driver.new(year)
  screen.press("b")
  warning = [
    "Ann is in B. Now overfull: B has 5. The limit is 4.",
    "Ann and Ed must be separated, but are both in B.",
    "Now without a requested friend: Bo.",
    "Now only with a friend who hasn't arrived: Cy.",
  ]

  flags = [
    "1 pair to separate (w clears): Ann and Ed",
    "1 to find a friend for (w clears): Bo",
    "1 waiting for a friend to arrive (w clears): Cy",
    "1 overfull (w clears): B",
  ]

  expect screen.messages().starts_with("{warning.join(" ")} {flags.join(" ")} a-l")
  screen.press("u")
  expect screen.year() == year and screen.messages().starts_with("Undone: Ann is in B. a-l")
}

test "a child who leaves and comes back after Delete is judged by the friends that they had" {
  var screen = Driver.new(two_classes("Ann:A Bo:A Cy::kept Ann>Bo Ann>Cy"))
  screen.press("\x1b[3~\r\t\t\t{right}{right}\r")
  expect screen.selection().starts_with("Ann left")
  screen.press("\r\t\t\t{left}{left}\rb")
  expect screen.messages().starts_with(
    "Ann is in B. Now without a requested friend: Ann. 1 to find a friend for (w clears): Ann a-l"
  )
}
