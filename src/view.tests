import ./driver { Driver }
import ./keys { backspace, down, enrolled_to_left, escape, previous_status, up }
import ./samples { Sketch, after_leaving, two_classes, year_of }

test "classes are typed straight down the column, and the totals follow" {
  var screen = Driver.new(year_of("Ann Bo Cy Di Ann>Bo"))
  expect screen.words().contains("4 unplaced") and screen.selection() == "Ann unplaced 0 of 1"
  screen.press("aAb")
  expect screen.year() == year_of("Ann:A Bo:A Cy:B Di Ann>Bo")
  expect screen.words().contains("1 unplaced") and screen.selection() == "Di unplaced"
  expect screen.words().contains("Ann A 1 of 1 │ A 2 0 0 0 0 0 0")
}

test "each child's row shows their class, or that they're unplaced or have left" (sketch: Sketch) {
  year = sketch.year()
  var screen = Driver.new(year)
  lines = screen.frame().text().lines().map(line => line.words().list().join(" "))
  for _, child in year.children {
    place = if child.class is some(letter) {
      "{letter}"
    } else if child.details.status == :left {
      "left"
    } else {
      "unplaced"
    }

    expect lines.count(line => line.starts_with("{child.details.name} {place} ")) == 1
  }
}

test "the totals show kept places, support and children who are alone" {
  var screen = Driver.new(year_of("Ann:A:high Bo:A:some:kept Cy:A Di:B Ann>Di Ann!Cy"))
  expect screen.words().contains("Ann A clash high 0 of 1 │ A 3 1 2 1 0 0 1 Bo A kept some")
  expect screen.words().contains("Asked for Di (B) Wanted by Apart from Cy (A)")
}

test "the smallest screen has the girls and boys of twelve classes, kept places included" {
  var year = year_of("Ann:A:girl Bea:A:girl:kept Cal:A:boy Di:A Ed::boy")
  for letter in "DEFGHIJKL".chars { year.set_class(letter, "") }
  var screen = Driver.new(year)
  expect screen.words().contains("│ Size Kept Lang High Girl Boy Alone Ann A │ A 4 1 0 0 2 1 0 ")
  expect screen.words().contains("│ L 0 0 0 0 0 0 0 ")
}

test "Backspace makes a child unplaced" {
  var screen = Driver.new(year_of("Ann:A Bo:A"))
  screen.press(backspace)
  expect screen.selection() == "Ann unplaced"
}

test "a missing class, or a child who has left, is refused" {
  year = after_leaving(year_of("Ann:A Bo:A"), "Ann")
  var screen = Driver.new(year)
  screen.press("d")
  expect screen.words().contains("There's no class D.") and screen.selection() == "Bo A"
  screen.press(down + "a")
  expect screen.words().contains("Ann has left") and screen.year() == year
}

test "a fixed child's class can't be typed over until they're freed" {
  var screen = Driver.new(two_classes("Ann:A Bo:A Cy:A Di:B Ann!Bo"))
  screen.press("!{down}!{up}")
  year = two_classes("Ann:A:fixed Bo:A:fixed Cy:A Di:B Ann!Bo")
  screen.press(each("b", backspace))
  expect screen.year() == year and screen.selection() == "Ann A! clash"
  expect screen.messages().starts_with("Ann is fixed in A. Press ! to free them.")
  screen.press("a")
  expect screen.year() == year and screen.selection() == "Bo A! clash"

  // She leaves, and that's undone.
  screen.press("{up}{enrolled_to_left}")
  expect screen.selection() == "Ann left" and not screen.year().child(1).is_fixed
  screen.press("u")
  expect screen.year() == year
  screen.press("!b")
  expect screen.year() == two_classes("Ann:B Bo:A:fixed Cy:A Di:B Ann!Bo")
}

test "fixing shows in the child's row, outlasts an edit, and can be undone" {
  year = year_of("Ann:A Bo:B:kept")
  var screen = Driver.new(year)
  screen.press("!")
  expect screen.selection() == "Ann A! fixed" and screen.shows("Ann is fixed in A.")
  screen.press("{down}!")
  expect screen.selection() == "Bo B! kept"
  screen.press(previous_status)
  expect screen.selection() == "Bo B! fixed"
  screen.press("uuu")
  expect screen.year() == year
}

test "a child with no class can't be fixed" {
  var screen = Driver.new(each(year_of("Bo"), after_leaving(year_of("Bo"), "Bo")))
  screen.press("!")
  expect screen.shows("Bo has no class, and can't be fixed.")
  expect screen.has_nothing_to_undo()
}

test "in order of class, typing goes on to the child who was next" {
  var screen = Driver.new(year_of("Ann:B Bo Cy Di"))
  screen.press("o" + up + up + up + "ca")
  expect screen.year() == year_of("Ann:B Bo:C Cy:A Di")
}

test "the table can be put in order of current class, with leavers still last" {
  var year = after_leaving(year_of("Ann Bo Cy"), "Ann")
  year.set_details(2, Details { name: "Bo", current_class: "3B" })
  year.set_details(3, Details { name: "Cy", current_class: "3a" })
  var screen = Driver.new(year)
  screen.press("oo")
  expect screen.screen.app.rows == [3, 2, 1] and screen.selection() == "Bo 3B unplaced"
  expect screen.words().contains("The table is in order of current class.")
}

test "a screen of any size can be drawn" (columns: u8, rows: u8) {
  var screen = Driver.new(year_of("Ann:A Bo Ann>Bo"))
  screen.session.resize((Int(columns), Int(rows)))
  screen.press("b")
}

test "the concerns are listed, and Enter goes to the child" {
  var screen = Driver.new(year_of("Ann:A Bo:B Cy:C Di Cy>Ann"))
  screen.press("v")
  expect screen.selection() == "Not placed Di has no class."
  screen.press(down + "\r")
  expect screen.selection() == "Cy C 0 of 1"
}

test "a waiting child is a concern, but isn't alone" {
  var screen = Driver.new(two_classes("Ann:A Bo:B Di:A:kept Ed:B Ann>Bo Ann>Di"))
  expect screen.words().contains(" 1 concern ")
  expect screen.words().contains("│ A 2 1 0 0 0 0 0 ")
    and screen.words().contains("│ B 2 0 0 0 0 0 0 ")
  screen.press("v")
  expect screen.selection() == "Friend not here yet Ann (A) asked for Bo (B), Di (A)."
}

test "every concern can be reached in a list that's longer than the screen" {
  children = List.filled_by(40, n => "Child{n}")
  var screen = Driver.new(year_of(children.join(" ")))
  screen.press("v")
  for name in children {
    expect screen.selection() == "Not placed {name} has no class."
    screen.press(down)
  }

  screen.press(escape)
  expect screen.screen.dialog is none
}

test "? explains the keys, and keys do nothing else until it's closed" {
  var screen = Driver.new(year_of("Ann"))
  screen.press("?a")
  expect screen.words().contains("Classes M to Z take a capital.")
    and screen.year() == year_of("Ann")
  screen.press("\ra")
  expect screen.year() == year_of("Ann:A")
}

test "the help scrolls to its end on the smallest screen" {
  var screen = Driver.new(year_of("Ann"))
  screen.press("?")
  expect screen.shows("! Fix the child in their class, or free them.")
  expect screen.shows("m Set the title and largest class")
  screen.press(down.repeat(12))
  expect screen.shows("Overfull The class's size")
  expect screen.shows("Alone How many have none") and screen.shows("Esc close")
}

test "a wide screen names each child's requested friends" {
  var screen = Driver.new(year_of("Ann:A Bo:B Ann>Bo"))
  screen.session.resize((each(110, 120), 24))
  expect screen.selection() == "Ann A 0 of 1 Bo (B)"
}

test "typing a child's own class clears an old message, and isn't a step to undo" {
  var screen = Driver.new(year_of("Ann:A"))
  screen.press("da")
  expect screen.words().contains("Ann is in A.")
  expect screen.has_nothing_to_undo()
}

test "children whose rows look the same can be told apart" {
  var year = year_of("")
  _ = year.add(Details { name: "Mohammed Abdulrahman Al Maktoum" })
  _ = year.add(Details { name: "Mohammed Abdulrahman Al Mansoori" })
  _ = year.add(Details { name: "Sara Khan", current_class: "Year 3A" })
  _ = year.add(Details { name: "Sara Khan", current_class: "Year 3B" })
  var screen = Driver.new(year)
  expect screen.shows("Al Maktoum") and not screen.shows("Al Mansoori")
  screen.press(down.repeat(3))
  expect screen.shows("Sara Khan of Year 3B") and not screen.shows("Year 3A")
}

type NameSize = Int where 1 <= it <= 100
type ClassSize = Int where 0 <= it <= 30

test "wherever a child is chosen, the screen has all that sets them apart from another" (
  name_size: NameSize,
  class_size: ClassSize,
  are_namesakes: Bool,
  extra_columns: u8,
) {
  var year = year_of("")
  for ending in ["1", "2"] {
    _ = year.add(Details {
      name: "{"n".repeat(name_size)}{if are_namesakes { "" } else { ending }}",
      current_class: "{"c".repeat(class_size)}{ending}",
    })
  }

  var screen = Driver.new(year)
  screen.session.resize((80 + Int(extra_columns), 24))
  screen.press(down)
  expect screen.shows(names.label(year, 2))

  // Requests, separations and searches all use this list.
  screen.press("x")
  expect screen.selection().replace(" ", "").contains(names.label(year, 1).replace(" ", ""))
}
