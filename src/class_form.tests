import ./driver { Driver }
import ./keys { back_tab, backspace, ctrl_r, down, escape, remove_first_class, set_limit_to }
import ./samples { limited, two_classes, year_of }

test "the title and a class are renamed" {
  var screen = Driver.new(year_of("Ann:A"))
  screen.press("m, 2027\tFalcons\r")
  expect screen.year().title == "Year 4, 2027" and screen.year().classes['A'] == "Falcons"
  expect screen.year().class_of(1) == 'A'
}

test "classes are added up to Z, and those after L take a capital" {
  var screen = Driver.new(year_of("Ann"))
  screen.press("m{back_tab}{back_tab}{"\r".repeat(23)}\r")
  expect screen.year().letters().size == 26 and screen.screen.dialog is none
  screen.press("Q")
  expect screen.year().class_of(1) == 'Q'
}

test "removing a class warns that its children are unplaced" {
  var screen = Driver.new(year_of("Ann:A Bo:A Cy:B"))
  screen.press(remove_first_class)
  expect screen.year().letters() == ['B', 'C']
  expect screen.words().contains("2 children are now unplaced.")
}

test "Esc keeps the classes as they were" {
  var screen = Driver.new(year_of("Ann:A"))
  screen.press("m\t{ctrl_r}{escape}")
  expect screen.year() == year_of("Ann:A") and screen.screen.dialog is none
}

test "the largest class is any whole number from 1 to 999" {
  for limit in 1..=999 { expect parse_limit("{limit}") == limit }
  expect parse_limit(" 024 ") == 24 and parse_limit(each("", "  ")) is none
  expect Year.starting().limit is none
}

test "any other limit is refused with a reason, and the form stays open" {
  year = year_of("Ann:A")
  var screen = Driver.new(year)
  screen.press(set_limit_to(each("0", "1000", "2.5", "two", "-2", "+2", "2 4", "9".repeat(30))))
  expect screen.shows("Type a whole number, 1 to 999, or nothing.")
  expect screen.screen.dialog is :classes(_) and screen.year() == year
  screen.press(escape)
  expect screen.has_nothing_to_undo()
}

test "a refusal is in sight however many classes there are, and the limit can be mended" {
  var year = year_of("")
  for letter in "DEFGHIJKLMNOPQRSTUVWXYZ".chars { year.set_class(letter, "") }
  var screen = Driver.new(year)
  screen.press("m{back_tab}0")
  screen.press("\t, 2027")
  screen.press("\r")
  expect screen.shows("Largest class 0 Type a whole number") and screen.year() == year
  screen.press("{backspace}24\r")
  expect screen.year().limit == 24 and screen.year().title == "Year 4, 2027"
}

test "the limit is undone along with the rest of the form, and a blank removes it" {
  year = limited(year_of("Ann:A"), 24)
  var screen = Driver.new(year)
  screen.press("m")
  expect screen.shows("Largest class 24")
  screen.press("\r")
  expect screen.has_nothing_to_undo()

  screen.press("m, 2027{back_tab}0\r")
  expect screen.year().limit == 240 and screen.year().title == "Year 4, 2027"
  screen.press("u")
  expect screen.year() == year
  screen.press(set_limit_to(""))
  expect screen.year() == year_of("Ann:A")
}

test "Tab and Down go from one class's name to the next" {
  year = two_classes("Ann:A:fixed Bo:A Cy:B")
  var screen = Driver.new(year), named = copy year
  next = each("\t", down)
  screen.press("m{next}Ms Lee{next}Mr Khan\r")
  named.set_class('A', "Ms Lee")
  named.set_class('B', "Mr Khan")
  expect screen.year() == named

  screen.press("m{next}")
  expect screen.shows("A Ms Lee Remove (Ctrl-R)")
  screen.press("{ctrl_r}\r")
  expect screen.year().letters() == ['B'] and screen.shows("2 unplaced")
  screen.press("u")
  expect screen.year() == named
}

test "they go on through all 26 names, though the form is taller than the screen" {
  letters = "ABCDEFGHIJKLMNOPQRSTUVWXYZ".char_list()
  var year = year_of("")
  for letter in letters { year.set_class(letter, "") }
  var screen = Driver.new(year)
  next = each("\t", down)
  screen.press("m{letters.map(letter => "{next}Ms {letter}").join("")}\r")
  expect letters.all(letter => screen.year().classes[letter] == "Ms {letter}")
}

test "Ctrl-R removes just the class that the cursor is on, if it's on one" {
  var screen = Driver.new(year_of("Ann:A"))
  (tabs, remaining) = each((0, "ABC"), (1, "BC"), (2, "AC"), (3, "AB"), (5, "ABC"))
  screen.press("m{"\t".repeat(tabs)}{ctrl_r}\r")
  expect screen.year().letters() == remaining.char_list()
}

test "a click removes a class, wherever the cursor is" {
  var screen = Driver.new(year_of("Ann:A"))
  screen.press("m\t\t")
  screen.click("Remove")
  screen.press("\r")
  expect screen.year().letters() == ['B', 'C']
}

test "a note that's typed anywhere in the form removes no class" {
  year = two_classes("Ann:A Bo:B Cy:B Ann!Cy")
  var screen = Driver.new(year)
  screen.press("m{"\t".repeat(each(0..=10))}Nut allergy\r")
  expect screen.year().classes.has('A') and screen.year().classes.has('B')
  expect screen.year().children == year.children and screen.year().separations == year.separations
}
