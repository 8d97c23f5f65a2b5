import ./driver { Driver, escape }
import ./samples { year_of }

const back_tab = "\x1b[Z"

test "the title and a class are renamed" {
  var screen = Driver.new(year_of("Ann:A"))
  screen.press("m, 2027\tFalcons\r")
  expect screen.year().title == "Year 4, 2027" and screen.year().classes['A'] == "Falcons"
  expect screen.year().class_of(1) == 'A'
}

test "classes are added up to Z, and those after L take a capital" {
  var screen = Driver.new(year_of("Ann"))
  screen.press("m{back_tab}{"\r".repeat(23)}\r")
  expect screen.year().letters().size == 26 and screen.screen.dialog is none
  screen.press("Q")
  expect screen.year().class_of(1) == 'Q'
}

test "removing a class warns that its children are unplaced" {
  var screen = Driver.new(year_of("Ann:A Bo:A Cy:B"))
  screen.press("m\t\t\r\r")
  expect screen.year().letters() == ['B', 'C']
  expect screen.words().contains("2 children are now unplaced.")
}

test "Esc keeps the classes as they were" {
  var screen = Driver.new(year_of("Ann:A"))
  screen.press("m\t\t\r{escape}")
  expect screen.year() == year_of("Ann:A") and screen.screen.dialog is none
}
