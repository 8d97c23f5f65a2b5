import ./driver { Driver, down, escape }
import ./samples { two_classes, year_of }

test "a request is added by part of a name, and removed the same way" {
  var screen = Driver.new(year_of("Ann:A Bo:A Élodie:B"))
  screen.press("relo\r")
  expect screen.year() == year_of("Ann:A Bo:A Élodie:B Ann>Élodie")
  screen.press("r")
  expect screen.words().contains("✓ Élodie (B)")
  screen.press("elo\r")
  expect screen.year() == year_of("Ann:A Bo:A Élodie:B")
}

test "separating two classmates warns at once" {
  var screen = Driver.new(year_of("Ann:A Bo:A Cy:A"))
  screen.press("x{down}\r")
  expect screen.year() == year_of("Ann:A Bo:A Cy:A Ann!Cy")
  expect screen.words().contains("Ann and Cy must be separated")
}

test "a search for one child doesn't untick another whose name contains it" {
  var screen = Driver.new(year_of("Abe Khalid Lida Abe!Khalid"))
  screen.press("xlid\r")
  expect screen.year() == year_of("Abe Khalid Lida Abe!Khalid Abe!Lida")
}

test "children can't choose themselves" {
  var screen = Driver.new(year_of("Ann Bo"))
  screen.press("rann\r")
  screen.press(escape)
  expect screen.year() == year_of("Ann Bo") and screen.screen.dialog is none
}

test "finding a child selects them" {
  var screen = Driver.new(year_of("Ann Bo Cy"))
  screen.press("/c\rb")
  expect screen.year() == year_of("Ann Bo Cy:B")
}

test "a separation that's entered under both children stays, and is one step to undo" {
  start = two_classes("Ann:A Bo:B Cy:A Di:A")
  var screen = Driver.new(start)
  screen.press("xBo\r{down}")
  for keys in ["xAnn\r", "x\r"] {
    screen.press(keys)
    expect screen.year() == two_classes("Ann:A Bo:B Cy:A Di:A Ann!Bo")
    expect screen.screen.dialog is none and screen.messages().contains("already recorded")
  }

  expect screen.offers() == ["Move Cy (A) to B", "Move Di (A) to B"]
  screen.press("u")
  expect screen.year() == start
}

test "a request that's entered again stays, and leaves nothing to undo" {
  start = two_classes("Ann:A Bo:A Ann>Bo")
  var screen = Driver.new(start)
  screen.press("rBo\r")
  expect screen.year() == start
  expect screen.screen.dialog is none and screen.messages().contains("already recorded")
  screen.press("u")
  expect screen.messages().contains("There's nothing to undo.")
}
