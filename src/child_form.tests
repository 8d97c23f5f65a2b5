import ./driver { Driver }
import ./keys { ctrl_r, edit_gender, enrolled_to_left, escape, left, right }
import ./samples { after_leaving, two_classes, year_of }

test "a new arrival is added and selected, ready for a class" {
  var screen = Driver.new(year_of("Ann:A Zed:B"))
  screen.press("n Lea  Haddad \t3B\t{right}{right}\t\tquiet\r")
  expect screen.selection() == "Lea Haddad 3B unplaced high"
  screen.press("c")
  expect screen.year().class_of(3) == 'C' and screen.year().child(3).details.note == "quiet"
}

test "a blank or repeated name is refused, and Esc changes nothing" {
  var screen = Driver.new(year_of("Ann:A"))
  screen.press("n\r")
  expect screen.words().contains("Only a kept place can have no name.")
  screen.press("ANN\r")
  expect screen.words().contains("ANN is already here.")
  screen.press(escape)
  expect screen.year() == year_of("Ann:A") and screen.screen.dialog is none
}

test "a kept place goes to the child who arrives" {
  var screen = Driver.new(year_of(""))
  screen.press("+b")
  expect screen.selection() == "Kept place B kept"
  screen.press("\rNoor\t\t\t{left}\r")
  expect screen.year() == year_of("Noor:B")
}

test "a child who leaves is kept on record, and their friend is warned about" {
  year = year_of("Ann:A Bo:A Bo>Ann")
  var screen = Driver.new(year)
  screen.press(enrolled_to_left)
  expect screen.year() == after_leaving(year, "Ann")
  expect screen.words().contains("Now without a requested friend: Bo.")
}

test "deleting a record warns too, and can be undone" {
  year = year_of("Ann:A Bo:A Bo>Ann")
  var screen = Driver.new(year)
  screen.press("\r{"\t".repeat(each(0..6))}")
  expect screen.shows("Delete this record (Ctrl-R)")
  screen.press(ctrl_r)
  expect screen.words().contains("Ann is deleted. Now without a requested friend: Bo.")
  expect screen.year().children.size == 1
  screen.press("u")
  expect screen.year() == year
}

test "a gender starts blank, and can be chosen and cleared" {
  var screen = Driver.new(year_of(""))
  screen.press("nAnn\r")
  expect screen.year().child(1).details.gender == :blank
  screen.press("{edit_gender}{right}\r")
  expect screen.year() == year_of("Ann::girl")
  screen.press("{edit_gender}{right}\r")
  expect screen.year() == year_of("Ann::boy")
  screen.press("{edit_gender}{left}{left}\r")
  expect screen.year() == year_of("Ann")
}

test "a note that's typed anywhere in the form deletes nobody, and moves nobody" {
  year = two_classes("Ann:A Bo:B Cy:B Ann!Cy")
  var screen = Driver.new(year)
  screen.press("\r{"\t".repeat(each(0..=10))}Nut allergy\r")
  expect screen.year().children.map((_, child) => child.class) == ['A', 'B', 'B']
  expect screen.year().separations == year.separations
}

test "a click deletes a record, but only a click on those words" {
  var screen = Driver.new(year_of("Ann:A Bo:A"))
  screen.press("\r")
  screen.click("Delete this record", columns_on: 40)
  expect screen.year().children.size == 2
  screen.click("Delete this record")
  expect screen.year().children.keys() == [2]
}
