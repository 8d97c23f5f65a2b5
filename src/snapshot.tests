// Retyping a class after Backspace.
import ./driver { Driver }
import ./keys { backspace, delete_key, delete_record, enrolled_to_left, go_to, left_to_enrolled }
import ./samples { two_classes }

test "retyping a class warns of a lost friend, as the letter alone would" {
  var screen = Driver.new(two_classes("Ann:A Bo:A Cy::kept Di:B Ann>Bo Ann>Cy"))
  screen.press(each("b", "{backspace}b", "{backspace}{go_to("Di")}a{go_to("Ann")}b"))
  expect screen.messages().starts_with(
    "Ann is in B. Now without a requested friend: Ann. 1 to find a friend for (w clears): Ann a-l"
  )
}

test "retyping a class warns if it leaves the child waiting" {
  var screen = Driver.new(two_classes("Ann:A Bo:A Cy:B:kept Di:B Ann>Bo Ann>Cy"))
  screen.press("{backspace}b")
  expect screen.messages().starts_with(
    "Ann is in B. Now only with a friend who hasn't arrived: Ann. 1 waiting for a friend to arrive (w clears): Ann a-l"
  )
}

test "there's no warning for going back to a friend, or for a child who began unplaced" {
  others = "Bo:A Cy::kept Di:B Ann>Bo Ann>Cy"
  var screen = Driver.new(two_classes("Ann:A {others}"))
  screen.press("{backspace}a")
  expect screen.messages().starts_with("Ann is in A. a-l")

  screen = Driver.new(two_classes("Ann {others}"))
  screen.press(each("b", "{backspace}b"))
  expect screen.messages().starts_with("Ann is in B. a-l")
}

test "a second Backspace, or a class that's undone, doesn't hide the warning" {
  var screen = Driver.new(two_classes("Ann:A Bo:A Cy::kept Ann>Bo Ann>Cy"))
  screen.press("{backspace}{each(backspace, "au", "bu", "u{backspace}")}b")
  expect screen.messages().starts_with("Ann is in B. Now without a requested friend: Ann.")
}

test "a child who leaves and comes back after Delete is judged by the friends that they had" {
  var screen = Driver.new(two_classes("Ann:A Bo:A Cy::kept Ann>Bo Ann>Cy"))
  screen.press("{delete_key}{enrolled_to_left}")
  expect screen.selection().starts_with("Ann left")
  screen.press("{left_to_enrolled}b")
  expect screen.messages().starts_with(
    "Ann is in B. Now without a requested friend: Ann. 1 to find a friend for (w clears): Ann a-l"
  )
}

test "a draft that places the child warns too" {
  var screen = Driver.new(two_classes("Ann:A Bo:A Cy:A Di::kept Ed:B Ann>Bo Ann>Di Di!Bo Di!Ed"))
  screen.press(backspace)
  screen.draft(:place_unplaced)
  screen.press("\r")
  expect screen.shows("moved 0. Now without a requested friend: Ann.")
}

test "a child who is added isn't judged by the friends of one who was deleted" {
  var screen = Driver.new(two_classes("Bo:A Ann:A Ann>Bo"))
  screen.press("{backspace}{delete_record}nCy\rb")
  expect screen.year().child(2).details.name == "Cy"
  expect screen.messages().starts_with("Cy is in B. a-l")
}
