import ./driver { Driver }
import ./keys { down, escape, page_down, set_limit_to }
import ./model { class_sizes }
import ./names
import ./samples { Sketch, after_leaving, full_year, limited, moved, two_classes }
import ./year { Details }

test "t offers two drafts, and then says that it's working until Esc" {
  year = two_classes("Ann")
  var screen = Driver.new(year)
  expect screen.shows("t draft")
  screen.press("t")
  expect screen.selection().starts_with("Place the unplaced")
  screen.press("{down}\r\ra")
  expect screen.shows("Redraft: working…")
  screen.press(escape)
  expect screen.screen.dialog is none and screen.year() == year
}

test "Esc changes nothing" {
  year = two_classes("Ann:A Bo:A Cy:B Di:B Ed Ed>Cy")
  var screen = Driver.new(year)
  screen.draft(:place_unplaced)
  expect screen.shows("Would be placed or moved: 1 Ed: unplaced → B") and screen.year() == year
  screen.press(escape)
  expect screen.year() == year and screen.has_nothing_to_undo()
}

test "a draft names a child whom it would leave alone, and taking it warns" {
  var screen = Driver.new(two_classes("Ann:A Bo:A Cy:B Di:B Flo:B Ed Ed>Cy"))
  screen.draft(:place_unplaced)
  expect screen.shows("Would be alone: 1 Ed (A) Would be placed or moved: 1 Ed: unplaced → A")
  screen.press("\r")
  expect screen.messages()
    .starts_with("The draft placed 1 child and moved 0. Now without a requested friend: Ed.")
}

test "a draft names a child who would stay unplaced, but not one who has left" {
  year = after_leaving(two_classes("Ann:A Bo:B Cy Di::kept Ed Cy!Ann Cy!Bo Di>Bo"), "Ed")
  var screen = Driver.new(year)
  screen.draft(:place_unplaced)
  expect screen.shows("Would stay unplaced: 1 Cy Would be placed or moved: 1 Di: unplaced → B")
  expect not screen.shows("Ed")
}

test "a draft names a child for whom there's no room" {
  var screen = Driver.new(limited(two_classes("Ann:A Bo:A Cy:B Di Ed Di>Cy Ed>Ann"), 2))
  screen.draft(each(Kind.all))
  expect screen.shows("Would stay unplaced: 1 Ed Would be placed or moved: 1 Di: unplaced → B")
}

test "a preview counts the overfull classes, now and with the draft" {
  var screen = Driver.new(limited(two_classes("Ann:A Bo:A Cy:A Di:B Ed Cy>Di"), 2))
  screen.draft(:redraft)
  expect screen.words().contains("Overfull classes 1 0")
  expect screen.shows("Would stay unplaced: 1 Ed Would be placed or moved: 1 Cy: A → B")
  screen.press(escape)
  screen.draft(:place_unplaced)
  expect screen.words().contains("Overfull classes 1 1")
  screen.press("\r")
  expect screen.year().class_of(5) == 'B' and not screen.screen.app.notice.is_warning
  expect screen.screen.app.concerns[0].text == "A has 3, and the limit is 2."
}

test "six classes of 24 leave six of 150 unplaced, until the limit is raised" {
  set_time_limit(120s)
  children = List.filled_by(75, n => "Girl{n}::girl Boy{n}::boy")
  var year = limited(two_classes(children.join(" ")), 24)
  for letter in "CDEF".chars { year.set_class(letter, "") }
  var screen = Driver.new(year)
  screen.session.resize((80, 40))
  screen.draft(each(Kind.all))
  preview = screen.words().replace("│", "").replace("┃", "").words().list().join(" ")
  screen.press("\r")
  left_out = screen.year().children.filter_map((_, child) => {
    if child.is_unplaced() { child.details.name } else { none }
  })

  expect class_sizes(screen.year()) == List.filled(6, 24)
  expect preview.contains("Would stay unplaced: 6 {left_out.sorted().join(" ")} Would be placed")

  screen.press(set_limit_to("25"))
  screen.draft(:place_unplaced)
  screen.press("\r")
  expect screen.shows("The draft placed 6 children and moved 0.")
  expect class_sizes(screen.year()) == List.filled(6, 25)
}

test "one u undoes all of a draft's moves" {
  year = two_classes("Ann:A:fixed Bo:A Cy:A Di:A Ann>Bo Cy>Di")
  var screen = Driver.new(year)
  screen.draft(:redraft)
  screen.press("\r")
  expect screen.year() == two_classes("Ann:A:fixed Bo:A Cy:B Di:B Ann>Bo Cy>Di")
  screen.press("u")
  expect screen.year() == year and screen.has_nothing_to_undo()
}

test "if a draft finds nothing better, there's nothing to take" {
  var screen = Driver.new(two_classes("Ann:A:fixed Bo:A Cy:A Di:A Ann>Bo Cy>Di Bo>Cy"))
  screen.draft(:redraft)
  expect screen.shows("found nothing better")
  screen.press("\r")
  expect screen.has_nothing_to_undo()
}

test "a draft that fails says so, and there's nothing to take" {
  var screen = Driver.new(two_classes("Ann"))
  screen.screen.dialog = :draft(:failed("out of memory"))
  expect screen.shows("The draft failed, and nothing has changed: out of memory")
  screen.press("\r")
  expect screen.has_nothing_to_undo()
}

test "each move in a draft for 150 can be scrolled to, and is just what Enter makes" {
  set_time_limit(120s)
  var screen = Driver.new(full_year()), seen = Set<Text>()
  screen.draft(:place_unplaced)
  for _ in 0..10 {
    lines =
      screen.frame().text().lines().map(line => Text(line.replace("│", "").replace("┃", "").trim()))
    seen.extend(lines.filter(line => line.contains("→")))
    screen.press(page_down)
  }

  screen.press("\r")
  year = screen.year()
  expect seen == Set.of(year.children.map((id, child) => {
    "{child.details.name}: unplaced → {names.whereabouts(year, id)}"
  }))

  expect screen.shows("0 unplaced 0 concerns")
  screen.press("u")
  expect screen.year() == full_year()
  screen.draft(:place_unplaced)
  screen.press("\r")
  expect screen.year() == year
}

test "any draft is one change" (sketch: Sketch, kind: Kind) {
  set_time_limit(120s)
  year = sketch.year_with_promises()
  var screen = Driver.new(year)
  screen.draft(kind)
  screen.press("\r")
  expect screen.year() == after_moves(year, drafts.draft(year, kind))
  screen.press("u")
  expect screen.year() == year and screen.has_nothing_to_undo()
}

test "undoing a large redraft hides neither the table nor a failure to save" {
  set_time_limit(120s)
  askers = List.filled_by(60, n => "Abdulrahman-Al-Maktoum{n + 10}")
  var screen = Driver.new(
    two_classes(List.filled_by(60, n => "Pal{n}:B {askers[n]}:A {askers[n]}>Pal{n}").join(" "))
  )
  screen.draft(:redraft)
  screen.press("\ru")
  screen.screen.app.report_save_failure("the disk is full")
  expect screen.shows("Now without a requested friend: {askers[0]}") and screen.shows("NOT SAVED")
  expect screen.shows("The concerns (v) name them all.") and screen.shows("60 to find a friend for")
  expect screen.selection().ends_with("A 0 of 1")

  // A larger screen has room for every name.
  screen.session.resize((120, 50))
  expect screen.shows(askers.join(", ")) and not screen.shows("name them all")

  screen.session.resize((80, 24))
  screen.press("s")
  expect screen.shows("Undone: The draft") and screen.shows("NOT SAVED")
  expect screen.selection().starts_with("Swap")
}

test "the last seat goes to a child who's here, unless a kept place already has it" {
  var year = limited(two_classes("Ann:A:fixed Bo:B:fixed Cy:B:fixed Di Di>Bo"), 2)
  kept = year.add(Details { name: "", status: :expected })
  kind = each(Kind.all)
  var screen = Driver.new(year)
  screen.draft(kind)
  expect screen.shows("Would stay unplaced: 1 Kept place Would be alone: 1 Di (A)")
  screen.press("\r")
  expect screen.year() == moved(year, "Di", 'A')

  year.place(kept, 'A')
  screen = Driver.new(year)
  screen.draft(kind)
  expect screen.shows("found nothing better") and screen.year() == year
}
