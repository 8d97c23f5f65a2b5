import ./model
import ./samples { Sketch, SmallLimit, after_leaving, limited, moved, year_of }
import ./snapshot { Snapshot }
import ./year { Details }

fn texts(year: Year) -> List<Text> { unresolved(year).map(concern => concern.text) }

test "each kind of concern is listed, the most urgent first" {
  expect texts(year_of("Ann:A:some Bo:A:some Cy:B Di:C Ed Cy>Ann Cy>Ed Ann!Bo")) == [
    "Ann and Bo are both in A.",
    "Ed has no class.",
    "Cy (B) asked for Ann (A), Ed (unplaced).",
    "By language support, A has 2, B has 0, C has 0.",
  ]
}

test "a waiting child comes after those with no friend, whatever their own status" {
  year = year_of("Ann:A:kept Bo:B Cy:B Di:A:kept Ann>Bo Ann>Di Cy>Di")
  expect unresolved(year).map(concern => "{concern.kind.heading}: {concern.text}") == [
    "No requested friend: Cy (B) asked for Di (A).",
    "Friend not here yet: Ann (A) asked for Bo (B), Di (A).",
    "Uneven classes: By size, A has 2, B has 2, C has 0.",
  ]
}

test "each overfull class is one concern, and kept places count" {
  year = after_leaving(year_of("Ann:A Bo:A Cy:A:kept Di:B Ed:B Flo:B Gus:C Hal:C Ivy:C Jo"), "Flo")
  expect texts(limited(year, 2))
    == ["A has 3, and the limit is 2.", "C has 3, and the limit is 2.", "Jo has no class."]
  expect texts(limited(year, each<Limit?>(3, none))) == ["Jo has no class."]
}

test "a settled year group has no concerns" {
  expect texts(year_of("Ann:A Bo:A Cy:B Di:C:kept Ann>Bo Ann!Cy")).is_empty()
}

test "a child whose friend has left is still a concern" {
  expect texts(after_leaving(year_of("Ann:A Bo:A Ann>Bo"), "Bo"))
    == ["Ann (A) asked for Bo (left)."]
}

test "children who share a name are told apart" {
  var year = year_of("")
  _ = year.add(Details { name: "Ali", current_class: "3A" })
  _ = year.add(Details { name: "Ali", current_class: "3B" })
  _ = year.add(Details { name: "", status: :expected })
  expect texts(year)
    == ["Ali of 3A has no class.", "Ali of 3B has no class.", "Kept place has no class."]
}

fn warnings_of(before: Year, after: Year) -> List<Text> {
  warnings(Harms(Snapshot(before), Frozen.of(after)))
}

test "a warning names only the harm that's new" {
  year = year_of("Ann:A Bo:A Cy:B Di:C Ed:C Bo>Ann Di>Cy Ann!Cy Di!Ed")
  expect warnings_of(year, moved(year, "Ann", 'B'))
    == ["Ann and Cy must be separated, but are both in B.", "Now without a requested friend: Bo."]
  expect warnings_of(year, moved(year, "Cy", 'C')).is_empty()
}

// The claims leave out uneven classes, and allow a concern to be listed twice.
test "there are as many concerns of each kind as a plain count finds" (
  sketch: Sketch,
  limit: SmallLimit?,
) {
  year = limited(sketch.year(), limit)
  placed = year.children.values().filter(child => child.class is not none)
  uneven = ["none some high", "some high", "high", "girl", "boy"].count(words => {
    counts = "ABC".char_list().map(letter => {
      placed.count(child => {
        child.class == letter
          and (words.contains(child.details.support.label) or words == child.details.gender.name)
      })
    })

    counts.any(one => counts.any(other => one > other + 1))
  })

  found = unresolved(year)
  expect Kind.all.map(kind => found.count(concern => concern.kind == kind)) == [
    "ABC".char_list().count(letter => model.places_over(year, letter) > 0),
    year.separations.count(pair => model.is_in_breach(year, pair)),
    model.unplaced(year).size,
    model.alone(year).size,
    model.waiting(year).size,
    uneven,
  ]
}
