import ./samples { after_leaving, id_of, moved, year_of }

fn warned(before: Year, after: Year) -> List<Text> {
  left_without_friend(before, Map(), after).map(id => after.child(id).details.name)
}

test "a move warns about the others whom it leaves alone, and about the child who moved" {
  year = year_of("Ann:A Bo:A Cy:A Di:A Ann>Bo Bo>Ann Cy>Ann Di>Ann Di>Cy")
  expect warned(year, moved(year, "Ann", 'B')) == ["Ann", "Bo", "Cy"]
  expect warned(year, moved(year, "Ann", none)) == ["Bo", "Cy"]
  expect warned(year, after_leaving(year, "Ann")) == ["Bo", "Cy"]
  expect warned(year, moved(year, "Di", 'B')) == ["Di"]
}

test "there's no warning until the last requested friend has been placed elsewhere" {
  start = year_of("Ann Bo Cy Ann>Bo Ann>Cy")
  first = moved(start, "Ann", 'A')
  second = moved(first, "Bo", 'B')
  third = moved(second, "Cy", 'B')
  expect warned(start, first).is_empty() and warned(first, second).is_empty()
  expect warned(second, third) == ["Ann"]
  expect warned(third, moved(third, "Cy", 'C')).is_empty()
}

test "unplaced children aren't together" {
  year = year_of("Ann Bo Ann>Bo Ann!Bo")
  expect not has_friend(year, id_of(year, "Ann")) and broken_separations(year).is_empty()
}

test "a child who asked for nobody doesn't lack a friend, but one whose friend has left does" {
  year = after_leaving(year_of("Ann:A Bo:A Cy:A Ann>Bo"), "Bo")
  expect lacks_friend(year, id_of(year, "Ann")) and not lacks_friend(year, id_of(year, "Cy"))
}

test "harm is a new broken separation or a lost last friend" {
  year = year_of("Ann:A Bo:A Cy:B Di:B Ed:B Ann>Bo Ann!Cy Di!Ed")
  expect not does_no_harm(year, moved(year, "Cy", 'A'))
  expect not does_no_harm(year, moved(year, "Bo", 'C'))
  expect does_no_harm(year, moved(year, "Cy", 'C'))
}

test "losing the last enrolled friend is harm, even if another is expected" {
  year = year_of("Ann:A Bo:A Cy:B Di:A:kept Ed:C:kept Ann>Bo Ann>Cy Ann>Di Ann>Ed")
  expect not does_no_harm(year, moved(year, "Bo", 'B'))
  expect not does_no_harm(year, moved(year, "Ann", 'C'))
  expect does_no_harm(year, moved(year, "Ann", 'B'))
}
