import ./samples { after_leaving, moved, year_of }

fn warned(before: Year, after: Year) -> List<Text> {
  Harms(Snapshot(before), Frozen.of(after)).alone.map(id => after.child(id).details.name)
}

test "a move warns about the others whom it leaves alone, and about the child who moved" {
  year = year_of("Ann:A Bo:A Cy:A Di:A Ann>Bo Bo>Ann Cy>Ann Di>Ann Di>Cy")
  expect warned(year, moved(year, "Ann", 'B')) == ["Ann", "Bo", "Cy"]
  expect warned(year, moved(year, "Ann", none)) == ["Bo", "Cy"]
  expect warned(year, after_leaving(year, "Ann")) == ["Bo", "Cy"]
  expect warned(year, moved(year, "Di", 'B')) == ["Di"]
}

test "there's no warning until the last requested friend has been placed elsewhere" {
  start = year_of("Ann Bo Cy Ann>Bo Ann>Cy")
  first = moved(start, "Ann", 'A')
  second = moved(first, "Bo", 'B')
  third = moved(second, "Cy", 'B')
  expect warned(start, first).is_empty() and warned(first, second).is_empty()
  expect warned(second, third) == ["Ann"]
  expect warned(third, moved(third, "Cy", 'C')).is_empty()
}
