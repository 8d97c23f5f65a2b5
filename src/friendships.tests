import ./samples { after_leaving, id_of, moved, year_of }

test "unplaced children aren't together" {
  year = year_of("Ann Bo Ann>Bo Ann!Bo")
  expect not has_friend(year, id_of(year, "Ann")) and broken_separations(year).is_empty()
}

test "a child who asked for nobody doesn't lack a friend, but one whose friend has left does" {
  year = after_leaving(year_of("Ann:A Bo:A Cy:A Ann>Bo"), "Bo")
  expect lacks_friend(year, id_of(year, "Ann")) and not lacks_friend(year, id_of(year, "Cy"))
}

test "harm is a new broken separation or a lost last friend" {
  year = year_of("Ann:A Bo:A Cy:B Di:B Ed:B Ann>Bo Ann!Cy Di!Ed")
  expect not does_no_harm(year, moved(year, "Cy", 'A'))
  expect not does_no_harm(year, moved(year, "Bo", 'C'))
  expect does_no_harm(year, moved(year, "Cy", 'C'))
}

test "losing the last enrolled friend is harm, even if another is expected" {
  year = year_of("Ann:A Bo:A Cy:B Di:A:kept Ed:C:kept Ann>Bo Ann>Cy Ann>Di Ann>Ed")
  expect not does_no_harm(year, moved(year, "Bo", 'B'))
  expect not does_no_harm(year, moved(year, "Ann", 'C'))
  expect does_no_harm(year, moved(year, "Ann", 'B'))
}
