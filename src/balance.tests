import ./samples { after_leaving, year_of }

test "a class's size includes its kept places, but nobody who is unplaced or has left" {
  year = after_leaving(year_of("Ann:A Bo:A:kept Cy:A Di"), "Cy")
  expect count(year, 'A', :places) == 2 and kept_places(year, 'A') == 1
}

test "language support counts both levels, and high support just one" {
  year = year_of("Ann:A:some Bo:A:high Cy:A Di:B:high")
  expect count(year, 'A', :language_support) == 2 and count(year, 'A', :high_support) == 1
}

test "classes are uneven when two differ by more than one" {
  expect not is_uneven(year_of("Ann:A Bo:B"), :places)
  expect is_uneven(year_of("Ann:A Bo:A Cy:B"), :places)
  expect not is_uneven(Year.new("No classes"), :places)
}
