import ./draft_model { does_harm, may_move, neighbors, rank }
import ./samples { Sketch, after_leaving, two_classes, year_of }

fn described(year: Year, kind: Kind) -> Text {
  draft(year, kind).map((id, to) => "{year.child(id).details.name} to {to}").join(", ")
}

test "an unplaced child joins their friend, unless that makes the classes uneven" {
  expect described(two_classes("Ann:A Bo:A Cy:B Di:B Ed Ed>Cy"), :place_unplaced) == "Ed to B"
  expect described(two_classes("Ann:A Bo:A Cy:B Di:B Flo:B Ed Ed>Cy"), :place_unplaced) == "Ed to A"
}

test "a child whom no class can take stays unplaced, and one who has left isn't placed" {
  year = after_leaving(two_classes("Ann:A Bo:B Cy Di::kept Ed Cy!Ann Cy!Bo Di>Bo"), "Ed")
  expect described(year, :place_unplaced) == "Di to B"
}

test "fixed children stay where they are, even a pair who must be separated" {
  expect described(two_classes("Ann:A:fixed Bo:A:fixed Cy:A Di:B Ann!Bo"), :redraft) == "Cy to B"
  expect described(two_classes("Ann:A:girl:fixed Bea:A:girl Cal:B:boy:fixed Dan:B:boy"), :redraft)
    == "Bea to B, Dan to A"
}

test "a waiting child is given an enrolled friend, but a kept place isn't moved for it" {
  year = two_classes("Ann:A Bo:B Di:A:kept Ed:B Ann>Bo Ann>Di")
  expect described(year, :place_unplaced) == ""
  expect described(year, :redraft) == "Ann to B, Ed to A"
  expect described(samples.fixed(year, "Ann"), :redraft) == ""
}

test "there's nothing to draft with no children, or no classes" {
  var year = two_classes("Ann Bo")
  year.remove_class('A')
  expect described(year, each(Kind.all)) == "Ann to B, Bo to B"
  year.remove_class('B')
  expect described(each(year, year_of("")), each(Kind.all)) == ""
}

test "the check refuses moves that break any of a draft's limits" {
  year = year_of("Ann:A:fixed Bo:A:kept Cy:A Di:B Ed:B Flo:C Cy!Flo Di>Ed")
  for (id, to) in [(1, 'B'), (2, 'B'), (3, 'A'), (3, 'C'), (4, 'A'), (5, 'A')] {
    expect not is_within_limits(year, :redraft, Map.of_pairs([(Id(id), Letter(to))]))
  }

  moves: Moves = Map.of_pairs([(Id(3), Letter('B'))])
  expect is_within_limits(year, :redraft, moves)
  expect not is_within_limits(year, :place_unplaced, moves)
}

test "a draft keeps to its limits, is better than nothing, and no move or exchange improves it" (
  sketch: Sketch,
  kind: Kind,
  is_close_knit: Bool,
) {
  set_time_limit(120s)
  before = if is_close_knit { sketch.close_knit_year() } else { sketch.year_with_promises() }
  moves = draft(before, kind)
  after = drafted(before, moves)
  expect not does_harm(before, after)
  expect moves.all((id, _) => may_move(before, id, kind == :redraft))
  expect moves.is_empty() or rank(before, after) < rank(before, before)
  for other in neighbors(before, after, kind == :redraft) {
    expect rank(before, other) >= rank(before, after)
  }
}
