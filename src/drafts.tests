import ./concerns
import ./draft_model { does_harm, may_move, neighbors, overfills, placed, rank }
import ./model { unplaced }
import ./samples {
  Sketch, SmallLimit, after_leaving, full_year, limited, moved, two_classes, year_of,
}
import ./year { Limit }

fn described(year: Year, kind: Kind) -> Text {
  draft(year, kind).map((id, to) => "{year.child(id).details.name} to {to}").join(", ")
}

test "an unplaced child joins their friend, unless that makes the classes uneven" {
  expect described(two_classes("Ann:A Bo:A Cy:B Di:B Ed Ed>Cy"), :place_unplaced) == "Ed to B"
  expect described(two_classes("Ann:A Bo:A Cy:B Di:B Flo:B Ed Ed>Cy"), :place_unplaced) == "Ed to A"
}

test "a child whom no class can take stays unplaced, and one who has left isn't placed" {
  year = after_leaving(two_classes("Ann:A Bo:B Cy Di::kept Ed Cy!Ann Cy!Bo Di>Bo"), "Ed")
  expect described(year, :place_unplaced) == "Di to B"
}

test "fixed children stay where they are, even a pair who must be separated" {
  expect described(two_classes("Ann:A:fixed Bo:A:fixed Cy:A Di:B Ann!Bo"), :redraft) == "Cy to B"
  expect described(two_classes("Ann:A:girl:fixed Bea:A:girl Cal:B:boy:fixed Dan:B:boy"), :redraft)
    == "Bea to B, Dan to A"
}

test "a waiting child is given an enrolled friend, but a kept place isn't moved for it" {
  year = two_classes("Ann:A Bo:B Di:A:kept Ed:B Ann>Bo Ann>Di")
  expect described(year, :place_unplaced) == ""
  expect described(year, :redraft) == "Ann to B, Ed to A"
  expect described(samples.fixed(year, "Ann"), :redraft) == ""
}

test "a redraft makes room beside a friend, moving as few as it can" {
  year = two_classes("Ann:A Bo:A Cy:B Di:B Flo:B Ed Ed>Cy")
  expect described(year, :redraft) is "Di to A, Ed to B" | "Flo to A, Ed to B"
  expect concerns.unresolved(after_moves(year, draft(year, :redraft))).is_empty()
}

test "a redraft clears a class for a child whom none could take" {
  year = after_leaving(two_classes("Ann:A Bo:B:fixed Cy Di::kept Ed Cy!Ann Cy!Bo Di>Bo"), "Ed")
  expect described(year, :redraft) == "Ann to B, Cy to A, Di to A"
}

test "a child moves together with their only friend, or not at all" {
  start = "Ann:A:fixed Bo:A Cy:A Di:A Ann>Bo Cy>Di"
  expect described(two_classes(start), :redraft) == "Cy to B, Di to B"
  expect described(two_classes("{start} Bo>Cy"), :redraft) == ""
}

// Twelve children in each, who all have just the next for a friend, and are all in A.
fn two_rings() -> Text {
  rings = ["Kid", "Pal"].map(ring => {
    children = List.filled_by(12, n => "{ring}{n}:A")
    (children + List.filled_by(12, n => "{ring}{n}>{ring}{(n + 1) % 12}")).join(" ")
  })

  rings.join(" ")
}

test "a whole ring of friends can move together" {
  year = two_classes(two_rings())
  expect rank(year, after_moves(year, draft(year, :redraft))) == [0, 0, 0, 0, 0, 0, 0, 12]
}

test "150 unplaced children are drafted with no concerns, the same way each time" {
  set_time_limit(120s)
  year = full_year()
  kind = each(Kind.all)
  moves = draft(year, kind)
  after = after_moves(year, moves)
  expect concerns.unresolved(after).is_empty() and draft(after, :redraft).is_empty()
  expect draft(year, kind) == moves
}

test "a redraft of 150 children who were dealt out leaves no concerns" {
  set_time_limit(120s)
  var year = full_year()
  for n in 0..150 { year = moved(year, "Child{n}", Char("ABCDEF"[n % 6])) }
  expect concerns.unresolved(after_moves(year, draft(year, :redraft))).is_empty()
}

test "the order in which things were entered doesn't change a draft" (sketch: Sketch, kind: Kind) {
  set_time_limit(120s)
  var other = copy sketch
  other.requests.reverse()
  other.separations.reverse()
  expect draft(other.year(), kind) == draft(sketch.year(), kind)
}

test "a redraft is never worse than placing the unplaced" (sketch: Sketch, limit: SmallLimit) {
  set_time_limit(120s)
  year = limited(sketch.year_with_promises(), each<SmallLimit?>(none, limit))
  ranks = Kind.all.map(kind => rank(year, after_moves(year, draft(year, kind))))
  expect ranks[1] <= ranks[0]
}

test "there's nothing to draft with no children, or no classes" {
  var year = two_classes("Ann Bo")
  year.remove_class('A')
  expect described(year, each(Kind.all)) == "Ann to B, Bo to B"
  year.remove_class('B')
  expect described(each(year, year_of("")), each(Kind.all)) == ""
}

test "a child for whom there's no room stays unplaced" {
  year = two_classes("Ann:A Bo:A Cy:B Di Ed Di>Cy Ed>Ann")
  kind = each(Kind.all)
  expect described(limited(year, 2), kind) == "Di to B"
  expect described(year, kind) == "Di to B, Ed to A"
}

test "an enrolled child's seat comes before any number of kept places" {
  kept = List.filled_by(each(2, 30), n => "Kept{n}")
  rivals = kept.map(name => "{name}::kept Di!{name}").join(" ")
  var year = two_classes("Di {rivals}")
  year.remove_class('B')
  expect described(year, each(Kind.all)) == "Di to A"
}

test "a redraft moves others to seat an enrolled child, and not a kept place" {
  year = two_classes("Ann:A:fixed Bo:A Cy:B:fixed Kim::kept Di Di!Cy Kim!Ann")
  expect described(limited(year, 2), :redraft) == "Bo to B, Di to A"
}

test "a redraft brings an overfull class down, even if that leaves a child unplaced" {
  year = limited(two_classes("Ann:A Bo:A Cy:A Di:B Ed Cy>Di"), 2)
  expect described(year, :redraft) == "Cy to B"
  expect described(year, :place_unplaced) == "Ed to B"
}

test "friends who can only leave an overfull class together come before the unplaced" {
  year = limited(two_classes("{two_rings()} {List.filled_by(12, n => "New{n}").join(" ")}"), 12)
  expect rank(year, after_moves(year, draft(year, :redraft))) == [0, 12, 12, 0, 0, 0, 0, 12]
}

test "a redraft spreads four overfull classes over six, with no place to spare" {
  set_time_limit(120s)
  var year = limited(full_year(), 20)
  for n in 0..120 { year = moved(year, "Child{n}", Char("ABCD"[n % 4])) }
  left = concerns.unresolved(after_moves(year, draft(year, :redraft)))
  expect left.size == 30 and left.all(concern => concern.kind == :unplaced)
}

test "a class stays overfull if bringing it down would break a promise" {
  words = each(
    "Ann:A Bo:A Cy:A Di:B Ed:B",
    "Ann:A:fixed Bo:A:kept Cy:A Di:B:fixed Cy!Di",
    "Ann:A Bo:A Cy:A Di:B:kept Ann>Bo Bo>Cy",
  )

  expect described(limited(two_classes(words), 2), :redraft) == ""
}

test "a limit that no class can reach doesn't change a draft" (sketch: Sketch, kind: Kind) {
  set_time_limit(120s)
  expect draft(limited(sketch.year(), 999), kind) == draft(sketch.year(), kind)
}

test "the check refuses to overfill a class, or to make an overfull one larger" {
  year = limited(year_of("Ann:A Bo:A Cy:B:kept Di"), 1)
  for to in "ABC".chars {
    expect is_acceptable(year, :redraft, Map.of_pairs([(Id(4), Letter(to))])) == (to == 'C')
  }
}

test "the check refuses moves that break any of a draft's promises" {
  year = year_of("Ann:A:fixed Bo:A:kept Cy:A Di:B Ed:B Flo:C Cy!Flo Di>Ed")
  for (id, to) in [(1, 'B'), (2, 'B'), (3, 'A'), (3, 'C'), (4, 'A'), (5, 'A')] {
    expect not is_acceptable(year, :redraft, Map.of_pairs([(Id(id), Letter(to))]))
  }

  moves: Moves = Map.of_pairs([(Id(3), Letter('B'))])
  expect is_acceptable(year, :redraft, moves)
  expect not is_acceptable(year, :place_unplaced, moves)
}

test "a draft keeps its promises, is better than nothing, and no move or exchange improves it" (
  sketch: Sketch,
  kind: Kind,
  is_close_knit: Bool,
  limit: SmallLimit,
) {
  set_time_limit(120s)
  year = if is_close_knit { sketch.close_knit_year() } else { sketch.year_with_promises() }
  before = limited(year, each<SmallLimit?>(none, limit))
  moves = draft(before, kind)
  after = after_moves(before, moves)
  expect not does_harm(before, after) and not overfills(before, after)
  expect moves.all((id, _) => may_move(before, id, kind == :redraft))
  expect moves.is_empty() or rank(before, after) < rank(before, before)
  for other in neighbors(before, after, kind == :redraft) {
    expect rank(before, other) >= rank(before, after)
  }
}

// This is about the harm, and doesn't go by the ranking.
test "no enrolled child is left out for the sake of places that the draft keeps for others" (
  sketch: Sketch,
  kind: Kind,
) {
  set_time_limit(120s)
  before = limited(sketch.year_with_arrivals(), each<Limit?>(1, 2, 3, none))
  var after = after_moves(before, draft(before, kind))
  for id in unplaced(before) {
    if before.child(id).details.status == :expected { after = placed(after, id, none) }
  }

  for id in unplaced(after).filter(id => after.child(id).details.status == :enrolled) {
    for letter in after.letters() {
      seated = placed(after, id, letter)
      expect does_harm(before, seated) or overfills(after, seated)
    }
  }
}
