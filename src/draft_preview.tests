import ./drafts
import ./model
import ./samples { Sketch, after_leaving, two_classes }

fn texts(year: Year, moves: Moves) -> List<Text> {
  lines(year, moves).map(line => line.map(run => run.text).join("").words().list().join(" "))
}

test "a preview has the counts, the totals, who would be left wanting, and then the moves" {
  start = "Zed:A:girl Bo:B:fixed Cy Di::kept:high Ed Flo Zed!Flo Bo!Flo Di>Bo Cy>Di Zed>Bo"
  year = after_leaving(two_classes("{start} Gus:B:boy Gus!Bo"), "Ed")
  moves: Moves = Map.of_pairs([(1, 'B'), (3, 'A'), (4, 'A'), (7, 'A')])
  expect texts(year, moves) == [
    "Now Draft",
    "Overfull classes 0 0",
    "Unplaced 3 1",
    "Alone, with no requested friend 1 1",
    "Waiting for a friend to arrive 0 1",
    "Pairs together who must be separated 1 0",
    "",
    "Classes with the draft",
    "Size Kept Lang High Girl Boy Alone",
    "A 3 1 1 1 0 1 1",
    "B 2 0 0 0 1 0 0",
    "",
    "Would stay unplaced: 1",
    "Flo",
    "",
    "Would be alone: 1",
    "Di (A)",
    "",
    "Would be waiting: 1",
    "Cy (A)",
    "",
    "Would be placed or moved: 4",
    "Cy: unplaced → A",
    "Di: unplaced → A",
    "Gus: B → A",
    "Zed: A → B",
  ]
}

// Returns the name on each line under the heading.
fn named_under(all: [Text], title: Str) -> List<Text> {
  part =
    all.join("\n").split_text("\n\n").first_where(each => each.starts_with(title)) else return []
  part.lines()[1..].map(line => Text(line.cut(' ').0.trim_suffix(":")))
}

test "a preview names just those whom a slow model does" (sketch: Sketch, kind: drafts.Kind) {
  set_time_limit(120s)
  before = each(sketch.year(), sketch.close_knit_year())
  moves = drafts.draft(before, kind)
  after = after_moves(before, moves)
  all = texts(before, moves)
  moved = before.children.keys().filter(id => before.class_of(id) != after.class_of(id))
  for (title, ids) in [
    ("Would stay unplaced", model.unplaced(after)),
    ("Would be alone", model.alone(after)),
    ("Would be waiting", model.waiting(after)),
    ("Would be placed or moved", moved),
  ] {
    expect named_under(all, title) == ids.map(id => Text(before.child(id).details.name))
  }
}
