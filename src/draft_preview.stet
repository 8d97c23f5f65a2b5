// What a draft would do, for the registrar to read before anything changes.
import extra/tui { Run }
import ./crowding { overfull_classes }
import ./friendships { awaits_friend, broken_separations, is_friendless, is_waiting, lacks_friend }
import ./moves { Moves, after_moves }
import ./names { label, label_with_class, name_of, sort_key, whereabouts }
import ./styles { strong }
import ./totals
import ./year { Id, Year }

pub type Line = List<Run>

pub fn lines(before: Year, moves: Moves) -> List<Line> {
  spec draft = after_moves(before, moves)
  claim every id, _ in moves { result.has(plain_line(move_text(before, draft, id))) }
  claim every line in left_wanting(draft) { result.has(line) }

  after = after_moves(before, moves)
  comparison(before, after)
    + [plain_line(""), heading("Classes with the draft")]
    + totals.lines(after)
    + left_wanting(after)
    + section("Would be placed or moved", moves.keys(), after, id => move_text(before, after, id))
}

fn left_wanting(year: Year) -> List<Line> {
  claim every id, child in year.children {
    if child.class is none and child.details.status != :left {
      result.has(plain_line(label(year, id)))
    }
  }

  claim every id in alone(year) { result.has(plain_line(label_with_class(year, id))) }
  claim every id in waiting(year) { result.has(plain_line(label_with_class(year, id))) }

  section("Would stay unplaced", unplaced(year), year, id => label(year, id))
    + section("Would be alone", alone(year), year, id => label_with_class(year, id))
    + section("Would be waiting", waiting(year), year, id => label_with_class(year, id))
}

fn unplaced(year: Year) -> List<Id> {
  claim every id, child in year.children {
    result.has(id) == (child.class is none and child.details.status != :left)
  }

  year.children.keys().filter(id => year.child(id).is_unplaced())
}

fn alone(year: Year) -> List<Id> {
  claim every id: Id { result.has(id) == is_friendless(year, id) }

  year.children.keys().filter(id => lacks_friend(year, id))
}

fn waiting(year: Year) -> List<Id> {
  claim every id: Id { result.has(id) == is_waiting(year, id) }

  year.children.keys().filter(id => awaits_friend(year, id))
}

fn move_text(before: Year, after: Year, id: Id) -> Text {
  "{label(before, id)}: {whereabouts(before, id)} → {whereabouts(after, id)}"
}

fn comparison(before: Year, after: Year) -> List<Line> {
  [
    heading(columns("", "Now", "Draft")),
    compared("Overfull classes", overfull_classes(before).size, overfull_classes(after).size),
    compared("Unplaced", unplaced(before).size, unplaced(after).size),
    compared("Alone, with no requested friend", alone(before).size, alone(after).size),
    compared("Waiting for a friend to arrive", waiting(before).size, waiting(after).size),
    compared(
      "Pairs together who must be separated",
      broken_separations(before).size,
      broken_separations(after).size,
    ),
  ]
}

fn compared(title: Str, now: Size, with_draft: Size) -> Line {
  plain_line(columns(title, "{now}", "{with_draft}"))
}

fn columns(title: Str, now: Str, with_draft: Str) -> Text {
  title.pad_end(36) + now.pad_start(7) + with_draft.pad_start(7)
}

// The children come in order of name. If there are none, the title is left out too.
fn section(title: Str, ids: [Id], year: Year, text: fn(Id) -> Text) -> List<Line> {
  claim every id in ids { result.has(plain_line(text(id))) }

  if ids.is_empty() { return [] }
  in_order = ids.sorted_by(id => sort_key(name_of(year.child(id).details)))
  [plain_line(""), heading("{title}: {ids.size}")] + in_order.map(id => plain_line(text(id)))
}

fn heading(text: Str) -> Line { [Run { text, style: strong }] }

fn plain_line(text: Str) -> Line { [Run { text }] }
