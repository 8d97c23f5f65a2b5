// Drafts the classes. A search proposes the moves, and they have to pass a proved check of the
// whole year group before they're shown.
import ./crowding { size_of }
import ./draft_search
import ./moves { Moves, after_moves, is_as_promised, keeps_promise }
import ./year { Child, Id, Letter, Year, asks_for, must_be_apart }

pub table Kind   | title: Str           | explanation: Str {
  place_unplaced | "Place the unplaced" | "Finds classes for unplaced children, and moves nobody else."
  redraft        | "Redraft"            | "Does that, and may also move any enrolled child who isn't fixed."
}

spec fn is_free_to_move(child: Child, kind: Kind) -> Bool {
  if child.class is none {
    child.details.status != :left
  } else {
    kind == :redraft and child.details.status == :enrolled and not child.is_fixed
  }
}

// Each move is a real one, of a child whom this kind of draft may move.
pub spec fn are_allowed(year: Year, kind: Kind, moves: Moves) -> Bool {
  every id, to in moves {
    year.children.get(id) is some(child) and is_free_to_move(child, kind) and child.class != to
  }
}

// Returns no moves if it finds nothing better than the classes as they stand.
pub fn draft(year: Year, kind: Kind) -> Moves {
  claim are_allowed(year, kind, result) and is_as_promised(year, after_moves(year, result))

  free = year.children.keys().filter(id => kind.may_move(year.child(id)))
  moves = draft_search.best_moves(year, Set.of(free))
  if not is_acceptable(year, kind, moves) { panic("the search keeps a draft's promises") }
  moves
}

// Whom a draft leaves where they are, in README.md's words, and without the rule that `draft`
// checks.
pub proof fn no_draft_breaks_a_promise(year: Year, kind: Kind, id: Id) {
  require year.children.has(id)

  spec child = year.children[id]
  spec stays = child.is_fixed
    or child.details.status == :left
    or (child.class is not none and (child.details.status == :expected or kind == :place_unplaced))
  claim if after_moves(year, draft(year, kind)) returns after {
    (if stays { after.class_of(id) == child.class })
      and (if child.class is not none { after.class_of(id) is not none })
  }
}

pub proof fn no_draft_harms(year: Year, kind: Kind, a: Id, b: Id) {
  require year.children.has(a)

  spec was_together = year.class_of(a) is not none and year.class_of(a) == year.class_of(b)
  claim if after_moves(year, draft(year, kind)) returns after {
    is_together = after.class_of(a) is not none and after.class_of(a) == after.class_of(b)
    (if must_be_apart(year, a, b) and not was_together { not is_together })
      and (if year.children[a].friends == [b] and was_together { is_together })
  }

  // That holds even if no expected family ever comes.
  claim if after_moves(year, draft(year, kind)) returns after {
    if asks_for(year, a, b) and was_together and year.children[b].details.status == :enrolled {
      any friend in after.children[a].friends {
        after.class_of(friend) == after.class_of(a)
          and after.children[friend].details.status == :enrolled
      }
    }
  }
}

// A class that a draft makes larger is within the limit afterward.
pub proof fn no_draft_overfills(year: Year, kind: Kind, letter: Letter) {
  require year.classes.has(letter)
  claim if after_moves(year, draft(year, kind)) returns after {
    size = size_of(after, letter)
    if year.limit is some(limit) and size > size_of(year, letter) { size <= limit }
  }
}

fn Kind.may_move(self, child: Child) -> Bool {
  claim result == is_free_to_move(child, self)

  if child.class is none { child.is_unplaced() } else { self == :redraft and child.is_movable() }
}

// A draft promises what a swap does, and also to move only those whom its kind may.
pub fn is_acceptable(year: Year, kind: Kind, moves: Moves) -> Bool {
  claim result
    == (are_allowed(year, kind, moves) and is_as_promised(year, after_moves(year, moves)))

  is_allowed = moves.all((id, to) => {
    year.children.get(id) is some(child) and kind.may_move(child) and child.class != to
  })

  is_allowed and keeps_promise(year, after_moves(year, moves))
}
