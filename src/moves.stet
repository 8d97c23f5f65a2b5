// Swaps and drafts both propose moves. This is how those are made, and the promise that they keep.
import ./crowding { keeps_to_limit, overfills_no_class }
import ./friendships { does_no_harm, is_harmless }
import ./year { Child, Id, Letter, Year, same_requests }

// The new class of each child who is placed or moved.
pub type Moves = Map<Id, Letter>

fn can_go_to(year: Year, id: Id, to: Letter) -> Bool {
  year.children.get(id) is some(child)
    and child.details.status != :left
    and not child.is_fixed
    and year.classes.has(to)
}

// Returns the year group as it would be after the moves.
pub fn after_moves(year: Year, moves: Moves) -> Year {
  require every id, to in moves { can_go_to(year, id, to) }
  claim never panics
  claim every id, to in moves {
    result.children.get(id) == Child { ..year.children[id], class: to }
  }

  // Nothing else changes.
  claim every id: Id {
    if not moves.has(id) { result.children.get(id) == year.children.get(id) }
  }

  claim result.separations == year.separations and same_requests(year, result)
  claim result.title == year.title and identical(result.classes, year.classes)
  claim result.limit == year.limit

  var after = year
  for id, to in moves {
    after.place(id, to) catch _ { panic("the moves are possible in this year group") }
  }

  after
}

// Nobody is joined with a child whom they must be separated from, nobody loses their last friend or
// their last enrolled one, and no class goes further over the limit.
pub spec fn is_as_promised(before: Year, after: Year) -> Bool {
  is_harmless(before, after) and overfills_no_class(before, after)
}

pub fn keeps_promise(before: Year, after: Year) -> Bool {
  claim result == is_as_promised(before, after)

  does_no_harm(before, after) and keeps_to_limit(before, after)
}
