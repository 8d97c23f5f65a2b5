// What a change at the table has made worse. The spec functions state the rules, and the code below
// them is proved to agree.
import ./friendships { awaits_friend, has_friend, is_waiting, is_with_a_friend, lacks_friend }
import ./snapshot { Snapshot }
import ./year { Id, Year }

// The child is still in a class, and had a requested friend with them, but has none now.
pub spec fn has_lost_last_friend(before: Snapshot, after: Year, id: Id) -> Bool {
  after.children.get(id) is some(child)
    and child.class is not none
    and before.had_a_friend(id)
    and not is_with_a_friend(after, id)
}

// The child had an enrolled requested friend with them, and is now waiting.
pub spec fn is_left_waiting(before: Snapshot, after: Year, id: Id) -> Bool {
  before.had_an_enrolled_friend(id) and is_waiting(after, id)
}

// Returns those who have lost their last friend, and those who have lost their last chance of one.
pub fn left_without_friend(before: Snapshot, after: Year) -> List<Id> {
  claim every id: Id {
    if has_lost_last_friend(before, after, id) { result.has(id) }
  }

  claim every id in result { not is_with_a_friend(after, id) }

  after.children.keys().filter(id => {
    had_friend = before.company_had(id) != :no_friend
    has_lost = after.class_of(id) is not none and had_friend and not has_friend(after, id)
    has_lost or (is_stranded(after, id) and not is_stranded(before.year, id))
  })
}

// While a requested friend is still unplaced, it's too early to warn about a child.
fn is_stranded(year: Year, id: Id) -> Bool {
  lacks_friend(year, id)
    and not year.child(id).friends.any(friend => year.child(friend).is_unplaced())
}

pub fn left_waiting(before: Snapshot, after: Year) -> List<Id> {
  claim every id: Id { result.has(id) == is_left_waiting(before, after, id) }

  after.children.keys().filter(id => {
    awaits_friend(after, id) and before.company_had(id) == :enrolled_friend
  })
}
