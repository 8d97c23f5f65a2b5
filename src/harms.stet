// What a change at the table has made worse. It's worked out once, so that the warning and the
// flags always agree. The spec functions state the rules, and the code below them is proved to
// agree.
import ./crowding { further_over, is_further_over }
import ./friendships {
  awaits_friend, broken_separations, has_friend, is_in_breach, is_waiting, is_with_a_friend,
  lacks_friend,
}
import ./snapshot { Snapshot }
import ./year { Id, Letter, Year }

pub type Harms {
  pub readonly before: Snapshot,
  pub readonly after: Frozen<Year>,
  pub readonly overfilled: List<Letter>,
  pub readonly joined: List<(Id, Id)>,
  // Those who have lost their last friend, and those who have lost their last chance of one.
  pub readonly alone: List<Id>,
  pub readonly waiting: List<Id>,
}
  claim every letter: Letter {
    @overfilled.has(letter) == is_further_over(@before.year, @after, letter)
  }
  claim every pair: (Id, Id) {
    @joined.has(pair) == is_newly_joined(@before.year, @after, pair)
  }
  claim every id: Id {
    if has_lost_last_friend(@before, @after, id) { @alone.has(id) }
  }
  claim every id in @alone { not is_with_a_friend(@after, id) }
  claim every id: Id { @waiting.has(id) == is_left_waiting(@before, @after, id) }

// That's whether the two have just been put together, or have just been marked to be kept apart.
pub spec fn is_newly_joined(before: Year, after: Year, pair: (Id, Id)) -> Bool {
  is_in_breach(after, pair) and not is_in_breach(before, pair)
}

// The child is still in a class, and had a requested friend with them, but has none now.
pub spec fn has_lost_last_friend(before: Snapshot, after: Year, id: Id) -> Bool {
  after.children.get(id) is some(child)
    and child.class is not none
    and before.had_a_friend(id)
    and not is_with_a_friend(after, id)
}

// The child had an enrolled requested friend with them, and is now waiting.
pub spec fn is_left_waiting(before: Snapshot, after: Year, id: Id) -> Bool {
  before.had_an_enrolled_friend(id) and is_waiting(after, id)
}

pub fn Harms.new(before: Snapshot, after: Frozen<Year>) -> Harms {
  claim identical(result.before, before) and identical(result.after, after)

  ids = after.children.keys()
  already_joined = broken_separations(before.year)
  Harms {
    before,
    after,
    overfilled: further_over(before.year, after),
    joined: broken_separations(after).filter(pair => not already_joined.has(pair)),
    alone: ids.filter(id => is_newly_alone(before, after, id)),
    waiting: ids.filter(id => {
      awaits_friend(after, id) and before.company_had(id) == :enrolled_friend
    }),
  }
}

fn is_newly_alone(before: Snapshot, after: Year, id: Id) -> Bool {
  if after.class_of(id) is none or has_friend(after, id) { return false }
  before.company_had(id) != :no_friend
    or (is_stranded(after, id) and not is_stranded(before.year, id))
}

// While a requested friend is still unplaced, it's too early to warn about a child.
fn is_stranded(year: Year, id: Id) -> Bool {
  lacks_friend(year, id)
    and not year.child(id).friends.any(friend => year.child(friend).is_unplaced())
}
