// Who has a friend, who is with a child that they must be separated from, and whether a move harms
// them. The spec functions state the rules, and the code below them is proved to agree.
import ./year { Id, Year }

// The best that a child has in their class, among the friends that they asked for. It's in order
// from worst to best, since a family that's only expected may never come.
pub type Company = no_friend | expected_friend | enrolled_friend

pub fn Company.is_worse_than(self, other: Company) -> Bool { Int(self) < Int(other) }

pub spec fn share_a_class(year: Year, a: Id, b: Id) -> Bool {
  year.children.get(a) is some(first)
    and year.children.get(b) is some(second)
    and first.class is not none
    and first.class == second.class
}

// The pair must be separated, and are in the same class.
pub spec fn is_in_breach(year: Year, pair: (Id, Id)) -> Bool {
  year.separations.has(pair) and share_a_class(year, pair.0, pair.1)
}

pub spec fn is_with_a_friend(year: Year, id: Id) -> Bool {
  year.children.get(id) is some(child)
    and any friend in child.friends { share_a_class(year, id, friend) }
}

pub spec fn is_with_an_enrolled_friend(year: Year, id: Id) -> Bool {
  year.children.get(id) is some(child) and any friend in child.friends {
    share_a_class(year, id, friend) and year.children[friend].details.status == :enrolled
  }
}

// The child is in a class and asked for someone, but has none of those friends with them.
pub spec fn is_friendless(year: Year, id: Id) -> Bool {
  year.children.get(id) is some(child)
    and child.class is not none
    and child.friends.size > 0
    and not is_with_a_friend(year, id)
}

// The child has requested friends in their class, and all of those are only expected.
pub spec fn is_waiting(year: Year, id: Id) -> Bool {
  is_with_a_friend(year, id) and every friend in year.children[id].friends {
    if share_a_class(year, id, friend) { year.children[friend].details.status == :expected }
  }
}

// Nobody who must be separated has been joined, and nobody who had a friend is left with none.
// That goes for enrolled friends too, since a family that's expected may never come.
pub spec fn is_harmless(before: Year, after: Year) -> Bool {
  (every pair in before.separations {
    if share_a_class(after, pair.0, pair.1) { share_a_class(before, pair.0, pair.1) }
  })
    and (every id, _ in before.children {
      if is_with_a_friend(before, id) { is_with_a_friend(after, id) }
    })
    and (every id, _ in before.children {
      if is_with_an_enrolled_friend(before, id) { is_with_an_enrolled_friend(after, id) }
    })
}

pub fn are_together(year: Year, a: Id, b: Id) -> Bool {
  claim result == share_a_class(year, a, b)

  year.class_of(a) is some(letter) and year.class_of(b) == letter
}

pub fn has_friend(year: Year, id: Id) -> Bool {
  claim result == is_with_a_friend(year, id)

  child = year.children.get(id) else return false
  child.friends.any(friend => are_together(year, id, friend))
}

pub fn company(year: Year, id: Id) -> Company {
  claim (result != :no_friend) == is_with_a_friend(year, id)
  claim (result == :enrolled_friend) == is_with_an_enrolled_friend(year, id)

  class = year.class_of(id) else return :no_friend
  company_among(year, id, friend => year.class_of(friend) == class)
}

// Returns the company that the child would have, if these were their classmates.
pub fn company_among(year: Year, id: Id, is_classmate: fn(Id) -> Bool) -> Company {
  var best = Company.no_friend
  for friend in year.child(id).friends {
    if not is_classmate(friend) { continue }
    if year.child(friend).details.status == :enrolled { return :enrolled_friend }
    best = :expected_friend
  }

  best
}

pub fn does_no_harm(before: Year, after: Year) -> Bool {
  claim result == is_harmless(before, after)

  before.separations.all(((a, b)) => are_together(before, a, b) or not are_together(after, a, b))
    and before.children.all((id, _) => not company(after, id).is_worse_than(company(before, id)))
}

// Returns whether the child is in a class with none of the friends that they asked for.
pub fn lacks_friend(year: Year, id: Id) -> Bool {
  claim result == is_friendless(year, id)

  child = year.children.get(id) else return false
  child.class is not none and not child.friends.is_empty() and not has_friend(year, id)
}

pub fn awaits_friend(year: Year, id: Id) -> Bool {
  claim result == is_waiting(year, id)

  company(year, id) == :expected_friend
}

// Returns the pairs who must be separated and are in the same class.
pub fn broken_separations(year: Year) -> List<(Id, Id)> {
  claim every pair in year.separations { result.has(pair) == share_a_class(year, pair.0, pair.1) }
  claim every pair in result { year.separations.has(pair) }

  year.separations.filter(((a, b)) => are_together(year, a, b))
}
