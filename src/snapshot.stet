// The year group at one moment of a session. A change is judged against the snapshot before it, and
// undo goes back to that snapshot.
import ./friendships { Company, company, is_with_a_friend, is_with_an_enrolled_friend }
import ./year { Id, Year }

pub type Snapshot {
  pub readonly year: Frozen<Year>,
  // Backspace and then a letter is a move in two steps, and has to warn as the letter alone would.
  // So this has the company that each child had just before Backspace, until their next class.
  pub readonly company_before_backspace: Map<Id, Company> = Map(),
}
  claim every id, _ in @company_before_backspace { is_without_class(@year, id) }

// That includes a child who has left, and may yet come back.
fn is_without_class(year: Year, id: Id) -> Bool {
  year.children.get(id) is some(child) and child.class is none
}

pub spec fn Snapshot.had_a_friend(self, id: Id) -> Bool {
  is_with_a_friend(@year, id)
    or (@company_before_backspace.get(id) is some(had) and had != :no_friend)
}

pub spec fn Snapshot.had_an_enrolled_friend(self, id: Id) -> Bool {
  is_with_an_enrolled_friend(@year, id) or @company_before_backspace.get(id) == :enrolled_friend
}

// What a child had before Backspace is remembered for as long as they're without a class.
pub spec fn Snapshot.remembers(self, earlier: Snapshot) -> Bool {
  every id, had in earlier.company_before_backspace {
    if is_without_class(@year, id) { @company_before_backspace.get(id) == had }
  }
}

pub fn Snapshot.new(take year: Year) -> Snapshot { Snapshot { year: Frozen.of(year) } }

// Returns the company that the child's next change is judged against.
pub fn Snapshot.company_had(self, id: Id) -> Company {
  claim (result != :no_friend) == @had_a_friend(id)
  claim (result == :enrolled_friend) == @had_an_enrolled_friend(id)

  @company_before_backspace.get(id) else company(@year, id)
}

// Returns the snapshot after an edit. `retyping` is the child whom Backspace was pressed on, if
// any.
pub fn Snapshot.followed_by(self, take after: Year, retyping: Id? = none) -> Snapshot {
  claim identical(result.year.value, old after) and result.remembers(self)
  claim if retyping is some(id)
      and @year.class_of(id) is not none
      and is_without_class(old after, id) {
    result.company_before_backspace.get(id) == company(@year, id)
  }

  var remembered = copy @company_before_backspace
  if retyping is some(id) and @year.class_of(id) is not none { remembered[id] = company(@year, id) }
  remembered.retain((id, _) => is_without_class(after, id))
  Snapshot { year: Frozen.of(after), company_before_backspace: remembered }
}
