// The year group: its classes, its children and where each one is placed. Every change goes through
// this module, which knows nothing about the screen or the disk.
import json { Json }

// A class is known by the letter that the registrar types beside a child.
pub type Letter = Char where 'A' <= it <= 'Z'

pub type Id = Int where it >= 1

// The most children that a class should have.
pub type Limit = Int where 1 <= it <= 999

// How much language support a child needs.
pub table Support | label: Str {
  no_support      | "none"
  moderate        | "some"
  high            | "high"
}

pub type Gender = blank | girl | boy

// `expected` is a place that's kept for a child who arrives later. A child who has `left` stays on
// record, so that those who asked to be with them aren't forgotten.
pub type Status = enrolled | expected | left

pub data Details {
  name: Text,
  current_class: Text = "",
  status: Status = :enrolled,
  support: Support = :no_support,
  note: Text = "",
  gender: Gender = :blank,
}

pub data Child {
  details: Details,
  class: Letter? = none,
  // Those whom this child has asked to be with. They needn't have asked in return.
  friends: List<Id> = [],
  // They've been promised their class, so nothing moves them until they're freed.
  is_fixed: Bool = false,
}

pub type Year {
  pub readonly title: Text,
  // Each class's name, which may be empty.
  pub readonly classes: Map<Letter, Text> = Map(),
  pub readonly children: Map<Id, Child> = Map(),
  // Pairs of children who must be in different classes.
  pub readonly separations: List<(Id, Id)> = [],
  // It's the same for every class, and the registrar may go over it.
  pub readonly limit: Limit? = none,
}
  // A child has room for just one class. It's a class that exists, and they haven't left.
  claim every _, child in @children {
    if child.class is some(letter) { @classes.has(letter) and child.details.status != :left }
  }

  // Only a child with a class can be fixed.
  claim every _, child in @children {
    if child.is_fixed { child.class is not none }
  }

  // Requests and separations are between two different children who are on record.
  claim every id, child in @children {
    every friend in child.friends { friend != id and @children.has(friend) }
  }
  claim every pair in @separations {
    pair.0 != pair.1 and @children.has(pair.0) and @children.has(pair.1)
  }

  // Only `set_details` changes a child's name, status, support, note or gender.
  claim every method except [set_details] {
    every id, child in @children {
      if (old @children).get(id) is some(was) { child.details == was.details }
    }
  }

  // A swap is checked against the record, so no other change may add to it or drop part of it. Each
  // method that's let off says just what it changes.
  claim every method except [set_request, delete] { same_requests(old self, self) }
  claim every method except [set_separation, delete] { @separations == old @separations }

  // Nor does a child vanish, or change class, as a side effect.
  claim every method except [add, delete] {
    every id: Id { @children.has(id) == (old @children).has(id) }
  }
  claim every method except [place, remove_class, set_details, delete] {
    every id: Id { @class_of(id) == (old self).class_of(id) }
  }

  // Only `set_fixed` fixes a child. They stay fixed in that class until it frees them, they leave,
  // their class is removed or their record is deleted.
  claim every method except [set_fixed, remove_class, set_details, delete] {
    every id: Id { @fixed_class(id) == (old self).fixed_class(id) }
  }

  claim every method except [set_limit] { @limit == old @limit }

pub Year is Json { is_saved = true }

pub type Refusal = no_such_class(Letter) | has_left | fixed_in(Letter)

pub data HasNoClass {}

pub spec fn asks_for(year: Year, id: Id, friend: Id) -> Bool {
  year.children.get(id) is some(child) and child.friends.has(friend)
}

pub spec fn must_be_apart(year: Year, a: Id, b: Id) -> Bool {
  year.separations.has((a, b)) or year.separations.has((b, a))
}

pub spec fn same_requests(before: Year, after: Year) -> Bool {
  every id: Id {
    every friend: Id { asks_for(after, id, friend) == asks_for(before, id, friend) }
  }
}

// No request or separation is lost.
pub spec fn keeps_links(before: Year, after: Year) -> Bool {
  every a: Id {
    every b: Id {
      (if asks_for(before, a, b) { asks_for(after, a, b) })
        and (if must_be_apart(before, a, b) { must_be_apart(after, a, b) })
    }
  }
}

pub fn Year.new(title: Str) -> Year { Year { title } }

// What a new folder starts with.
pub fn Year.starting() -> Year {
  Year { title: "Next year", classes: Map.of_pairs([('A', ""), ('B', "")]) }
}

pub fn Year.child(self, id: Id) -> read Child {
  @children.get(id) else panic("an id comes from this year group")
}

pub fn Year.class_of(self, id: Id) -> Letter? { try @children.get(id).map(child => child.class) }

// Returns none if the child isn't fixed.
pub fn Year.fixed_class(self, id: Id) -> Letter? {
  child = try @children.get(id)
  if child.is_fixed { child.class } else { none }
}

pub fn Year.letters(self) -> List<Letter> {
  claim is_permutation(result, @classes.keys())

  @classes.keys().sorted()
}

// Returns those whom this child must be separated from.
pub fn Year.kept_apart_from(self, id: Id) -> List<Id> {
  claim every other: Id { result.has(other) == must_be_apart(self, id, other) }

  @separations.filter_map(((a, b)) => if a == id { b } else if b == id { a } else { none })
}

pub fn Child.is_unplaced(self) -> Bool { @class is none and @details.status != :left }

// Whether a suggestion or a draft may take the child out of their class. A place was kept in a
// particular class on purpose, so it stays there.
pub fn Child.is_movable(self) -> Bool { @details.status == :enrolled and not @is_fixed }

fn Child.give_up_place(edit self) {
  @class = none
  @is_fixed = false
}

pub fn Year.set_title(edit self, title: Str) { @title = title }

pub fn Year.set_limit(edit self, limit: Limit?) { @limit = limit }

// Adds the class, or renames it if it's already there.
pub fn Year.set_class(edit self, letter: Letter, name: Str) { @classes[letter] = name }

// The class's children become unplaced, even those who were fixed.
pub fn Year.remove_class(edit self, letter: Letter) {
  claim every id: Id {
    @children.has(id) == (old @children).has(id)
      and @class_of(id)
        == if (old self).class_of(id) == letter { none } else { (old self).class_of(id) }
  }

  claim every id: Id {
    if (old self).class_of(id) != letter { @fixed_class(id) == (old self).fixed_class(id) }
  }

  for _, edit child in @children {
    if child.class == letter { child.give_up_place() }
  }

  _ = @classes.swap_remove(letter)
}

// Adds a child, who starts unplaced.
pub fn Year.add(edit self, details: Details) -> Id {
  claim not (old @children).has(result) and @children.get(result) == Child { details }
  claim every other: Id {
    if other != result { @children.get(other) == (old @children).get(other) }
  }

  // A saved file can have any ids, so there may be none after the highest.
  var id: Id = @children.size + 1
  while @children.has(id) { id += 1 }
  @children[id] = Child { details }
  id
}

// A child who leaves gives up their place.
pub fn Year.set_details(edit self, id: Id, details: Details) {
  require @children.has(id)
  claim @children[id].details == details
  claim @class_of(id) == if details.status == :left { none } else { (old self).class_of(id) }
  claim @fixed_class(id) == if details.status == :left { none } else { (old self).fixed_class(id) }
  claim every other: Id {
    if other != id { @children.get(other) == (old @children).get(other) }
  }

  edit child = @children[id]
  child.details = details
  if details.status == :left { child.give_up_place() }
}

// Puts a child in a class, or with none makes them unplaced.
pub fn Year.place(edit self, id: Id, class: Letter?) {
  require @children.has(id)
  claim fails
    == (((old @children)[id].is_fixed and class != (old @children)[id].class)
      or (class is some(letter)
        and (not (old @classes).has(letter) or (old @children)[id].details.status == :left)))
  claim if succeeds {
    @children.get(id) == Child { ..(old @children)[id], class }
  } else {
    identical(self, old self)
  }

  claim identical(self, Year { ..old self, children: @children })
  claim every other: Id {
    if other != id { @children.get(other) == (old @children).get(other) }
  }

  if @fixed_class(id) is some(letter) and class != letter { fail Refusal.fixed_in(letter) }
  if class is some(letter) {
    if not @classes.has(letter) { fail Refusal.no_such_class(letter) }
    if @children[id].details.status == :left { fail Refusal.has_left }
  }

  @children[id].class = class
}

// Fixes a child in their class, or frees them.
pub fn Year.set_fixed(edit self, id: Id, is_fixed: Bool) {
  require @children.has(id)
  claim fails == (is_fixed and (old @children)[id].class is none)
  claim if succeeds {
    @children.get(id) == Child { ..(old @children)[id], is_fixed }
  } else {
    identical(self, old self)
  }

  claim every other: Id {
    if other != id { @children.get(other) == (old @children).get(other) }
  }

  if is_fixed and @children[id].class is none { fail HasNoClass {} }
  @children[id].is_fixed = is_fixed
}

pub fn Year.set_request(edit self, id: Id, friend: Id, is_wanted: Bool) {
  require id != friend, @children.has(id), @children.has(friend)
  claim asks_for(self, id, friend) == is_wanted
  claim every asker: Id {
    every asked: Id {
      if (asker, asked) != (id, friend) {
        asks_for(self, asker, asked) == asks_for(old self, asker, asked)
      }
    }
  }

  edit friends = @children[id].friends
  if is_wanted { friends.push_unique(friend) } else { friends.retain(other => other != friend) }
}

pub fn Year.set_separation(edit self, a: Id, b: Id, is_wanted: Bool) {
  require a != b, @children.has(a), @children.has(b)
  claim must_be_apart(self, a, b) == is_wanted
  claim every pair: (Id, Id) {
    if pair != (a, b) and pair != (b, a) { @separations.has(pair) == (old @separations).has(pair) }
  }

  @separations.retain(pair => pair != (a, b) and pair != (b, a))
  if is_wanted { @separations.push((a, b)) }
}

// Erases a record that was a mistake, or a kept place that isn't needed.
pub fn Year.delete(edit self, id: Id) {
  claim not @children.has(id)
  claim every other: Id {
    if other != id {
      @children.has(other) == (old @children).has(other)
        and @class_of(other) == (old self).class_of(other)
        and @fixed_class(other) == (old self).fixed_class(other)
    }
  }

  // Only the requests and separations that involve this child go with them.
  claim every a: Id {
    every b: Id {
      if a != id and b != id {
        asks_for(self, a, b) == asks_for(old self, a, b)
          and must_be_apart(self, a, b) == must_be_apart(old self, a, b)
      }
    }
  }

  for _, edit child in @children { child.friends = child.friends.filter(friend => friend != id) }
  prove every other: Id { @children.has(other) == (old @children).has(other) }
  prove every other, child in @children {
    child == Child {
      ..(old @children)[other],
      friends: (old @children)[other].friends.filter(friend => friend != id),
    }
  }

  @separations.retain(pair => pair.0 != id and pair.1 != id)
  @children.retain((other, _) => other != id)
}
