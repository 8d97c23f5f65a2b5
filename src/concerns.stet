// What's still unresolved, and what a change has just made worse, in words for staff.
import ./balance { Measure }
import ./crowding { class_size, is_further_over, is_overfull, overfull_classes }
import ./friendships {
  awaits_friend, broken_separations, is_friendless, is_waiting, lacks_friend, share_a_class,
}
import ./harms { Harms, has_lost_last_friend, is_left_waiting, is_newly_joined }
import ./names { label, label_with_class, whereabouts }
import ./year { Id, Letter, Limit, Year }

// The most urgent kind comes first.
pub table Kind | heading: Str {
  overfull     | "Overfull classes"
  together     | "Must be separated"
  unplaced     | "Not placed"
  no_friend    | "No requested friend"
  waiting      | "Friend not here yet"
  uneven       | "Uneven classes"
}

pub data Concern { kind: Kind, text: Text, about: List<Id> = [], class: Letter? = none }

spec fn is_real(year: Year, concern: Concern) -> Bool {
  match concern.kind {
    :overfull => concern.class is some(letter) and is_overfull(year, letter)
    :together =>
      concern.about is [a, b] and year.separations.has((a, b)) and share_a_class(year, a, b)
    :unplaced => concern.about is [id]
      and year.children.get(id) is some(child)
      and child.class is none
      and child.details.status != :left
    :no_friend => concern.about is [id] and is_friendless(year, id)
    :waiting => concern.about is [id] and is_waiting(year, id)
    :uneven => concern.about.is_empty()
  }
}

pub fn unresolved(year: Year) -> List<Concern> {
  claim every letter: Letter {
    if is_overfull(year, letter) {
      any concern in result { concern.kind == :overfull and concern.class == letter }
    }
  }

  claim every id, child in year.children {
    if child.class is none and child.details.status != :left {
      any concern in result { concern.kind == :unplaced and concern.about == [id] }
    }
  }

  claim every pair in year.separations {
    if share_a_class(year, pair.0, pair.1) {
      any concern in result {
        concern.kind == :together and concern.about == [pair.0, pair.1]
      }
    }
  }

  claim every id, _ in year.children {
    if is_friendless(year, id) {
      any concern in result { concern.kind == :no_friend and concern.about == [id] }
    }
  }

  claim every id, _ in year.children {
    if is_waiting(year, id) {
      any concern in result { concern.kind == :waiting and concern.about == [id] }
    }
  }

  claim every concern in result { is_real(year, concern) }

  ids = year.children.keys()
  overfull_classes(year).map(letter => overfull(year, letter))
    + broken_separations(year).map(((a, b)) => together(year, a, b))
    + ids.filter(id => year.child(id).is_unplaced()).map(id => unplaced(year, id))
    + ids.filter(id => lacks_friend(year, id)).map(id => unmet(year, id, :no_friend))
    + ids.filter(id => awaits_friend(year, id)).map(id => unmet(year, id, :waiting))
    + Measure.all.filter(each => balance.is_uneven(year, each)).map(each => uneven(year, each))
}

fn overfull(year: Year, letter: Letter) -> Concern {
  claim result.kind == :overfull and result.class == letter
  claim result.text.starts_with(headcount(year, letter))

  text = "{headcount(year, letter)}, and the limit is {limit_of(year)}."
  Concern { kind: :overfull, text, class: letter }
}

fn headcount(year: Year, letter: Letter) -> Text { "{letter} has {class_size(year, letter)}" }

fn limit_of(year: Year) -> Limit {
  year.limit else panic("no class is overfull without a limit")
}

fn together(year: Year, a: Id, b: Id) -> Concern {
  claim result.kind == :together and result.about == [a, b]
  claim result.text.starts_with("{label(year, a)} and {label(year, b)}")

  text = "{label(year, a)} and {label(year, b)} are both in {whereabouts(year, a)}."
  Concern { kind: :together, text, about: [a, b] }
}

fn unplaced(year: Year, id: Id) -> Concern {
  claim result.kind == :unplaced and result.about == [id]
  claim result.text.starts_with(label(year, id))

  Concern { kind: :unplaced, text: "{label(year, id)} has no class.", about: [id] }
}

// Names the child, and those whom they asked for.
fn unmet(year: Year, id: Id, kind: Kind) -> Concern {
  claim result.kind == kind and result.about == [id]
  claim result.text.starts_with(label(year, id))

  asked = year.child(id).friends.map(friend => label_with_class(year, friend)).join(", ")
  Concern { kind, text: "{label_with_class(year, id)} asked for {asked}.", about: [id] }
}

fn uneven(year: Year, measure: Measure) -> Concern {
  claim result.kind == :uneven and result.about.is_empty()

  counts = year.letters().map(letter => "{letter} has {balance.count(year, letter, measure)}")
  Concern { kind: :uneven, text: "By {measure.label}, {counts.join(", ")}." }
}

// Returns a sentence for each kind of harm that a change has done.
pub fn warnings(harms: Harms) -> List<Text> {
  claim every letter: Letter {
    if is_further_over(harms.before.year, harms.after, letter) {
      any sentence in result {
        sentence.starts_with("Now overfull") and sentence.contains(headcount(harms.after, letter))
      }
    }
  }

  claim every id: Id {
    if has_lost_last_friend(harms.before, harms.after, id) {
      any sentence in result {
        sentence.starts_with("Now without a requested friend")
          and sentence.contains(label(harms.after, id))
      }
    }
  }

  claim every id: Id {
    if is_left_waiting(harms.before, harms.after, id) {
      any sentence in result {
        sentence.starts_with("Now only with a friend who hasn't arrived")
          and sentence.contains(label(harms.after, id))
      }
    }
  }

  claim every pair in harms.after.separations {
    if is_newly_joined(harms.before.year, harms.after, pair) {
      result.has(joined_warning(harms.after, pair.0, pair.1))
    }
  }

  (before, after) = (harms.before.year, harms.after)
  var sentences = List<Text>()
  if not harms.overfilled.is_empty() { sentences.push(overfull_warning(after, harms.overfilled)) }
  sentences += harms.joined.map(((a, b)) => joined_warning(after, a, b))
  if not harms.alone.is_empty() { sentences.push(alone_warning(after, harms.alone)) }
  if not harms.waiting.is_empty() { sentences.push(waiting_warning(after, harms.waiting)) }

  // Removing a class unplaces all of its children, which may not have been meant.
  displaced = after.children.count((id, child) => {
    child.is_unplaced() and before.class_of(id) is some(letter) and not after.classes.has(letter)
  })

  if displaced > 0 {
    sentences.push("{displaced.with_noun("child is", "children are")} now unplaced.")
  }

  sentences
}

fn overfull_warning(year: Year, letters: [Letter]) -> Text {
  claim result.starts_with("Now overfull")
  claim every letter in letters { result.contains(headcount(year, letter)) }

  sizes = letters.map(letter => headcount(year, letter)).join(", ")
  "Now overfull: {sizes}. The limit is {limit_of(year)}."
}

fn joined_warning(year: Year, a: Id, b: Id) -> Text {
  claim result.starts_with("{label(year, a)} and {label(year, b)} must be separated")

  "{label(year, a)} and {label(year, b)} must be separated, but are both in {whereabouts(year, a)}."
}

fn alone_warning(year: Year, ids: [Id]) -> Text {
  claim result.starts_with("Now without a requested friend")
  claim every id in ids { result.contains(label(year, id)) }

  "Now without a requested friend: {names.labels(year, ids)}."
}

fn waiting_warning(year: Year, ids: [Id]) -> Text {
  claim result.starts_with("Now only with a friend who hasn't arrived")
  claim every id in ids { result.contains(label(year, id)) }

  "Now only with a friend who hasn't arrived: {names.labels(year, ids)}."
}
