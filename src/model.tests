// A slow model of where each child stands, for tests to compare the program with. It goes by the
// records alone, and uses nothing from the modules that it checks.
import ./year { Id, Letter, Status, Year }

pub fn is_together(year: Year, a: Id, b: Id) -> Bool {
  year.children[a].class is not none and year.children[a].class == year.children[b].class
}

pub fn is_in_breach(year: Year, pair: (Id, Id)) -> Bool {
  year.separations.has(pair) and is_together(year, pair.0, pair.1)
}

// Returns the status of each requested friend who's in the child's class. The child needn't be on
// record, as when this is the year group from before they were added.
pub fn friends_there(year: Year, id: Id) -> List<Status> {
  child = year.children.get(id) else return []
  there = child.friends.filter(friend => is_together(year, id, friend))
  there.map(friend => year.children[friend].details.status)
}

pub fn is_alone(year: Year, id: Id) -> Bool {
  child = year.children[id]
  child.class is not none and child.friends.size > 0 and friends_there(year, id).is_empty()
}

pub fn alone(year: Year) -> List<Id> { year.children.keys().filter(id => is_alone(year, id)) }

pub fn waiting(year: Year) -> List<Id> {
  year.children.keys().filter(id => {
    there = friends_there(year, id)
    there.size > 0 and there.all(status => status == :expected)
  })
}

pub fn unplaced(year: Year) -> List<Id> {
  year.children.keys().filter(id => {
    year.children[id].class is none and year.children[id].details.status != :left
  })
}

pub fn size_of(year: Year, letter: Letter) -> Int {
  year.children.values().count(child => child.class == letter)
}

pub fn class_sizes(year: Year) -> List<Int> { year.letters().map(letter => size_of(year, letter)) }

pub fn places_over(year: Year, letter: Letter) -> Int {
  size = size_of(year, letter)
  if year.limit is some(limit) and size > limit { size - limit } else { 0 }
}
