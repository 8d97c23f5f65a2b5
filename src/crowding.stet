// Which classes are over the year group's limit, and what a change does to that. The spec functions
// state the rules, and the code below them is proved to agree.
import ./balance
import ./year { Letter, Year }

// Kept places are included.
pub spec fn size_of(year: Year, letter: Letter) -> Int {
  year.children.count((_, child) => child.class == letter)
}

pub spec fn is_overfull(year: Year, letter: Letter) -> Bool {
  year.classes.has(letter) and year.limit is some(limit) and size_of(year, letter) > limit
}

pub fn class_size(year: Year, letter: Letter) -> Size {
  claim result == size_of(year, letter)

  balance.count(year, letter, :places)
}

pub fn overfull_classes(year: Year) -> List<Letter> {
  claim every letter: Letter { result.has(letter) == is_overfull(year, letter) }

  limit = year.limit else return []
  year.letters().filter(letter => class_size(year, letter) > limit)
}
