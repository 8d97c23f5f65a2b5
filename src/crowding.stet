// Which classes are over the year group's limit, and what a change does to that. The spec functions
// state the rules, and the code below them is proved to agree.
import ./balance
import ./year { Letter, Year }

// Kept places are included.
pub spec fn size_of(year: Year, letter: Letter) -> Int {
  year.children.count((_, child) => child.class == letter)
}

pub spec fn is_overfull(year: Year, letter: Letter) -> Bool {
  year.classes.has(letter) and year.limit is some(limit) and size_of(year, letter) > limit
}

// The class is overfull, and either it wasn't before, or it was by less.
pub spec fn is_further_over(before: Year, after: Year, letter: Letter) -> Bool {
  after.classes.has(letter)
    and after.limit is some(limit)
    and size_of(after, letter) > limit
    and (if before.limit is some(was) {
      size_of(after, letter) - limit > size_of(before, letter) - was
    })
}

pub spec fn overfills_no_class(before: Year, after: Year) -> Bool {
  every letter, _ in after.classes { not is_further_over(before, after, letter) }
}

pub fn class_size(year: Year, letter: Letter) -> Size {
  claim result == size_of(year, letter)

  balance.count(year, letter, :places)
}

pub fn overfull_classes(year: Year) -> List<Letter> {
  claim every letter: Letter { result.has(letter) == is_overfull(year, letter) }

  year.letters().filter(letter => places_over(year, letter) > 0)
}

pub fn further_over(before: Year, after: Year) -> List<Letter> {
  claim every letter: Letter { result.has(letter) == is_further_over(before, after, letter) }

  after.letters().filter(letter => places_over(after, letter) > places_over(before, letter))
}

pub fn keeps_to_limit(before: Year, after: Year) -> Bool {
  claim result == overfills_no_class(before, after)

  further_over(before, after).is_empty()
}

fn places_over(year: Year, letter: Letter) -> Size {
  limit = year.limit else return 0
  max(class_size(year, letter) - limit, 0)
}
