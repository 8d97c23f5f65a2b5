// The counts that should be even across the classes.
import ./year { Details, Letter, Year }

pub table Measure  | label: Str {
  places           | "size"
  language_support | "language support"
  high_support     | "high support"
  girls            | "girls"
  boys             | "boys"
}

// A kept place counts like any other child, so that there's room when they arrive.
pub fn counts_toward(measure: Measure, details: Details) -> Bool {
  match measure {
    :places => true
    :language_support => details.support != :no_support
    :high_support => details.support == :high
    :girls => details.gender == :girl
    :boys => details.gender == :boy
  }
}

pub fn count(year: Year, letter: Letter, measure: Measure) -> Size {
  year.children.count((_, child) => {
    child.class == letter and counts_toward(measure, child.details)
  })
}

pub fn kept_places(year: Year, letter: Letter) -> Size {
  year.children.count((_, child) => child.class == letter and child.details.status == :expected)
}

// A difference of one is often unavoidable, and a larger one never is.
pub fn is_uneven(year: Year, measure: Measure) -> Bool {
  counts = year.letters().map(letter => count(year, letter, measure))
  counts.max() is some(most) and counts.min() is some(fewest) and most - fewest > 1
}
