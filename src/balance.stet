// The counts that should be even across the classes.
import ./year { Letter, Support, Year }

pub table Measure  | label: Str {
  places           | "size"
  language_support | "language support"
  high_support     | "high support"
}

// A kept place counts like any other child, so that there's room when they arrive.
pub table counts_toward(measure: Measure, support: Support) -> Bool {
  :places           | _           => true
  :language_support | :no_support => false
  :language_support | _           => true
  :high_support     | :high       => true
  :high_support     | _           => false
}

pub fn count(year: Year, letter: Letter, measure: Measure) -> Size {
  year.children.count((_, child) => {
    child.class == letter and counts_toward(measure, child.details.support)
  })
}

pub fn kept_places(year: Year, letter: Letter) -> Size {
  year.children.count((_, child) => child.class == letter and child.details.status == :expected)
}

// A difference of one is often unavoidable, and a larger one never is.
pub fn is_uneven(year: Year, measure: Measure) -> Bool {
  counts = year.letters().map(letter => count(year, letter, measure))
  counts.max() is some(most) and counts.min() is some(fewest) and most - fewest > 1
}
