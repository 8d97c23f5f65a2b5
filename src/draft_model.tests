// A slow model of a draft's promises and its ranking, as README.md gives them under "Drafting". It
// goes by the records alone, and counts everything afresh.
import ./model { alone, friends_there, is_together, places_over, unplaced, waiting }
import ./year { Child, Id, Letter, Year }

fn five_counts(children: [Child]) -> [Int; 5] {
  [
    children.size,
    children.count(child => child.details.support.label != "none"),
    children.count(child => child.details.support.label == "high"),
    children.count(child => child.details.gender.name == "girl"),
    children.count(child => child.details.gender.name == "boy"),
  ]
}

fn unevenness(year: Year) -> Int {
  children = year.children.values()
  counts =
    year.letters().map(letter => five_counts(children.filter(child => child.class == letter)))
  var total = 0
  for at, one in counts {
    for other in counts[..at] {
      for measure in 0..5 { total += max((one[measure] - other[measure]).abs() - 1, 0) }
    }
  }

  total
}

pub fn overfills(before: Year, after: Year) -> Bool {
  before.letters().any(letter => places_over(after, letter) > places_over(before, letter))
}

// Of two drafts, the better has the lower list.
pub fn rank(before: Year, after: Year) -> List<Int> {
  [
    after.letters().sum(letter => places_over(after, letter)),
    unplaced(after).count(id => after.children[id].details.status == :enrolled),
    unplaced(after).size,
    after.separations.count(((a, b)) => is_together(after, a, b)),
    unevenness(after),
    alone(after).size,
    waiting(after).size,
    before.children.count((id, child) => {
      child.class is not none and after.children[id].class != child.class
    }),
  ]
}

pub fn does_harm(before: Year, after: Year) -> Bool {
  before.separations.any(((a, b)) => is_together(after, a, b) and not is_together(before, a, b))
    or before.children.any((id, child) => {
      had = friends_there(before, id)
      has = friends_there(after, id)
      (child.class is not none and after.children[id].class is none)
        or (had.size > 0 and has.is_empty())
        or (had.has(:enrolled) and not has.has(:enrolled))
    })
}

pub fn may_move(before: Year, id: Id, is_redraft: Bool) -> Bool {
  child = before.children[id]
  unplaced(before).has(id)
    or (is_redraft and child.details.status == :enrolled and not child.is_fixed)
}

// Returns each year group that's one move or one exchange from `after`, and that keeps a draft's
// promises. A child may also take the place of another, who is left unplaced.
pub fn neighbors(before: Year, after: Year, is_redraft: Bool) -> List<Year> {
  free = before.children.keys().filter(id => may_move(before, id, is_redraft))
  var all = List<Year>()
  for at, id in free {
    for letter in before.letters() { all.push(placed(after, id, letter)) }
    all.push(placed(after, id, none))
    for other in free {
      all.push(placed(placed(after, other, none), id, after.children[other].class))
    }

    for other in free[..at] {
      half = placed(after, id, after.children[other].class)
      all.push(placed(half, other, after.children[id].class))
    }
  }

  all.filter(year => not does_harm(before, year) and not overfills(before, year))
}

pub fn placed(take year: Year, id: Id, class: Letter?) -> Year {
  year.place(id, class) catch _ { panic("that child is free to move") }
  year
}
