import ./model { friends_there, is_together }
import ./samples { Sketch, SmallLimit, limited, year_of }

fn offered(words: Str) -> List<Text> {
  year = year_of(words)
  suggest(year, 9).map(each => {
    names = each.swap.movers().map(id => year.child(id).details.name)
    "{names.join("/")} to {each.swap.to}"
  })
}

test "a child is moved out of the largest class, but never a kept place" {
  expect offered("Ann:A:kept Bo:A Cy:B") == ["Bo to C"]
}

test "an exchange evens out language support" {
  expect offered("Ann:A:some Bo:A:some Cy:B Di:B:kept Ed:C:kept Flo:C:kept") == ["Ann/Cy to B"]
}

test "an exchange evens out girls and boys" {
  expect offered("Ann:A:girl Bea:A:girl:kept Cal:B:boy Dan:B:boy:kept Ed:C:kept Flo:C:kept")
    == ["Ann/Cal to B"]
}

test "nobody is given a friend at the cost of the balance of girls and boys" {
  others = "Cal:A:kept:boy Di:B:kept:girl Flo:C:kept Gus:C:kept"
  expect offered("Ann:A:girl Bo:B:boy {others} Ann>Di").is_empty()
}

test "nobody's only friend is moved, and nobody is moved away from theirs" {
  expect offered("Ann:A Bo:A Cy:B Ann>Bo").is_empty()
}

test "nobody is moved in with a child whom they must be separated from" {
  expect offered("Ann:A Bo:A Cy:A:kept Di:B:kept Ed:C:kept Ann!Di Ann!Ed Bo!Di") == ["Bo to C"]
}

test "separating a pair comes before evening out the sizes" {
  expect offered("Ann:A Bo:A:kept Cy:A:kept Di:B Ed:B:kept Di!Ed") == ["Di to C", "Ann to C"]
}

test "there's nothing to suggest for even classes, or for none" {
  expect offered("Ann:A Bo:B Cy:C Di").is_empty() and suggest(Year.new(""), 9).is_empty()
}

// The rest is a slow model, which makes every swap and counts the whole year group again.
fn model_faults(year: Year) -> List<Int> {
  children = year.children.values()
  placed = children.filter(child => child.class is not none)
  squares = [["none", "some", "high"][..], ["some", "high"][..], ["high"][..]].map(levels => {
    "ABC".char_list().sum(letter => {
      placed
        .count(child => child.class == letter and levels.has(child.details.support.label))
        .pow(2)
    })
  })

  gender_squares = ["girl", "boy"].map(gender => {
    "ABC".char_list().sum(letter => {
      placed.count(child => child.class == letter and child.details.gender.name == gender).pow(2)
    })
  })

  joined = year.separations.map(((a, b)) => is_together(year, a, b))
  alone = placed.map(child => child.friends.all(id => year.children[id].class != child.class))
  nobody_here = placed.map(child => child.friends.all(id => {
    year.children[id].class != child.class or year.children[id].details.status == :expected
  }))

  squares
    + gender_squares
    + (joined + alone + nobody_here).map(is_fault => if is_fault { 1 } else { 0 })
}

fn model_improves(before: Year, after: Year) -> Bool {
  was = model_faults(before)
  now = model_faults(after)
  now != was and every at in 0..was.size { now[at] <= was[at] }
}

fn model_has_room(year: Year, letter: Letter) -> Bool {
  limit = year.limit else return true
  model.size_of(year, letter) < limit
}

fn model_swaps(year: Year) -> Set<Swap> {
  var all = List<Swap>()
  for child, first in year.children {
    from = first.class else continue
    for to in year.letters() { all.push(Swap { child, partner: none, from, to }) }
    for partner, second in year.children {
      if child < partner and second.class is some(to) {
        all.push(Swap { child, partner, from, to })
      }
    }
  }

  Set.of(all.filter(swap => {
    swap.movers().all(id => year.children[id].details.status == :enrolled)
      and not swap.movers().any(id => year.children[id].is_fixed)
      and (swap.partner is not none or model_has_room(year, swap.to))
      and model_improves(year, after_moves(year, swap.moves()))
  }))
}

test "the search finds just the swaps that a slow model does" (sketch: Sketch, limit: SmallLimit) {
  year = limited(each(sketch.year(), sketch.year_with_promises()), each<SmallLimit?>(none, limit))
  expected = model_swaps(year)
  expect Set.of(candidates(year).map(each => each.swap)) == expected
  expect suggest(year, 9).is_empty() == expected.is_empty()
}

test "each child whom a swap gives a friend, or one who's enrolled, counts once" (sketch: Sketch) {
  year = sketch.year()
  for each in candidates(year) {
    after = after_moves(year, each.swap.moves())
    helped = year.children.count((id, _) => {
      (had, has) = (friends_there(year, id), friends_there(after, id))
      (has.size > 0 and had.is_empty()) or (has.has(:enrolled) and not had.has(:enrolled))
    })

    expect each.benefit.friends_found == helped
  }
}

test "taking the first suggestion again and again comes to an end" (sketch: Sketch) {
  var year = sketch.year(), rounds = 0
  while suggest(year, 1).first() is some(best) {
    year = after_moves(year, best.swap.moves())
    rounds += 1
    expect rounds < 100
  }
}
