import ./draft_model
import ./samples { Seat, Sketch, Slot, SmallLimit, limited, year_of }

test "unevenness is how far every two classes differ beyond one, in all five counts" {
  expect Seating.new(year_of("Ann:A Bo:B")).score == Score {}
  expect Seating.new(year_of("Ann:A Bo:A Cy:A Di:B")).score == Score { unevenness: 3 }
  expect Seating.new(year_of("Ann:A:high:girl Bea:A:high:girl:kept Cy:B Di:C")).score
    == Score { unevenness: 6 }
}

test "all of the children can be in one class" {
  var seating = Seating.new(year_of("Ann:A Bo:A"))
  seating.move(0, 1)
  expect seating.score == Score { moved: 1 }
}

test "whoever moves, the score is what a slow model counts" (
  sketch: Sketch,
  moves: [(Seat, Slot); 8],
  limit: SmallLimit,
) {
  before = limited(each(sketch.year(), sketch.close_knit_year()), each<SmallLimit?>(none, limit))
  var year = copy before, seating = Seating.new(before)
  for (seat, slot) in moves {
    id = seating.pupils[seat].id
    if year.child(id).details.status == :left { continue }
    year.place(id, slot.class)
    seating.move(seat, seating.letters.find_where(letter => letter == slot.class))

    Score {
      harms,
      added_over_limit,
      total_over_limit,
      enrolled_unplaced,
      unplaced,
      together,
      unevenness,
      alone,
      waiting,
      moved,
    } = seating.score

    expect (harms > 0) == draft_model.does_harm(before, year)
    expect (added_over_limit > 0) == draft_model.overfills(before, year)
    expect [
      total_over_limit,
      enrolled_unplaced,
      unplaced,
      together,
      unevenness,
      alone,
      waiting,
      moved,
    ] == draft_model.rank(before, year)
  }
}
