// Searches for a good draft. Nothing here is proved, so src/drafts.stet checks what it finds.
import ./annealing
import ./moves { Moves }
import ./seating { Seating }
import ./year { Id, Year }

// Returns the new class of each child who should move. Only those who are `free` may.
pub fn best_moves(year: Year, free: Set<Id>) -> Moves {
  var seating = Seating.new(year)
  movers = List
    .filled_by(seating.pupils.size, at => Size(at))
    .filter(at => free.has(seating.pupils[at].id))

  // A redraft goes on from just placing the unplaced, so it's never the worse of the two.
  unplaced = movers.filter(child => seating.classes[child] is none)
  if unplaced != movers { improve(edit seating, unplaced) }
  improve(edit seating, movers)

  var moves: Moves = Map()
  for child, pupil in seating.pupils {
    if seating.classes[child] is some(class) and class != pupil.home {
      moves[pupil.id] = seating.letters[class]
    }
  }

  moves
}

fn improve(edit seating: Seating, movers: [Size]) {
  annealing.improve(edit seating, movers)
  settle(edit seating, movers)
}

// Makes each move and exchange that improves the score, until none does.
fn settle(edit seating: Seating, movers: [Size]) {
  loop {
    start = seating.score
    for child in movers {
      for class in 0..seating.letters.size { try_move(edit seating, child, class) }
      if seating.score.total_over_limit > 0 { try_move(edit seating, child, none) }
    }

    for at, child in movers {
      for partner in movers[..at] { try_exchange(edit seating, child, partner) }
    }

    for newcomer in movers.filter(child => seating.pupils[child].home is none) {
      for child in movers { try_displacing(edit seating, child, newcomer) }
    }

    if seating.score == start { return }
  }
}

fn try_move(edit seating: Seating, child: Size, to: Size?) {
  before = seating.score
  from = seating.classes[child]
  seating.move(child, to)
  if seating.score >= before { seating.move(child, from) }
}

fn try_exchange(edit seating: Seating, child: Size, partner: Size) {
  before = seating.score
  exchange(edit seating, child, partner)
  if seating.score >= before { exchange(edit seating, child, partner) }
}

// Gives the place that was found for a newcomer to a child who may be in an overfull class.
fn try_displacing(edit seating: Seating, child: Size, newcomer: Size) {
  before = seating.score
  (from, to) = (seating.classes[child], seating.classes[newcomer])
  if before.total_over_limit == 0 or to is none { return }
  seating.move(newcomer, none)
  seating.move(child, to)
  if seating.score >= before {
    seating.move(child, from)
    seating.move(newcomer, to)
  }
}

fn exchange(edit seating: Seating, child: Size, partner: Size) {
  from = seating.classes[child]
  seating.move(child, seating.classes[partner])
  seating.move(partner, from)
}
