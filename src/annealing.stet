// Finds improvements that take many moves, by simulated annealing. It tries changes at random, and
// keeps some that make things worse, fewer and fewer as each round goes on.
//
// The numbers below are tuning. A draft keeps its promises whatever they are, but changing one
// changes which draft a year group gets.
import random { Rng }
import ./seating { Score, Seating }

// How far along the cooling each round starts, from 0 for the hottest. The early, cool ones find
// drafts that move few children, and the last brings back those who needn't have moved.
const round_starts = [0.6, 0.3, 0.0, 0.0, 0.5]
const stages_per_round = 100

// A stage's effort is for each child to meet each possible partner. It adds up to about a second
// for a real year group of 150.
const effort_per_pair = 8
const most_partners = 150

// A handful of children have few pairs, but still need enough tries to find a chain of moves.
const extra_partners = 10

// More children than this get no more effort, so that no search takes over about five seconds.
const most_children = 700

fn stage_effort(child_count: Size) -> Int {
  partners = min(child_count, most_partners) + extra_partners
  effort_per_pair * min(child_count, most_children) * partners
}

// Choosing a change takes some effort too, even if it moves nobody.
const effort_per_try = 5

// Once a change has moved this many children, it's given up if it has to send another to a class.
const longest_chain = 24

// Most changes are exchanges, which keep the classes' sizes. One in this many has no partner, so
// that the sizes can be evened out and empty seats filled.
const changes_per_lone_move = 4

// Where a child is sent, in tenths of their tries. A friend's class is the likeliest to help, and
// their own lowers the number moved. The rest go anywhere, which is how the totals get balanced.
const tenths_to_a_friend = 5
const tenths_to_home = 1

// If the movers are spread evenly, this many looks for each class find one in a given class at
// least 19 times in 20.
const looks_per_class = 3

// What one more of each count costs. Lower weights let more changes through.
data Weights { unevenness: F64, alone: F64, waiting: F64, moved: F64 }

// Balance comes first, but it's loose at the start so that friends can pass each other.
const hottest = Weights { unevenness: 0.5, alone: 1.5, waiting: 0.7, moved: 0.1 }
const coldest = Weights { unevenness: 14.0, alone: 8.0, waiting: 5.0, moved: 2.0 }

// A move that the change on trial has made, so that it can be taken back.
type Moved { child: Size, from: Size? }

type Search {
  seating: Seating,
  movers: [Size],
  is_mover: List<Bool>,
  all_classes: List<Size>,
  // The movers who had no class, and so may be left with none.
  newcomers: List<Size>,
  expected_newcomers: List<Size>,
  // The seed is fixed, so the same year group always gives the same draft.
  rng: Rng = random.new(0),
  // The change on trial first sets aside any number of expected newcomers, and then makes a chain
  // of moves, each of which the earlier ones have called for.
  set_aside: List<Moved> = [],
  chain: List<Moved> = [],
}

// Leaves the seating as the best that it has seen, having moved only the `movers`.
pub fn improve(edit seating: Seating, movers: [Size]) {
  if movers.is_empty() or seating.letters.is_empty() { return }
  var is_mover = List.filled(seating.pupils.size, false)
  for child in movers { is_mover[child] = true }

  newcomers = movers.filter(child => seating.pupils[child].home is none)
  expected_newcomers = newcomers.filter(child => not seating.pupils[child].is_enrolled)
  all_classes = List.filled_by(seating.letters.size, class => Size(class))
  var search = Search { seating, movers, is_mover, all_classes, newcomers, expected_newcomers }
  for start in round_starts {
    for stage in 0..stages_per_round {
      if seating.score == Score {} { return }
      weights = weights_at(start + (1.0 - start) * F64(stage) / F64(stages_per_round))
      search.run_stage(weights, edit seating)
    }

    search.seating = seating
  }
}

fn weights_at(progress: F64) -> Weights {
  Weights {
    unevenness: between(hottest.unevenness, coldest.unevenness, progress),
    alone: between(hottest.alone, coldest.alone, progress),
    waiting: between(hottest.waiting, coldest.waiting, progress),
    moved: between(hottest.moved, coldest.moved, progress),
  }
}

fn between(first: F64, last: F64, progress: F64) -> F64 { first * (last / first).pow(progress) }

fn Weights.cost(self, score: Score) -> F64 {
  @unevenness * F64(score.unevenness)
    + @alone * F64(score.alone)
    + @waiting * F64(score.waiting)
    + @moved * F64(score.moved)
}

// The counts that outrank all of those with weights, so that the search never lets them get worse.
fn unweighted(score: Score) -> Score {
  Score { ..score, unevenness: 0, alone: 0, waiting: 0, moved: 0 }
}

fn Search.run_stage(edit self, weights: Weights, edit best: Seating) {
  var effort_at_end = @seating.effort + stage_effort(@movers.size)
  while @seating.effort < effort_at_end {
    effort_at_end -= effort_per_try
    before = @seating.score
    if not @make_change(before) or not @is_worth_keeping(before, weights) {
      @take_change_back()
    } else if @seating.score < best.score {
      for child in @movers { best.move(child, @seating.classes[child]) }
    }
  }
}

fn Search.is_worth_keeping(edit self, before: Score, weights: Weights) -> Bool {
  after = @seating.score
  (was, now) = (unweighted(before), unweighted(after))
  if now != was { return now < was }
  @rng.float() < (weights.cost(before) - weights.cost(after)).exp()
}

// Returns false if the change that it chose can't be finished.
fn Search.make_change(edit self, before: Score) -> Bool {
  @set_aside.clear()
  @chain.clear()
  child = @any_mover()
  to = @class_to_try(child)
  if to == @seating.classes[child] { return false }

  @clear_the_way_for(child)
  @move_or_exchange(child, to) and @make_room(before)
}

fn Search.take_change_back(edit self) {
  while @chain.pop() is some(moved) { @seating.move(moved.child, moved.from) }
  while @set_aside.pop() is some(moved) { @seating.move(moved.child, moved.from) }
}

// Seating an enrolled child matters more than placing any number of expected newcomers, and more of
// those may be in the way than a chain could move. So all are set aside, and later changes place
// them again.
fn Search.clear_the_way_for(edit self, child: Size) {
  needs_seat = @seating.classes[child] is none and @seating.pupils[child].is_enrolled
  if not needs_seat { return }
  for newcomer in @expected_newcomers {
    class = @seating.classes[newcomer] else continue
    @set_aside.push(Moved { child: newcomer, from: class })
    @seating.move(newcomer, none)
  }
}

// Moves a child, and usually another the opposite way.
fn Search.move_or_exchange(edit self, child: Size, to: Size) -> Bool {
  from = @seating.classes[child]
  partner = if @rng.below(changes_per_lone_move) == 0 { none } else { @any_mover_in(to) }
  @send(child, to) and (if partner is some(other) { @send(other, from) } else { true })
}

// Takes children out of each class that the change has overfilled. Returns false if it can't.
fn Search.make_room(edit self, before: Score) -> Bool {
  while @seating.score.added_over_limit > 0 {
    class = @any_class_where(room => room < 0) else panic("the score counts an overfilled class")

    // Bringing an overfull class down matters more than placing a newcomer.
    is_bringing_down =
      @seating.score.total_over_limit - @seating.score.added_over_limit < before.total_over_limit
    if is_bringing_down and @any_newcomer_in(class) is some(newcomer) {
      @extend_chain(newcomer, none)
    } else {
      child = @any_mover_in(class) else return false
      to = @any_class_where(room => room > 0) else return false
      if not @send(child, to) { return false }
    }
  }

  true
}

fn Search.any_class_where(edit self, has: fn(Int) -> Bool) -> Size? {
  @rng.choice(@all_classes.filter(class => has(@seating.room_in(class))))
}

fn Search.any_newcomer_in(edit self, class: Size) -> Size? {
  @rng.choice(@newcomers.filter(child => @seating.classes[child] == class))
}

fn Search.any_mover(edit self) -> Size { @movers[@rng.below(@movers.size)] }

fn Search.any_class(edit self) -> Size { @rng.below(@seating.letters.size) }

// It soon gives up, since the class may have nobody who can move.
fn Search.any_mover_in(edit self, class: Size) -> Size? {
  for _ in 0..looks_per_class * @seating.letters.size {
    child = @any_mover()
    if @seating.classes[child] == class { return child }
  }

  none
}

fn Search.class_to_try(edit self, child: Size) -> Size {
  pupil = @seating.pupils[child]
  tenth = @rng.below(10)
  wanted: Size? = if tenth < tenths_to_a_friend {
    if @rng.choice(pupil.friends) is some(friend) { @seating.classes[friend] } else { none }
  } else if tenth < tenths_to_a_friend + tenths_to_home {
    pupil.home
  } else {
    none
  }

  wanted else @any_class()
}

// Moves a child, and then whoever else has to move so that it does no harm.
fn Search.send(edit self, child: Size, to: Size?) -> Bool {
  from = @seating.classes[child]
  if from == to { return true }
  if not @is_mover[child] or @chain.size >= longest_chain { return false }
  @extend_chain(child, to)
  @seating.score.harms == 0
    or (to is not none and @bring_friends(child, from, to) and @send_rivals_away(child, from, to))
}

fn Search.extend_chain(edit self, child: Size, to: Size?) {
  @chain.push(Moved { child, from: @seating.classes[child] })
  @seating.move(child, to)
}

fn Search.bring_friends(edit self, child: Size, from: Size?, to: Size?) -> Bool {
  for at in 0..@seating.pupils[child].asked_for_by.size {
    asker = @seating.pupils[child].asked_for_by[at]
    is_left_behind = @seating.classes[asker] == from and @seating.pupils[asker].has_lost_company()
    if is_left_behind and not @send(asker, to) { return false }
  }

  if not @seating.pupils[child].has_lost_company() { return true }
  left_behind = @seating.pupils[child].friends.filter(friend => @seating.classes[friend] == from)
  @rng.choice(left_behind) is some(friend) and @send(friend, to)
}

fn Search.send_rivals_away(edit self, child: Size, from: Size?, to: Size?) -> Bool {
  for at in 0..@seating.pupils[child].rivals.size {
    rival = @seating.pupils[child].rivals[at]
    is_joined = @seating.classes[rival.child] == to and not rival.was_together
    if is_joined and not @send(rival.child, from else @any_class()) { return false }
  }

  true
}
