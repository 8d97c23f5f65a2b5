// Suggests swaps that improve the balance. A quick search proposes them, and each one has to pass a
// proved check of the whole year group before it's offered.
import ./balance { Measure, counts_toward }
import ./crowding { size_of }
import ./friendships { are_together, company, company_among }
import ./moves { Moves, after_moves, is_as_promised, keeps_promise }
import ./year { Id, Letter, Year, asks_for, must_be_apart }

// `child` goes from one class to another, and `partner` goes the opposite way. An exchange can't
// change the classes' sizes, so there may be no partner.
pub data Swap { child: Id, partner: Id?, from: Letter, to: Letter }

pub data Benefit {
  pairs_separated: Int = 0,
  friends_found: Int = 0,
  // How much nearer the two classes come, summed over the measures.
  gap_closed: Int = 0,
}

pub data Suggestion { swap: Swap, benefit: Benefit }

// What the search would otherwise work out again for every pair of children.
type Index {
  counts: Map<(Letter, Measure), Size> = Map(),
  asked_for_by: Map<Id, List<Id>> = Map(),
  kept_apart_from: Map<Id, List<Id>> = Map(),
}

spec fn is_enrolled_in(year: Year, id: Id, letter: Letter) -> Bool {
  year.children.get(id) is some(child)
    and child.class == letter
    and child.details.status == :enrolled
}

spec fn may_leave(year: Year, id: Id, letter: Letter) -> Bool {
  is_enrolled_in(year, id, letter) and not year.children[id].is_fixed
}

// The children are where the swap says that they are, and neither is a kept place or fixed.
spec fn is_possible(year: Year, swap: Swap) -> Bool {
  swap.from != swap.to
    and year.classes.has(swap.to)
    and may_leave(year, swap.child, swap.from)
    and (if swap.partner is some(partner) { may_leave(year, partner, swap.to) })
}

pub fn Swap.moves(self) -> Moves {
  require @partner != @child

  // Those whom it names go to the classes that it names, and nobody else moves.
  claim result.get(@child) == @to
  claim if @partner is some(partner) { result.get(partner) == @from }
  claim every id, _ in result { id == @child or id == @partner }

  var moves: Moves = Map()
  moves[@child] = @to
  if @partner is some(partner) { moves[partner] = @from }
  moves
}

// Returns the best swaps, with no child in more than one. Each is meant to be made by itself.
pub fn suggest(year: Year, at_most: Size) -> List<Suggestion> {
  claim every suggestion in result {
    is_as_promised(year, after_moves(year, suggestion.swap.moves()))
  }

  claim every suggestion in result { is_possible(year, suggestion.swap) }

  var chosen = List<Suggestion>(), involved = Set<Id>()
  for suggestion in candidates(year) {
    if chosen.size >= at_most { break }
    movers = suggestion.swap.movers()
    if movers.any(id => involved.has(id)) { continue }
    if not keeps_promise(year, after_moves(year, suggestion.swap.moves())) { continue }
    involved.extend(movers)
    chosen.push(suggestion)
  }

  chosen
}

// The spec's two harms, in its own words, and without the rule that `suggest` checks.
pub proof fn no_suggestion_harms(year: Year, at_most: Size, at: Size, a: Id, b: Id) {
  require at < suggest(year, at_most).size, year.children.has(a)

  spec after = after_moves(year, suggest(year, at_most)[at].swap.moves())
  spec was_together = year.class_of(a) is not none and year.class_of(a) == year.class_of(b)
  spec is_together = after.class_of(a) is not none and after.class_of(a) == after.class_of(b)
  claim if must_be_apart(year, a, b) and not was_together { not is_together }
  claim if year.children[a].friends == [b] and was_together { is_together }
}

pub proof fn no_suggestion_moves_a_fixed_child(year: Year, at_most: Size, at: Size, id: Id) {
  require at < suggest(year, at_most).size, year.children.has(id), year.children[id].is_fixed
  claim after_moves(year, suggest(year, at_most)[at].swap.moves()).class_of(id) == year.class_of(id)
}

// A class that a suggestion makes larger is within the limit afterward.
pub proof fn no_suggestion_overfills(year: Year, at_most: Size, at: Size, letter: Letter) {
  require at < suggest(year, at_most).size, year.classes.has(letter)

  spec size = size_of(after_moves(year, suggest(year, at_most)[at].swap.moves()), letter)
  claim if year.limit is some(limit) and size > size_of(year, letter) { size <= limit }
}

// Even if no expected family ever comes, a suggestion has left nobody without a friend.
pub proof fn no_suggestion_counts_on_an_arrival(year: Year, at_most: Size, at: Size, a: Id, b: Id) {
  require at < suggest(year, at_most).size, asks_for(year, a, b)

  spec after = after_moves(year, suggest(year, at_most)[at].swap.moves())
  claim if year.class_of(a) is some(was) and is_enrolled_in(year, b, was) {
    after.class_of(a) is some(now)
      and any friend in after.children[a].friends { is_enrolled_in(after, friend, now) }
  }
}

pub fn Swap.movers(self) -> List<Id> {
  if @partner is some(partner) { [@child, partner] } else { [@child] }
}

// Returns every swap that makes something better and nothing worse, the best first.
fn candidates(year: Year) -> List<Suggestion> {
  claim every suggestion in result { is_possible(year, suggestion.swap) }

  index = Index.new(year)
  letters = year.letters()

  movable = year.children.filter_map((id, child) => {
    if child.is_movable() { (id, try child.class) } else { none }
  })

  var found = List<Suggestion>()
  for at, (child, from) in movable {
    lone_moves = letters.map(to => Swap { child, partner: none, from, to })
    exchanges = movable[at + 1..].map(((partner, to)) => Swap { child, partner, from, to })
    for swap in lone_moves + exchanges {
      if swap.to != from and index.benefit(year, swap) is some(benefit) {
        found.push(Suggestion { swap, benefit })
      }
    }
  }

  found.sort_by(each => {
    Benefit { pairs_separated, gap_closed, friends_found } = each.benefit
    (-pairs_separated, -gap_closed, -friends_found, each.swap.partner is not none)
  })

  found
}

fn Index.new(year: Year) -> Index {
  var index = Index {}
  for letter in year.letters() {
    for measure in Measure.all {
      index.counts[(letter, measure)] = balance.count(year, letter, measure)
    }
  }

  for id, _ in year.children {
    index.asked_for_by[id] = []
    index.kept_apart_from[id] = year.kept_apart_from(id)
  }

  for id, child in year.children {
    for friend in child.friends { index.asked_for_by[friend].push(id) }
  }

  index
}

// Returns none if the swap makes anything worse, or nothing better.
fn Index.benefit(self, year: Year, swap: Swap) -> Benefit? {
  if swap.partner is none and not @has_room(year, swap.to) { return none }
  benefit = Benefit {
    gap_closed: try @gap_closed(year, swap),
    pairs_separated: try @pairs_separated(year, swap),
    friends_found: try @friends_found(year, swap),
  }

  if benefit == Benefit {} { none } else { benefit }
}

fn Index.has_room(self, year: Year, letter: Letter) -> Bool {
  limit = year.limit else return true
  @counts[(letter, :places)] < limit
}

// Returns none if the two classes end up further apart on any measure.
fn Index.gap_closed(self, year: Year, swap: Swap) -> Int? {
  var closed = 0
  for measure in Measure.all {
    gap = @counts[(swap.from, measure)] - @counts[(swap.to, measure)]
    shifted = weight(year, swap.child, measure) - weight(year, swap.partner, measure)
    narrowed = gap.abs() - (gap - 2 * shifted).abs()
    if narrowed < 0 { return none }
    closed += narrowed
  }

  closed
}

fn weight(year: Year, mover: Id?, measure: Measure) -> Int {
  if mover is some(id) and counts_toward(measure, year.child(id).details) { 1 } else { 0 }
}

// Returns none if the swap joins a pair who must be separated.
fn Index.pairs_separated(self, year: Year, swap: Swap) -> Int? {
  var separated = 0
  for mover in swap.movers() {
    for other in @kept_apart_from[mover] {
      if swap.class_after(year, other) == swap.class_after(year, mover) { return none }
      if are_together(year, mover, other) { separated += 1 }
    }
  }

  separated
}

// Returns how many children gain their first friend, or their first who's enrolled. It's none if
// anyone loses their last of either.
fn Index.friends_found(self, year: Year, swap: Swap) -> Int? {
  var affected = swap.movers(), found = 0
  for mover in swap.movers() {
    for asker in @asked_for_by[mover] { affected.push_unique(asker) }
  }

  for id in affected {
    class = swap.class_after(year, id) else continue
    had = company(year, id)
    will_have = company_among(year, id, friend => swap.class_after(year, friend) == class)
    if will_have.is_worse_than(had) { return none }
    if will_have != had { found += 1 }
  }

  found
}

fn Swap.class_after(self, year: Year, id: Id) -> Letter? {
  if id == @child { @to } else if id == @partner { @from } else { year.class_of(id) }
}
