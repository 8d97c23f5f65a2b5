// A trial arrangement of the children, for a draft's search. It keeps its score up to date as they
// move, so that trying a move takes no longer in a large year group than in a small one.
//
// Here a child is known by their position in order of id, and a class by its position in order of
// letter.
import ./balance { Measure, counts_toward }
import ./friendships { Company, are_together }
import ./year { Id, Letter, Year }

// A move takes about as long as looking at this many requests, before it looks at any.
const effort_per_move = 10

// Lower is better, and each count outranks all of those below it.
pub data Score {
  // What a draft must never do: join a pair, take away a last friend or unplace a child.
  harms: Int = 0,
  // Nor may it add a place over the limit, beyond those that the class had before the draft.
  added_over_limit: Int = 0,
  // Every place over the limit, whether it was added or not. A redraft tries to bring this down.
  total_over_limit: Int = 0,
  enrolled_unplaced: Int = 0,
  unplaced: Int = 0,
  together: Int = 0,
  unevenness: Int = 0,
  alone: Int = 0,
  waiting: Int = 0,
  moved: Int = 0,
}

pub Score is Ordered

pub data Rival { child: Size, was_together: Bool }

pub data Pupil {
  id: Id,
  // The class that they had before the draft.
  home: Size?,
  is_enrolled: Bool,
  measures: List<Measure>,
  friends: List<Size>,
  asked_for_by: List<Size> = [],
  rivals: List<Rival> = [],
  // These are counted as children move, so that `company` needn't look through the class.
  friends_in_class: Int = 0,
  enrolled_friends_in_class: Int = 0,
  company_at_home: Company = :no_friend,
}

// One measure's count in each class. `at_least[n]` is how many classes have n or more.
type Spread { counts: List<Size>, at_least: List<Int> }

pub type Seating {
  pub readonly letters: List<Letter>,
  // Those who have left are here too, since a child may have asked for one.
  pub readonly pupils: List<Pupil>,
  pub readonly classes: List<Size?>,
  pub readonly score: Score = Score {},
  // How much work the moves have taken so far, which unlike a clock is the same on every run.
  pub readonly effort: Int = 0,
  spreads: List<Spread>,
  limit: Size,
  // The size that each class may reach, which is above the limit only if the class already was.
  ceilings: List<Size>,
}

pub fn Seating.new(year: Year) -> Seating {
  letters = year.letters()
  pupils = pupils_of(year, letters)
  limit = year.limit else pupils.size
  var seating = Seating {
    letters,
    classes: List.filled(pupils.size, none),
    spreads: Measure.all.map(_ => Spread.new(letters.size, pupils.size)),
    limit,
    ceilings: letters.map(letter => max(limit, balance.count(year, letter, :places))),
    pupils,
  }

  // Everyone starts with no class, and is then moved to their own.
  for child, pupil in pupils {
    if year.child(pupil.id).details.status != :left { seating.tally(child, 1) }
  }

  for child, pupil in pupils { seating.move(child, pupil.home) }
  for edit pupil in seating.pupils { pupil.company_at_home = pupil.company() }
  seating
}

// The lists are sorted, so that the order in which things were entered can't change a draft.
fn pupils_of(year: Year, letters: [Letter]) -> List<Pupil> {
  ids = year.children.keys().sorted()
  positions = Map.of_pairs(List.filled_by(ids.size, at => (ids[at], Size(at))))
  var pupils = ids.map(id => {
    child = year.child(id)
    Pupil {
      id,
      home: letters.find_where(letter => letter == child.class),
      is_enrolled: child.details.status == :enrolled,
      measures: Measure.all.filter(measure => counts_toward(measure, child.details)),
      friends: child.friends.map(friend => positions[friend]).sorted(),
    }
  })

  for asker in 0..pupils.size {
    for friend in copy pupils[asker].friends { pupils[friend].asked_for_by.push(asker) }
  }

  for (a, b) in year.separations {
    was_together = are_together(year, a, b)
    pupils[positions[a]].rivals.push(Rival { child: positions[b], was_together })
    pupils[positions[b]].rivals.push(Rival { child: positions[a], was_together })
  }

  for edit pupil in pupils { pupil.rivals.sort_by(rival => rival.child) }
  pupils
}

fn Seating.size_of(self, class: Size) -> Size { @spreads[Int(Measure.places)].counts[class] }

// How many more the class may take. It's negative if the draft has overfilled it.
pub fn Seating.room_in(self, class: Size) -> Int { @ceilings[class] - @size_of(class) }

// Any move is allowed, since the score counts the harm that it does.
pub fn Seating.move(edit self, child: Size, to: Size?) {
  from = @classes[child]
  if from == to { return }
  pupil = @pupils[child]
  @effort += effort_per_move + pupil.friends.size + pupil.asked_for_by.size + pupil.rivals.size
  @tally(child, -1)
  if from is some(class) { @count_in(child, class, -1) }
  @classes[child] = to
  if to is some(class) { @count_in(child, class, 1) }
  @tally(child, 1)
}

// Counts a child into a class if `sign` is 1, and out of it if that's -1.
fn Seating.count_in(edit self, child: Size, class: Size, sign: Int) {
  size_with_child = @size_of(class) + max(sign, 0)
  if size_with_child > @limit { @score.total_over_limit += sign }
  if size_with_child > @ceilings[class] { @score.added_over_limit += sign }

  for measure in @pupils[child].measures {
    edit spread = @spreads[Int(measure)]
    @score.unevenness += if sign > 0 { spread.add(class) } else { spread.remove(class) }
  }

  for rival in @pupils[child].rivals {
    if @classes[rival.child] != class { continue }
    @score.together += sign
    if not rival.was_together { @score.harms += sign }
  }

  for at in 0..@pupils[child].friends.size {
    friend = @pupils[child].friends[at]
    if @classes[friend] == class { @count_friend(child, friend, sign) }
  }

  for at in 0..@pupils[child].asked_for_by.size {
    asker = @pupils[child].asked_for_by[at]
    if @classes[asker] != class { continue }
    @tally(asker, -1)
    @count_friend(asker, child, sign)
    @tally(asker, 1)
  }
}

fn Seating.count_friend(edit self, asker: Size, friend: Size, sign: Int) {
  @pupils[asker].friends_in_class += sign
  if @pupils[friend].is_enrolled { @pupils[asker].enrolled_friends_in_class += sign }
}

// Adds the part of the score that's about just this child if `sign` is 1, or takes it off.
fn Seating.tally(edit self, child: Size, sign: Int) {
  pupil = @pupils[child]
  class = @classes[child]
  if pupil.home is not none and class != pupil.home { @score.moved += sign }
  if class is none {
    @score.unplaced += sign
    if pupil.is_enrolled { @score.enrolled_unplaced += sign }
    if pupil.home is not none { @score.harms += sign }
    return
  }

  if pupil.friends.is_empty() { return }
  match pupil.company() {
    :no_friend => @score.alone += sign
    :expected_friend => @score.waiting += sign
    :enrolled_friend => return
  }

  if pupil.has_lost_company() { @score.harms += sign }
}

fn Pupil.company(self) -> Company {
  if @enrolled_friends_in_class > 0 { return :enrolled_friend }
  if @friends_in_class > 0 { :expected_friend } else { :no_friend }
}

pub fn Pupil.has_lost_company(self) -> Bool { @company().is_worse_than(@company_at_home) }

fn Spread.new(class_count: Size, child_count: Size) -> Spread {
  Spread {
    counts: List.filled(class_count, 0),
    at_least: List.filled_by(child_count + 2, n => if n == 0 { class_count } else { 0 }),
  }
}

// Each of these returns the change in unevenness.
fn Spread.add(edit self, class: Size) -> Int {
  count = @counts[class]
  @counts[class] = count + 1
  @at_least[count + 1] += 1
  @cost_of_growing(count)
}

fn Spread.remove(edit self, class: Size) -> Int {
  count = @counts[class] - 1
  @counts[class] = count
  @at_least[count + 1] -= 1
  -@cost_of_growing(count)
}

// A class that grows from `count` gets further from each that's smaller, and nearer to each that
// has at least two more. It isn't one of either, before or after.
fn Spread.cost_of_growing(self, count: Size) -> Int {
  (@counts.size - @at_least[count]) - @at_least[count + 2]
}
