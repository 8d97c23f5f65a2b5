// Those whom a warning has named, for as long as the harm lasts. Classes are typed straight down
// the column, so the warning itself can be replaced before it's read, or even drawn.
import ./crowding { is_further_over, is_overfull, overfull_classes }
import ./friendships {
  awaits_friend, broken_separations, is_friendless, is_in_breach, is_waiting, lacks_friend,
}
import ./harms { Harms, has_lost_last_friend, is_left_waiting }
import ./names { label }
import ./snapshot { Snapshot }
import ./year { Id, Letter, Year }

// The latest children come first, since there may not be room to name them all.
pub data Flags {
  alone: List<Id> = [],
  waiting: List<Id> = [],
  joined: List<(Id, Id)> = [],
  overfull: List<Letter> = [],
}

// Whoever was flagged, or has just been harmed, is flagged now unless the harm has been mended.
pub spec fn Flags.follow(self, earlier: Flags, before: Snapshot, after: Year) -> Bool {
  (every id: Id {
    if is_friendless(after, id)
        and (earlier.alone.has(id) or has_lost_last_friend(before, after, id)) {
      @alone.has(id)
    }
  })
    and (every id: Id {
      if is_waiting(after, id) and (earlier.waiting.has(id) or is_left_waiting(before, after, id)) {
        @waiting.has(id)
      }
    })
    and (every pair: (Id, Id) {
      if is_in_breach(after, pair)
          and (earlier.joined.has(pair) or not is_in_breach(before.year, pair)) {
        @joined.has(pair)
      }
    })
    and (every letter: Letter {
      if is_overfull(after, letter)
          and (earlier.overfull.has(letter) or is_further_over(before.year, after, letter)) {
        @overfull.has(letter)
      }
    })
}

pub spec fn Flags.are_true_of(self, year: Year) -> Bool {
  (every id in @alone { is_friendless(year, id) })
    and (every id in @waiting { is_waiting(year, id) })
    and (every pair in @joined { is_in_breach(year, pair) })
    and (every letter in @overfull { is_overfull(year, letter) })
}

// Adds those whom a change has harmed, and drops those whose harm it has mended.
pub fn Flags.update(edit self, harms: Harms) {
  claim @follow(old self, harms.before, harms.after) and @are_true_of(harms.after)

  year = harms.after
  newly_alone = harms.alone.filter(id => not @alone.has(id))
  @alone = (newly_alone + @alone).filter(id => lacks_friend(year, id))
  @waiting = harms.waiting + @waiting.filter(id => awaits_friend(year, id))

  broken = broken_separations(year)
  @joined = harms.joined + @joined.filter(pair => broken.has(pair))
  @overfull =
    overfull_classes(year).filter(each => harms.overfilled.has(each) or @overfull.has(each))
}

// Returns a line for each kind of harm that's flagged. Its count comes before the names.
pub fn Flags.lines(self, year: Year) -> List<Text> {
  var lines = List<Text>()
  if not @joined.is_empty() {
    pairs = @joined.map(((a, b)) => "{label(year, a)} and {label(year, b)}").join(", ")
    lines.push("{@joined.size.with_noun("pair", "pairs")} to separate (w clears): {pairs}")
  }

  if not @alone.is_empty() {
    lines.push("{@alone.size} to find a friend for (w clears): {names.labels(year, @alone)}")
  }

  if not @waiting.is_empty() {
    lines.push(
      "{@waiting.size} waiting for a friend to arrive (w clears): {names.labels(year, @waiting)}"
    )
  }

  if not @overfull.is_empty() {
    letters = @overfull.map(letter => "{letter}").join(", ")
    lines.push("{@overfull.size} overfull (w clears): {letters}")
  }

  lines
}
