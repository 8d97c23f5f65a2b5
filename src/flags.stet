// Those whom a warning has named, for as long as the harm lasts. Classes are typed straight down
// the column, so the warning itself can be replaced before it's read, or even drawn.
import ./crowding { further_over, is_further_over, is_overfull, overfull_classes }
import ./friendships {
  awaits_friend, broken_separations, is_friendless, is_waiting, lacks_friend, share_a_class,
}
import ./harms { has_lost_last_friend, is_left_waiting, left_waiting, left_without_friend }
import ./names { label }
import ./snapshot { Snapshot }
import ./year { Id, Letter, Year }

// The latest children come first, since there may not be room to name them all.
pub data Flags {
  alone: List<Id> = [],
  waiting: List<Id> = [],
  joined: List<(Id, Id)> = [],
  overfull: List<Letter> = [],
}

spec fn is_in_breach(year: Year, pair: (Id, Id)) -> Bool {
  year.separations.has(pair) and share_a_class(year, pair.0, pair.1)
}

// Whoever was flagged, or has just been harmed, is flagged now unless the harm has been mended.
pub spec fn Flags.follow(self, earlier: Flags, before: Snapshot, after: Year) -> Bool {
  (every id: Id {
    if is_friendless(after, id)
        and (earlier.alone.has(id) or has_lost_last_friend(before, after, id)) {
      @alone.has(id)
    }
  })
    and (every id: Id {
      if is_waiting(after, id) and (earlier.waiting.has(id) or is_left_waiting(before, after, id)) {
        @waiting.has(id)
      }
    })
    and (every pair: (Id, Id) {
      if is_in_breach(after, pair)
          and (earlier.joined.has(pair) or not is_in_breach(before.year, pair)) {
        @joined.has(pair)
      }
    })
    and (every letter: Letter {
      if is_overfull(after, letter)
          and (earlier.overfull.has(letter) or is_further_over(before.year, after, letter)) {
        @overfull.has(letter)
      }
    })
}

pub spec fn Flags.are_true_of(self, year: Year) -> Bool {
  (every id in @alone { is_friendless(year, id) })
    and (every id in @waiting { is_waiting(year, id) })
    and (every pair in @joined { is_in_breach(year, pair) })
    and (every letter in @overfull { is_overfull(year, letter) })
}

pub fn Flags.update(edit self, before: Snapshot, after: Year) {
  claim @follow(old self, before, after) and @are_true_of(after)

  newly_alone = left_without_friend(before, after).filter(id => not @alone.has(id))
  @alone = (newly_alone + @alone).filter(id => lacks_friend(after, id))
  @waiting = left_waiting(before, after) + @waiting.filter(id => awaits_friend(after, id))

  was_broken = broken_separations(before.year)
  broken = broken_separations(after)
  newly_joined = broken.filter(pair => not was_broken.has(pair))
  @joined = newly_joined + @joined.filter(pair => broken.has(pair))

  overfilled = further_over(before.year, after)
  @overfull = overfull_classes(after).filter(each => overfilled.has(each) or @overfull.has(each))
}

// Returns a line for each kind of harm that's flagged. Its count comes before the names.
pub fn Flags.lines(self, year: Year) -> List<Text> {
  var lines = List<Text>()
  if not @joined.is_empty() {
    pairs = @joined.map(((a, b)) => "{label(year, a)} and {label(year, b)}").join(", ")
    lines.push("{@joined.size.with_noun("pair", "pairs")} to separate (w clears): {pairs}")
  }

  if not @alone.is_empty() {
    lines.push("{@alone.size} to find a friend for (w clears): {names.labels(year, @alone)}")
  }

  if not @waiting.is_empty() {
    lines.push(
      "{@waiting.size} waiting for a friend to arrive (w clears): {names.labels(year, @waiting)}"
    )
  }

  if not @overfull.is_empty() {
    letters = @overfull.map(letter => "{letter}").join(", ")
    lines.push("{@overfull.size} overfull (w clears): {letters}")
  }

  lines
}
