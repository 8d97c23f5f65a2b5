# Notes

## Open questions about the spec
- If a backup replaces changes that an open window has already saved, and I change nothing more, should
  `q` tell me? Today it quits as usual, since it has nothing to save and I restored the backup myself.

## Rules that must always hold
1. Each child is in exactly one class, or is visibly unplaced.
2. A suggested swap or a draft never joins children who must be separated.
3. A suggested swap or a draft never takes away anyone's only requested friend, or their only one
   who's enrolled.
4. When my move leaves someone without a friend, I'm told who, however quickly I type on, and
   even if I make it in two steps.
5. Lists for parents never include friendship choices, support needs, staff notes, genders or who is
   fixed.
6. What I've typed, in any window, is still there tomorrow, or I'm told that it wasn't saved. No window
   or import saves over a year group that differs from what it last read or saved. README.md has the limits.
7. No edit, swap, draft or import drops a request or a separation that it isn't about.
8. Each enrolled child with a class is on that class's list for parents, once, and on no other.
9. Every broken separation, and every placed child with none of the friends that they asked for, is
   among the concerns and on the staff sheet.
10. Entering a separation or a request, however often and from either row, never removes one.
11. Every waiting child is among the concerns and on the staff sheet, and I'm told when my change
    leaves someone waiting who had an enrolled friend. A child is *waiting* when they have requested
    friends in their class, and all of those are only expected. Their own status doesn't matter.
12. No draft or suggestion moves a fixed child, or a kept place that has a class.
13. A draft never unplaces anyone, or places a child who has left. *Place the unplaced* moves nobody
    who has a class.
14. Taking a draft makes just the moves that it showed, and one `u` undoes them all.
15. No draft or suggestion makes a class overfull, or makes an overfull class larger. A class is
    *overfull* when its size, kept places included, is above the year group's limit.
16. Every overfull class is among the concerns and on the staff sheet.
17. Text that I type into a form never removes a class or deletes a child.

## Other rules
- A new folder starts with classes A and B. There can be 26, one for each letter.
- The registrar may make any move herself, even one that breaks a separation, unless the child is
  fixed. She's warned, and it stays among the concerns.
- The limit is written in the digits 0 to 9, with no sign. While it's refused, nothing else in its
  form is saved either.
- A change warns about each class that it leaves further over the limit, even if the change is to the
  limit itself. A class that's still overfull, but no more so, isn't named again. An import doesn't warn.
- Overfull classes come first among the concerns.
- Anyone with a class can be fixed, even a kept place. `!` stays on the row. Typing a fixed child's own
  class goes on to the next child as usual.
- A request goes one way, and a separation both ways. A child who asked for nobody is never a concern
  for lacking a friend.
- In the lists for `r` and `x`, Enter on a name that's ticked, or Ctrl-R on one that isn't, closes the
  list, says so and leaves nothing to undo.
- A child who has never had a friend in their class is warned about only once all those they asked
  for are placed or have left. They're among the concerns as soon as they're placed.
- Removing the request for a child's last friend in their class warns too, even by undo. A child who
  is made unplaced isn't named as having lost a friend, though those they leave behind are.
- A child who was unplaced by Backspace, or Delete, since the table was opened has their next class judged
  against the friends that they had just before that, even if a draft gives it to them. Undoing that
  class means that the one after is judged in the same way.
- A waiting child doesn't count under Alone. Their concern comes after those with no requested
  friend. There's no warning if they had no friend in their class just before the change, or before that
  Backspace.
- A warning stays until the next message replaces it. The list of swaps repeats every message,
  along with any failure to save, since that list can cover them. Undo there reaches earlier edits too.
- A warning that would take nearly half of the screen, as after undoing a large redraft, is cut to three
  rows and points to the concerns, which name everyone.
- Those whom a warning named stay flagged at the foot of the table until the harm is mended, `w` is
  pressed or the session ends. Each kind of harm has a count and two rows of names, the latest first.
  A flag for waiting counts as mended once the child is no longer waiting, for whatever reason.
  A class is flagged in the same way, until it's no longer overfull.
- A suggestion exchanges two children, or moves one, since an exchange can't even out sizes. It never
  moves a kept place, and never places an unplaced child.
- A suggestion never widens the gap between its two classes in any of the five counts. It has to
  narrow one, separate a pair or give someone a friend. Giving a waiting child an enrolled friend
  counts as that too.
- A suggestion or a draft may exchange one requested friend for another, but never an enrolled one for
  one who's only expected, unless the child has another who's enrolled. It never leaves a waiting
  child alone.
- Up to six are offered, with no child in two. Separating a pair ranks first, then narrowing the
  gaps, and then finding friends.
- The five counts to balance are size, language support, high support, girls and boys. A child with no
  gender is neither. A kept place counts like any child, but is on no list for parents until the child
  is marked as enrolled.
- Classes are uneven when two differ by more than one in any of those five counts.
- A draft's limits, and whom it counts as moved, go by the classes as they stand before it. So a pair
  who are already together may stay together, in any class.
- No move of one child, or exchange of two, within a draft's limits improves it. That includes
  exchanging a child whom it places for one whom it leaves unplaced, and giving that place to a child
  from an overfull class.
- A class stays overfull if *Redraft* could only bring it down by breaking a rule above, such as by
  unplacing a child.
- A draft that would place and move nobody, as when every class is full, says that it found nothing
  better, and has no preview.
- Keys that are typed while a draft is being made never take it.
- A child who leaves gives up their place, and stays on record with the requests that name them.
  Deleting a record erases those requests and its separations too.
- Removing a class makes its children unplaced.
- Two children can share a name only if their current classes differ. Case doesn't count, and
  invisible marks, such as those for direction, are dropped from whatever is typed or imported.
- Sheets can be printed while children are unplaced, with a warning that they're on no list.
- Undo goes back 500 changes, and not past the start of the session. It warns like any other move.
- After a failed save, `q` is refused and the save is tried again every two seconds. Once it
  succeeds, every message about the failure goes, without a key. Ctrl-C still quits, with exit code 1
  if the changes are lost.
- A folder can be open in only one window, though a copy that takes its name can be opened too. Its data
  and the staff sheet can be read only by the user who saved them.
- An import only adds children, along with any classes that it names. It refuses an unknown column,
  and a row with more or fewer cells than the heading.
- If even a name with its current class could mean two children, the import's refusal numbers them, as
  in `Ali of 3A #2`, in the order that they were added. A semicolon there is written as a comma.
