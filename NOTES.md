# Notes

## Rules that must always hold
README.md says what *waiting*, *fixed* and *overfull* mean.

1. Each child is in exactly one class, or is visibly unplaced.
2. No suggested swap or draft joins children who must be separated, or takes away anyone's only
   requested friend, or their only one who's enrolled. None makes a class overfull, or an overfull class
   larger. None moves a fixed child, or a kept place that has a class.
3. A draft never unplaces anyone, or places a child who has left. *Place the unplaced* moves nobody
   who has a class.
4. Taking a draft makes just the moves that it showed, and one `u` undoes them all.
5. When my change leaves someone without a friend, or leaves someone waiting who had an enrolled
   friend, I'm told who, however quickly I type on, and even if I make it in two steps.
6. Every overfull class, broken separation, waiting child, and placed child with none of the friends that
   they asked for is among the concerns and on the staff sheet.
7. Each enrolled child with a class is on that class's list for parents, once, and on no other.
8. Lists for parents never include friendship choices, support needs, staff notes, genders or who is
   fixed.
9. What I've typed, in any window, is still there tomorrow, or I'm told that it wasn't saved. No window
   or import saves over a year group that differs from what it last read or saved. README.md gives the
   exceptions, under "Known limits".
10. No edit, swap, draft or import drops a request or a separation that it isn't about. Entering one,
    however often and from either row, never removes one.
11. Text that I type into a form never removes a class or deletes a child.

## Other rules
These are the ones that neither SPEC.md nor README.md gives.

### Classes and children
- A new folder starts with classes A and B. There can be 26, one for each letter. Removing a class makes
  its children unplaced.
- The limit is written in the digits 0 to 9, with no sign. While it's refused, nothing else in its
  form is saved either.
- The registrar may make any move herself, even one that breaks a separation, unless the child is fixed.
- Anyone with a class can be fixed, even a kept place. After `!`, the cursor stays on that row.
- A request goes one way, and a separation both ways.
- In the lists for `r` and `x`, Enter on a name that's ticked, or Ctrl-R on one that isn't, closes the
  list, says so and leaves nothing to undo.
- A child who leaves gives up their place, and stays on record with the requests that name them.
  Deleting a record erases those requests and its separations too.
- Two children can share a name only if their current classes differ. Case doesn't count, and
  invisible marks, such as those for direction, are dropped from whatever is typed or imported.
- Undo goes back 500 changes, and not past the start of the session. In the list of swaps, it reaches
  earlier edits too.

### Concerns
- Overfull classes come first, and waiting children come after those with no requested friend.
- A child can be waiting whatever their own status, and doesn't count under Alone. A child who asked for
  nobody is never a concern for lacking a friend.
- Classes are uneven when two differ by more than one in any of the five counts. A child with no gender
  counts as neither a girl nor a boy.

### Warnings and flags
- A child who has never had a friend in their class is warned about only once all those they asked
  for are placed or have left. They're among the concerns as soon as they're placed.
- Removing the request for a child's last friend in their class warns too. A child who is made unplaced
  isn't named as having lost a friend, though those they leave behind are.
- A child who is left waiting is warned about only if they had an enrolled friend in their class.
- Delete does what Backspace does. The child's next class is judged against the friends that they had even
  if a draft gives it to them. If that class is undone, the one after is judged in the same way.
- A warning stays until the next message replaces it. The list of swaps repeats every message,
  along with any failure to save, since that list can cover them.
- A warning that would take nearly half of the screen, as after undoing a large redraft, is cut to three
  rows and points to the concerns, which name everyone.
- Each kind of flag has a count and two rows of names, the latest children first. A flag for waiting ends
  once the child is no longer waiting, for whatever reason. No flag outlasts the session.

### Suggestions and drafts
- A suggestion exchanges two children, or moves one, since an exchange can't even out sizes. It never
  places an unplaced child.
- A suggestion never widens the gap between its two classes in any of the five counts. It has to
  narrow one, separate a pair or give someone a friend. Giving a waiting child an enrolled friend
  counts as that too.
- Up to six are offered, with no child in two. Separating a pair ranks first, then narrowing the
  gaps, and then finding friends.
- A suggestion or a draft may exchange one requested friend for another, so long as it keeps rule 2.
- A draft's promises, and whom it counts as moved, go by the classes as they stand before it. So a pair
  who are already together may stay together, in any class.
- The exchanges that can't improve a draft include that of a child whom it places for one whom it leaves
  unplaced. Nor can giving that place to a child from an overfull class improve it.
- A draft that would place and move nobody has no preview. Keys that are typed while a draft is being made
  never take it.

### Saving, printing and importing
- After a failed save, `q` is refused and the save is tried again every two seconds. Once it
  succeeds, every message about the failure goes, without a key. Ctrl-C still quits, with exit code 1
  if the changes are lost.
- A folder can be open in only one window, though a copy that takes its name can be opened too. Its data
  and the staff sheet can be read only by the user who saved them.
- Sheets can be printed while children are unplaced, with a warning if an enrolled child is on no list.
- An import only adds children, along with any classes that it names. It refuses an unknown column,
  and a row with more or fewer cells than the heading.
- If even a name with its current class could mean two children, the import's refusal numbers them, as
  in `Ali of 3A #2`, in the order that they were added. A semicolon there is written as a comma.
