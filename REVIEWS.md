# Reviews

## 2027-01-09, of e74b096
I ran the built program in a terminal of 80 by 24. I compared drafts with brute force on 1,200 small,
tight year groups, and redrafted about 1,100 of a school's size that were built from a known answer.
I also tried the edges of the limit, 26 classes, 1,040 children, a paste, stray keys in dialogs and during
a draft, odd names and spreadsheets, importing twice, and saved files that were cut short, invalid,
linked or replaced. No draft in the brute-force comparison broke a promise, and nothing panicked.

### Bugs, worst first
**1. Redraft can leave a class overfull when it could be brought down, and even puts a newcomer in it.**
Import this into a new folder, set Largest class to 3, and choose *Redraft*:

    Name,Class,Status,Friends,Apart
    Ann,,,,
    Bo,A,,Ann,Di
    Cy,A,,Bo,
    Di,A,expected,Ann;Cy,
    Ed,A,,Flo,
    Flo,A,,Ed,

- Right: no class is overfull. Moving Ed and Flo to the empty B, and placing Ann there, gives 3 and 3
  and breaks no rule. Bo and Di stay together, but places over the limit outrank that. The ticket says
  that Redraft "brings overfull classes down to the limit", and README.md that it does "where it can".
  It also says that a draft may not be the best possible, but I don't think that excuses this.
- Seen: it moves Bo and Cy to B and places Ann in A. So A has 4 and B has 2, and the preview counts one
  overfull class with the draft. Once that's taken, another Redraft finds "nothing better".

It also happens at a real size. The limit is 25. A has two circles of 13 children, and B two of 12. In a
circle, each child asks only for the next, and the last for the first. Exchanging a 13 for a 12 gives 25
and 25, but Redraft says that it "found nothing better", which reads as if a friendship has to go.

It's rare. A class was needlessly left overfull in 1 of 900 small redrafts, and in 2 of 600 at a
school's size, with classes up to three over and friends in groups of up to 15. When every child asked
for one classmate at random, and classes could be far over, it was 29 of 133.

**2. If the folder is replaced while it's open, changes are lost with no warning.**
Import Ann and Bo into `year4`, and open it. Run `mv year4 old; cp -r old year4`, as restoring a backup
would. Open `year4` in a second window, add Cy, and put Cy in A. In the first window, put Ann in B. Quit
both.

- Right: the second window is refused, or one of them says that the year group has changed or wasn't
  saved. NOTES.md says that a year group "can be open in only one window", and that "what I've typed is
  still there tomorrow, or I'm told that it wasn't saved".
- Seen: both windows open, and both exit with 0 and no warning. Cy is gone from `year.json`.

An import into the replaced folder is lost in the same way. So is a `year.json` that's copied over the
open one: the next change overwrites it.

**3. A valid spreadsheet is refused if it's short and a note has semicolons on several lines.**
Import this late arrival:

    Name,Note
    Ann,"Nut allergy; has an EpiPen
    Shy; sit near the front
    Dad abroad; ring Mum"

- Right: "Added 1 child.", as it says when the note has only its first two lines. It's ordinary CSV, with
  two of README.md's columns.
- Seen: exit code 1, and `nobody was added: line 1: "name,note" isn't one of these columns: …`. Nothing
  is wrong with line 1, so the message gives no way to mend the file.

### For the owner to decide
Each of these follows the rules as they're written, but could hurt.

- **A refused key shifts the rest of the column.** The rows are Ann, Bo (fixed in A), Cy, Di and Ed.
  Typing `ababa` straight down puts Cy in B and Di in A, where A and B were meant, and leaves Ed unplaced.
  The next key replaces the refusal, and no flag stays. Should a refusal be flagged, like a warning?
- **A nameless kept place can take the last seat from an enrolled child.** The limit is 2. A has Ann, and
  B has Bo and Cy. Di, who asks for Bo, is unplaced, and so is a kept place. *Place the unplaced* gives
  the seat to the kept place, since Di would be alone in A. Should enrolled children come first?
- **A child can stay unplaced though there's a way to make room.** In 3 of the 900 small redrafts, the
  best draft placed everyone and this one didn't. The preview names the child as usual.
- **When every class is full, a draft says only that it "found nothing better".** It doesn't say that the
  limit is why, or name who's left out, though the ticket has the preview name them.
- **When every class is overfull, nothing evens them out.** With 31 and 25 children and a limit of 24,
  there's no suggestion and no redraft, since neither class may grow.
- **Importing nameless kept places twice doubles them,** if no named child is in the file to get it
  refused. They count toward the limit, and an import never warns about that.

## 2027-01-09, second review, of e415e9c
The code is the same as above, so I left the draft's search alone, and didn't try those bugs again. I ran
the built program at 80 by 24, and tried Tab and the arrows in both forms, retyping a class, long warnings
with and without a failed save, and about 40 more odd spreadsheets.

These showed nothing wrong:
- With no limit, 80 random year groups got the same swaps, drafts and lists for parents as from 938058f,
  before there was a limit. Their lists and their number of concerns matched a separate count.
- 60 runs of up to 1,500 random keys, clicks and pastes never panicked, and each left a file that loads.
- Resizing each dialog down to 1 by 1, removing every class, signals and a closed terminal during a draft,
  12 imports at once, a file in the oldest layout, and the sheets' date in several time zones.

There's no browser here, so the printed pages are still unseen.

### Bugs, worst first
**1. A space in text that's typed into a form can remove a class, or delete a child.**
Import this, and name the teachers: `m`, Tab, `Ms Lee`, Tab, `Mr Khan`, Enter.

    Name,Class,Fixed
    Ann,A,yes
    Bo,A,
    Cy,B,

- Right: A is Ms Lee's and B is Mr Khan's, since the form says "Tab next field". At the least, typing a
  name removes nothing.
- Seen: the second Tab stops on A's Remove button, as Down does too, and the space presses it. Class A is
  gone, Ann and Bo are unplaced, and Ann is no longer fixed. The title is now "Next yearKhan", which `p`
  prints for parents. The message is "The classes are updated. 2 children are now unplaced."

A child's form does worse, though it takes a slip. Import this, press Enter on Ann, press Tab six times,
which is two past the note, and type `Nut allergy`.

    Name,Class,Apart
    Ann,A,Cy
    Bo,B,
    Cy,B,

- Right: nothing is deleted unless she means it to be, and she's told if it is.
- Seen: the space deletes Ann and her separation, and the form closes. The rest is taken as commands, so
  Bo moves to A, and Cy's list for `r` opens. Both changes are saved. After Esc, the only message is
  "There's no class E.", with no flag and no concern.

In both cases `u` undoes it, but only if she notices before she quits.

**2. Retyping a class with Backspace can part a child from their friend with no warning.**
Import this, and on Ann's row press Backspace and then `b`.

    Name,Class,Status,Friends
    Ann,A,,Bo;Cy
    Bo,A,,
    Cy,,expected,
    Di,B,,

- Right: a warning and a flag that name Ann, as `b` alone gives. Rule 4 in NOTES.md is that "when my move
  leaves someone without a friend, I'm told who". NOTES.md lets the warning wait on an unplaced friend only
  for "a child who has never had a friend in their class", and Ann had Bo two keys ago.
- Seen: "Ann is unplaced.", and then "Ann is in B.", with no warning or flag after either key. She is among
  the concerns, and her row says "0 of 2".

**3. Undoing a redraft can push every row of the table off the screen.**
Import what this prints. At 80 by 24, take a *Redraft*, and press `u`.

    awk 'BEGIN { print "Name,Class,Friends"; for (n = 10; n < 48; n++)
      print "Pupil Long Name " n "," (n % 2 ? "A" : "B") ",Pupil Long Name " (n + 1 - n % 2 * 2) }'

- Right: some children and totals stay in sight, as they do with `n < 50`. NOTES.md says that a warning
  "that would take nearly half of the screen, as after undoing a large redraft, is cut to three rows".
- Seen: the warning takes 11 of the 24 rows, and its flag two more. No child's row and no class's totals
  show, even after moving down or looking at the concerns. `w` brings back two rows. It also happened with
  60 children who had ordinary names and random requests. Nothing is lost.

### For the owner to decide
- **A late list with no Current class column can enter a child twice.** Import Ann Lee of 3A into A, and
  then a file with just `Name,Class` and `Ann Lee,B`. She's on both lists for parents, with no warning or
  concern. Should a blank current class be enough to make a namesake?
- **Nothing offers to separate a pair if one is the other's only friend.** Ann asks only for Bo, they must
  be kept apart, and both are in A. The import accepts that without a word. It's a concern, but `s` and
  *Redraft* find nothing, and don't say why. Should a request for such a child count?
- **A line break in Friends or Apart is read as a space.** That's usually refused. But `Omar` and `Ali` on
  two lines of one cell are taken as Omar Ali, if there is one, and both intended separations are lost.
