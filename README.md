# Excavation Level Book

A surveyor's table for the terminal. It turns staff readings into heights, checks that each circuit
closes, spreads the closing error over the instrument positions, and draws each channel's profile
with the way that it drained.

    stet build
    tmp/main site.json    # created at the first change, and saved as you go

To look around a finished book, with three channels and a flagged circuit:

    cp examples/baray.json tmp/ && tmp/main tmp/baray.json

It needs 80 columns. From 116, the profile is beside the table and not below it.

## A first circuit
Press the key, and then Enter after each field. Lengths are in meters. A blank Point or Channel
takes the suggestion that's shown in it.

| Key | Fields | What it does |
|-|-|-|
| `k` | `BM1`, `20` | BM1 is known to be 20 m high. |
| `b` | `BM1`, `1.500`, blank | The backsight puts the telescope at 21.500. |
| `i` | `A`, `2.100`, `0`, `East` | An intermediate sight on the bed, 0 m along the channel East. |
| `i` | `B`, `2.200`, `40`, blank | Another, 40 m along it. |
| `f` | `BM1`, `1.497`, blank | A foresight on a known point closes the circuit. |

    # Point  Back Inter  Fore  Scope mm Height Corrected Channel
    1 BM1   1.500             21.500 -3 20.000    20.000
    2 A           2.100                 19.400    19.397 East 0 m
    3 B           2.200                 19.300    19.297 East 40 m
    4 BM1               1.497           20.003    20.000
      └ Closing error +3 mm, spread over 1 position.

    Drains → from 0 m to 40 m, falling 100 mm (1 in 400).

To move the instrument, take a foresight on any firm point, and then a backsight on the same one.
`Scope` is the telescope's height, and `mm` is that position's share of the correction. A corrected
height takes its own position's share and all the earlier ones.

An intermediate sight on a known point is a check. If it's out by more than the tolerance, a warning
under its row says so: `Check: 397 mm above the known height.`

To put in a missed reading, select the row that should follow it and press `B`, `I` or `F`. They're like
`b`, `i` and `f`, but add it above the selected row and not at the end.

`t` sets the tolerance, `e` edits a row, `d` deletes one, `u` undoes, `c` shows the next channel,
`?` explains the rest and `q` quits. NOTES.md has the finer rules.

Only corrected heights count for the flow, and the panel counts the channel's other readings. Those of an
open or flagged circuit are drawn as ○. Those with no height, as after a mistyped backsight, can't be drawn:

    1 reading has no height, and is left out of the flow.

## Each side of a point
A channel's two ends speak for all of it. To read off its parts, select a row between them that has a
corrected height. Here the bed falls steadily for 180 m, and its last point, at 200 m, is on silt:

    Drains ← from 200 m to 0 m, falling 20 mm (1 in 10,000).
    Up to 180 m it drains →, falling 180 mm.
    Beyond 180 m it drains ←, falling 200 mm.

Each side is judged as a whole channel is, and its arrow points to its lower end on the plot. One that
falls by less than the tolerance says `Up to 60 m it has no direction.` If the bed rises above a side's
upper end by the tolerance or more, its sentence ends `, but a high point is in the way.`

## A second day, from a peg
A peg is a point that later circuits can start from, close on and check against. Its height is its
row's corrected height, so it follows any change to the readings or the known point behind it. To mark
one, select its foresight and press `p`. Another `p` takes the mark off.

| Key | Fields | What it does |
|-|-|-|
| `k` | `BM1`, `20` | The first day, in a new book. |
| `b` | blank, `1.500`, blank | |
| `f` | `P1`, `1.800`, blank | Out to the peg. |
| `p` | | Marks it. It has no height until its circuit is corrected. |
| `b` | blank, `1.400`, blank | |
| `f` | `BM1`, `1.096`, blank | Back to BM1, which fixes the peg. |
| `b` | `P1`, `1.200`, blank | The second day starts from the peg. |
| `i` | `C`, `1.700`, `80`, `East` | |
| `f` | `P1`, `1.203`, blank | And closes on it. |

    # Point  Back Inter  Fore  Scope mm Height Corrected Channel
    1 BM1   1.500             21.500 -2 20.000    20.000
    2 P1                1.800           19.700    19.698
      └ Peg at 19.698.
    3 P1    1.400             21.100 -2 19.700    19.698
    4 BM1               1.096           20.004    20.000
      └ Closing error +4 mm, spread over 2 positions.
    5 P1    1.200             20.898 +3 19.698    19.698
      └ From the peg in row 2.
    6 C           1.700                 19.198    19.201 East 80 m
    7 P1                1.203           19.695    19.698
      └ Closing error -3 mm, spread over 1 position.

A peg only counts below the end of its own circuit, and only while that circuit is adjusted. Otherwise
it's an ordinary point. Only a foresight can be marked, and a name can't be both a known point and a
peg, or be marked in two rows.

## If the book can't be saved
The screen says NOT SAVED, and the save is tried again. If it still fails when you quit or close the
terminal, the book is copied to a new file in `levelbook-rescue` in your home folder. For
`card/site.json` that's `1-site.json`, or the next number that's free, and it opens like any other
book. The book is printed too, a message names the copy or says that none could be made, and the exit
code is 1.

If you've changed the book, the program looks at its file once more as it ends. If the file has been
removed, the book is saved again. If it has anything else, even a newer book, or can't be read, it's left
alone, and your book is copied and printed as above. A run that changed nothing writes nothing.

Ctrl-C gives up a last save, that look or a copy, if it's slow. No copy is made after that.

## What's proved
### Heights and flow
These hold for every book. They're about the numbers that are worked out, and not how they're drawn.
A known point includes a peg, where it counts as one.
- A peg counts as known exactly when its row has a corrected height and its circuit has ended above,
  and it's known at that height.
- A circuit can only start or close on a height that was entered with `k`, or on the corrected height
  of a peg in an earlier, adjusted circuit. So none vouches for itself, or rests on one that's open or
  flagged.
- Each height follows from a known point and the readings, and a reading that can't be traced back
  to one gets none. Wherever the heights stop, a reason is found.
- A circuit that closes within the tolerance is adjusted, and ends exactly on the known height. Its
  corrections are whole millimeters, each is the even share rounded up or down, and they add up to
  cancel the closing error. No height moves by more than the tolerance.
- A circuit outside the tolerance is flagged. Neither it nor an open one has any corrected height.
- An intermediate sight on a known point fails its check exactly when its corrected height, or else
  its measured one, is further from the known height than the tolerance. The warning's number is that
  difference. One that was measured exactly never fails, and one that was over twice the tolerance
  out always does.
- The heights are always those of the book as it is now.

Only corrected heights count for the flow. So a channel's ends here are its least and greatest
distances that have one, and they may be short of the last points that were read.
- Each of a channel's readings is either a point of its profile, or in the count of those with no height.
- A channel has a direction exactly when all the heights at one end are above all those at the other,
  by at least the tolerance. It's from the higher end to the lower.
- The fall is that of the pair of end readings that falls least, even if it's too small for a
  direction. There's no fall to give exactly when fewer than two distances have a corrected height.
- A direction comes with a warning of a high point exactly when a height is above all those at the
  upper end, by at least the tolerance. The warning is about the highest point.
- A row has two sides exactly when it has a corrected height on a channel's bed, and lies between that
  channel's ends. The sides run from the row's distance to each end, and the three rules above hold for
  each side, taken alone.
- If a side has a direction, any reading at its upper end is above any at its lower end, by at least
  its fall and at least the tolerance.
- If a bed's distances are measured from the other end, the two sides swap. One that has a direction
  turns round, and keeps its fall and any warning. One that has none still has none.

### Changing the book
These hold for every command. Which key runs which command is only tested.
- The book only changes when you finish a dialog, mark or unmark a peg, delete or undo, and a change
  touches only what it names. A dialog that's refused changes nothing, and keeps what was typed.
- No book that's opened, and no change to it, leaves a mark on anything but a foresight, on a known
  point, or on one name twice. Marking or unmarking is refused exactly when it would, and then changes
  nothing and adds no undo.
- Each change adds one undo, which puts the book back. Undoing carries out the latest, and drops it.

### Saving
These are about when a save is tried, and when it's believed. What a save does to the file is only
tested: that it writes the whole book, and never over another program's changes.
- After any change or undo, the book doesn't count as saved until a save of that very book has
  succeeded. Once it's NOT SAVED, it stays so until then. That a failed save leads to NOT SAVED in the
  first place is only tested.
- Once the screen has closed, the book either counts as saved, or is printed with exit code 1.
- A book that was changed only ends as saved if, after all its other saves, the file was read and had
  that book, or was missing and a save of that book then succeeded. That look writes only if the file is
  missing. How the file is read and compared is only tested.
- If the book is unsaved when the screen closes, a save of that very book is tried, unless one under
  way saves it or Ctrl-C gives up. Only the separate steps of this are proved: the screen hands its last
  book over, that book is kept until it's in the file, and the saving doesn't end without trying it,
  except at Ctrl-C. That the steps work together is only tested.
- A copy is tried exactly when the book ends up unsaved and Ctrl-C didn't give up the save or the look
  at the file. That's before the book is printed, and the copy never replaces a file.

The rest of saving is only tested too:
- that a book that's found in its file ends as saved, and that a run that changed nothing writes nothing
- how soon a save starts, and that no older book is written over one that counts as saved
- that no signal ends the program before the book is saved or printed
- that what's printed or copied reads back as the book that was on the screen
- the copy's name, its message, and that it succeeds when the home folder can be written

## What's only tested
- **Two books compared:** that a mark changes nothing in its own circuit or above it, and that raising
  all the known points raises every height and changes no closing error, flag or flow. Generated books
  with pegs are also compared with a plain model.
- **The sides' sentences:** their words and arrows, that they fit at 80 by 24, and that selecting a row
  changes nothing that's said of its whole channel. Generated beds are read back off the screen, and
  compared with a plain model and with the same book measured from the other end.
- **Typing:** reading numbers and names, dropping invisible characters, the suggestions, which row is
  selected, and what change a dialog asks for, such as that an edit keeps its row's mark. Generated
  commands are compared with a plain model of the book, and with the same keys bunched differently in
  time or pressed while saves fail.
- **Drawing:** the table, its warnings and its remarks on pegs, the count of flagged circuits, the
  plot, the gradient, the panel's two counts of what's left out, Saving…, NOT SAVED and all the wording.
  Generated circuits are read back off the screen and added up.
- **The file:** loading, saving and copying to the home folder, with kills, power cuts, signals, a
  closed terminal, a full, slow, hung or failing disk, changes by hand and several programs running.
- **Size:** books of 100,000 readings, one with a chain of 25,000 pegs and one with 99,998 points on
  a bed, are run through the built program.

## What's checked as it runs
Overflow, that a row exists before it's changed, and the limits on lengths and names. The proofs say
nothing of a command that fails such a check. On the screen, that key is dropped with a message.

## Limits
A circuit that closes doesn't vouch for its intermediate sights, which are no part of its error. Each
circuit is judged by itself, so errors that are within the tolerance can add up along a chain of pegs.

A kill or a power cut while the screen says Saving… can lose the changes that are being saved.
So can one while it says NOT SAVED. Closing the terminal then loses them only if the last try fails
and no copy can be made. A disk that hangs hasn't failed, so it's waited for, and no copy is made.

The file isn't watched between saves. If it's removed or replaced, the screen says nothing until the next
change, and otherwise that's only found as the program ends. A kill or a power cut before then loses what
the file no longer has.

Alt keys don't go by words in a field. A terminal sends Alt and a letter as Esc and that letter, and
they're read as those two keys, so Alt-F cancels the dialog and starts a foresight.

If `d`, `p` or `u` arrives together with Esc, only the Esc counts, so that Alt-D can't delete a row.
Press the letter again. Keys also arrive together if they've had to wait for a slow disk, which they
do for one step of a save: the rename that puts the new file in place.

If Esc, then `[`, `]`, `_`, `O` or `P`, and then another key all arrive together, they can be taken
for one of the terminal's own codes, such as an arrow's.
