# Notes

## Open questions
- If the last save is refused, but another program has put an equal book in the file, laid out in its own
  way, should that count as saved? For now it doesn't: the book is copied and printed, with exit code 1.

## Rules that always hold
1. Every height follows from a known point and my readings, and passes through a peg only at that
   peg's corrected height. A reading that can't be traced back to a known point gets no height. No
   circuit vouches for itself, or rests on one that's open or flagged.
2. A circuit's corrections are whole millimeters, are spread evenly over the instrument positions,
   and add up to exactly cancel its closing error. So it ends on the known height.
3. A circuit outside the tolerance is flagged, and none of its heights is adjusted.
4. No flow direction is claimed when the height difference is smaller than the tolerance, and water
   is never said to run uphill or along a level bed.
5. No reading that I've entered is lost or changed behind my back. I can undo a slip, and I'm told
   if the book couldn't be saved.
6. Names that differ only by invisible characters are one name.
7. The same keys make the same book however they're bunched in time, apart from `d`, `p` and `u`
   straight after Esc. The other exception is Esc, then `[`, `]`, `_`, `O` or `P`, and then a third
   key, all together, which can be one of a terminal's own codes and are then read that way.
8. When a last save fails and my home folder can be written, the whole book is left in a file there,
   and no other file is harmed.
9. If the book is unsaved when the screen closes, a save of that very book is tried, unless one under
   way saves it or Ctrl-C gives up.
10. Only a foresight is marked as a peg. No name is both a known point and a peg, or is marked in two
    rows.
11. Marking or unmarking a peg changes no height or closing error in its own circuit, or above it.
12. Raising all the known points by one amount raises every height by that amount, and changes no
    closing error, flag or flow.
13. Selecting a row changes nothing in the book, or in what the panel says of that row's whole channel.
14. Measuring a channel's distances from the other end swaps the two sides of a point and turns their
    arrows round, and changes no fall.
15. If I changed the book, then as the program ends it's in its file, or I'm told that it isn't.
16. Every reading on a channel's bed either counts for its flow, or is counted in its panel as left out.
17. The same keys select the same row and make the same book, whatever becomes of its saves. Rule 7's
    exceptions apply here too.

## Other rules
- The tolerance is one number of millimeters for the whole book, whatever a circuit's length. A new
  book starts at 10 mm.
- The closing error is the measured height less the known one. An error of exactly the tolerance is
  adjusted, and a fall of exactly the tolerance has a direction.
- A circuit starts at every backsight on a known point, and closes at a foresight on any known
  point. An intermediate sight on one closes nothing.
- An intermediate sight on a known point is a check. If its corrected height, or else its measured
  one, differs from the known height by more than the tolerance, a warning under its row says by how
  much, above any other remark. A row with no height gets none. It changes no height, flag or flow.
- A corrected point doesn't become a known one by itself. To start a circuit there, mark its
  foresight as a peg with `p`, or enter it with `k`.
- `p` puts a mark on or takes it off, as one change. The mark stays with its row, even if that's edited
  to another name, and goes when the row is deleted.
- A `p`, a `k` or an edit that would break rule 10 is refused with the reason. A file that breaks it,
  once its names are cleaned, is invalid, and the message names the point.
- A peg's height is its row's corrected height, as the book is now. Below the end of that row's
  circuit it counts as a known point, for starting, closing and checking, and its name is bold like
  one. Anywhere else, and everywhere while it has no corrected height, it's an ordinary point.
- Pegs aren't listed among the known points, or counted when a blank Point is filled in.
- A marked row says its peg's height or that it has none, and a backsight that starts a circuit from a
  peg names that peg's row. Those go above any other remark.
- A backsight on a peg that's marked above it and isn't corrected says so, where it would otherwise
  say that it must be on a known point or the last foresight's.
- In the file, a marked reading has `"peg": true`, and nothing is written for the others.
- A row that's out of order is kept, and says what's wrong. It leaves its circuit open, and there
  are no heights until the next backsight on a known point.
- Names are matched exactly, with their case and the spaces inside them, once the spaces around them
  and the invisible characters anywhere in them are dropped. Invisible means what Unicode calls
  default-ignorable. That goes for a file's names too. A file that then has a blank name, or gives one
  point two heights, is invalid. If the heights agree, the point is known once.
- A staff reading needs a decimal point, so that 1250 isn't taken for meters. It may be negative, for
  a staff that's held upside down. A length that's finer than a millimeter, or beyond 1,000 km, is
  refused.
- A blank Point is only filled in for a backsight: with the foresight's point just above it, or else
  the only known one. A blank Channel is the nearest one above.
- Enter or a click on a dialog's row of sights goes on to Point, and what's typed stays. A click on a kind
  picks it too.
- A channel's two ends decide its flow, and not a line fitted through all its points.
- Only corrected heights count for the flow. Those of an open or flagged circuit may be wrong by any
  amount.
- A channel's ends are its least and greatest distances that have a corrected height. If an end was
  read more than once, the fall is that of the pair of readings that falls least.
- If the bed between the ends is above the upper one by the tolerance or more, the direction comes
  with a warning. Only corrected heights count, the upper end's highest reading is the one that's
  used, and with a tolerance of 0 it takes 1 mm.
- The count of a channel's readings that have no height goes below its other sentences, including the
  one with ○. It's there with a direction or without, unless it's 0.
- If the selected row is on a channel's bed, has a corrected height and lies between that channel's
  ends, the panel says how the bed runs up to its distance, and beyond it. Those two sentences go below
  the others, and above the plot. A row at an end's distance gets neither.
- Each side is judged as a channel would be, with the selected distance as one of its ends. So every
  corrected reading at that distance counts for both sides, whichever is selected. A side that would
  get the warning ends "but a high point is in the way".
- At 80 by 24, every sentence is shown whole and the plot is still drawn. Below the table, the panel
  only grows when they wouldn't otherwise fit. On a shorter screen, it stops growing when the
  table is down to two lines, so the plot goes first, and then the last sentences.
- The profile is that of the selected row's channel, or else the nearest one above. It's drawn at
  least five tolerances tall, so that noise doesn't look like a slope.
- Page Up and Page Down go to the furthest row that fits in the table together with the selected one,
  or else to the next row. The table is measured as it would be without NOT SAVED.
- The table cuts names before numbers: a channel's first, and then a point's, from 12 columns down
  to 5. A number that still doesn't fit ends in an ellipsis.
- Esc and a key that arrive together are those two keys, in a dialog, the help or the table. With `d`,
  `p` or `u`, only the Esc counts. Together means within 50 ms, or while the screen is held up.
- Undo goes back as far as the start of this run.
- The book is saved in the file that the user names.
- A file that isn't a valid book is refused and left alone. One that another program has changed
  since it was opened isn't saved over, unless it's now a book that this run was trying to save.
- A save starts at each change, and the screen says Saving… until the file has the book that's shown.
  Keys work meanwhile.
- While a save is failing, the screen says NOT SAVED and it's tried again every 3 seconds. If it
  still fails at the end, the book is printed as JSON and the exit code is 1.
- If a run has changed the book and it counts as saved, the file is looked at once more at the end. Any
  finished dialog, mark or delete is a change, even if it's undone. The file has the book if it would
  open as that book, however it's laid out. If it's missing, the book is saved again. Anything else, or a
  file that can't be read, is left alone and counts as a failed last save.
- Before the book is printed, a last save that fails is copied to `levelbook-rescue` in the folder that
  HOME names, however the program was told to stop. For `card/site.json` it's `1-site.json`, or the lowest
  number whose name nothing has. The message names the copy, or says that none could be made.
- That folder is made if need be, but a missing home folder isn't, and nothing else is written. A
  name that would pass 255 bytes loses its start, and a path with no name counts as `book.json`.
- Once the screen has closed, the program waits for the last save, the look at the file and then any
  copy, and says so after a second of each. Ctrl-C then gives it up, and the book is printed with exit
  code 1. SIGTERM, SIGHUP and SIGQUIT don't. A save or a look that was given up makes no copy.
