# Notes

## Rules that always hold
1. Every height follows from a known point and my readings, and passes through a peg only at that
   peg's corrected height. A reading that can't be traced back to a known point gets no height. No
   circuit vouches for itself, or rests on one that's open or flagged.
2. A circuit's corrections are whole millimeters, are spread evenly over the instrument positions,
   and add up to exactly cancel its closing error. So it ends on the known height. A circuit outside
   the tolerance is flagged instead, and none of its heights is adjusted.
3. Raising all the known points by one amount raises every height by that amount, and changes no
   closing error, flag or flow.
4. Only a foresight is marked as a peg. No name is both a known point and a peg, or is marked in two
   rows.
5. Marking or unmarking a peg changes no height or closing error in its own circuit, or above it.
6. No flow direction is claimed when the height difference is smaller than the tolerance, and water
   is never said to run uphill or along a level bed.
7. Every reading on a channel's bed either counts for its flow, or is counted in its panel as left out.
8. Measuring a channel's distances from the other end swaps the two sides of a point and turns their
   arrows round, and changes no fall.
9. Selecting a row changes nothing in the book, or in what the panel says of that row's whole channel.
10. Names that differ only by invisible characters are one name.
11. The same keys select the same row and make the same book, however they're bunched in time and
    whatever becomes of the saves. One exception is `d`, `p` or `u` straight after Esc. The other is
    Esc, then `[`, `]`, `_`, `O` or `P`, and then a third key, all together, which can be one of a
    terminal's own codes and are then read that way.
12. No reading that I've entered is lost or changed behind my back, and I can undo a slip.
13. If I changed the book, then as the program ends it's in its file, or I'm told that it isn't. If it's
    unsaved when the screen closes, a save of that very book is tried, unless one under way saves it
    or Ctrl-C gives up. If that fails and my home folder can be written, the whole book is left in a
    file there, and no other file is harmed.

## Other rules
### Circuits and pegs
- The tolerance is one number of millimeters for the whole book, whatever a circuit's length. A new
  book starts at 10 mm.
- The closing error is the measured height less the known one. An error of exactly the tolerance is
  adjusted, and a fall of exactly the tolerance has a direction.
- A circuit starts at every backsight on a known point, and closes at a foresight on any known
  point. An intermediate sight on one closes nothing.
- A check goes by its corrected height, or else its measured one. A row with no height isn't checked.
- A row that's out of order is kept, and says what's wrong. It leaves its circuit open, and there
  are no heights until the next backsight on a known point. If it's a backsight on a peg that's marked
  above it and isn't corrected, it says that instead.
- `p` is one change. The mark stays with its row, even if that's edited to another name, and goes when
  the row is deleted.
- A `p`, a `k` or an edit that would break rule 4 is refused with the reason.

### Channels
- A channel's ends are its least and greatest distances that have a corrected height. If an end was
  read more than once, the fall is that of the pair of readings that falls least.
- The warning of a high point goes by corrected heights, and by the upper end's highest reading. With a
  tolerance of 0 it takes 1 mm.
- Every corrected reading at the selected distance counts for both sides, whichever is selected. A row at
  an end's distance has no sides.

### Typing
- Names are matched exactly, with their case and the spaces inside them, once the spaces around them
  and the invisible characters anywhere in them are dropped. Invisible means what Unicode calls
  default-ignorable. A file's names are cleaned in the same way.
- A staff reading needs a decimal point, so that 1250 isn't taken for meters. It may be negative, for
  a staff that's held upside down. A length that's finer than a millimeter, or beyond 1,000 km, is
  refused.
- A blank Point is only filled in for a backsight: with the foresight's point just above it, or else
  the only point that was entered with `k`. A blank Channel is the nearest one above.
- Enter or a click on a dialog's row of sights goes on to Point, and what's typed stays. A click on a kind
  picks it too.
- Esc and a key that arrive together are those two keys, in a dialog, the help or the table, apart from
  rule 11's exceptions. Together means within 50 ms, or while the screen is held up.
- Page Up and Page Down go to the furthest row that fits in the table together with the selected one,
  or else to the next row. The table is measured as it would be without NOT SAVED.
- Undo goes back as far as the start of this run.

### The screen
- A point's name is bold in the rows where it counts as known, as a peg's may.
- Under a row, a remark on a peg comes first, then a check's warning, and then any other. A marked row
  that has no corrected height says so.
- The table cuts names before numbers: a channel's first, and then a point's, from 12 columns down
  to 5. A number that still doesn't fit ends in an ellipsis.
- The profile is that of the selected row's channel, or else the nearest one above. It's drawn at
  least five tolerances tall, so that noise doesn't look like a slope.
- Above the plot, the panel gives the flow, any high point, the count with ○, the count of readings with
  no height, and the two sides, in that order. A count is there with a direction or without, unless it's 0.
- At 80 by 24, every sentence is shown whole and the plot is still drawn. Below the table, the panel
  only grows when they wouldn't otherwise fit. On a shorter screen, it stops growing when the
  table is down to two lines, so the plot goes first, and then the last sentences.

### The file
- A marked reading has `"peg": true`, and the others have no such field.
- A file that isn't a valid book is refused and left alone. That includes one that, once its names are
  cleaned, has a blank name, gives a point two heights or breaks rule 4. For the last two, the message
  names the point.
- A file that spells a known point's name the same way twice is refused, even if the heights agree. Two
  spellings that only become one name as they're cleaned are one known point, if their heights agree.
- A save starts at each change, and keys work meanwhile. One that fails is tried again every 3 seconds.
- A file that another program has changed since it was opened isn't saved over, unless it's now, byte for
  byte, one that this run was trying to save. So an equal book in another layout fails a save, even the
  last.
- The last look is only for a book that counts as saved, in a run that changed it. Any finished dialog,
  mark or delete is a change, even if it's undone. For that look, the file has the book if it would open as
  that book, however it's laid out.
- The copy goes in the folder that HOME names, under the lowest number whose name nothing has.
  `levelbook-rescue` is made if need be, but a missing home folder isn't, and nothing else is written. A
  name that would pass 255 bytes loses its start, and a path with no name counts as `book.json`.
- The program says that it's still saving after a second of the last save, of the look or of the copy.
  SIGTERM, SIGHUP and SIGQUIT don't give those up.
