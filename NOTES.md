# Notes

## Open questions
- **What is the team's tolerance?** SPEC.md gives no figure. It's taken to be one number of
  millimeters for the whole book, whatever a circuit's length. A new book starts at 10 mm.
- **Which height difference decides the flow?** It's taken to be the one between the channel's two
  ends, and not a line fitted through all its points.
- **May a circuit that's open or flagged decide the flow?** SPEC.md doesn't say. Its heights may be
  wrong by any amount, so only corrected heights count.
- **Should the book be kept?** SPEC.md names no file. A day's readings shouldn't end with the
  program, so it saves them in the one file that the user names.

## Rules that always hold
1. Every height follows from a known point and my readings. A reading that can't be traced back to
   a known point gets no height.
2. A circuit's corrections are whole millimeters, are spread evenly over the instrument positions,
   and add up to exactly cancel its closing error. So it ends on the known height.
3. A circuit outside the tolerance is flagged, and none of its heights is adjusted.
4. No flow direction is claimed when the height difference is smaller than the tolerance, and water
   is never said to run uphill or along a level bed.
5. No reading that I've entered is lost or changed behind my back. I can undo a slip, and I'm told
   if the book couldn't be saved.
