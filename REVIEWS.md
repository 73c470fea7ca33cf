# Reviews

## 2027-01-07, at 9aab873
Two small bugs, in neither of which a height, a correction or a flow is wrong.

### What I tried
All of it was on the built program, in a real terminal.
- **Numbers:** 45 generated books with pegs, ties, repeated and negative distances, broken circuits and
  errors at the tolerance. For each of their 792 rows, the corrected height, the flow and the two sides
  on the screen agreed with a model of my own, at 80 and 116 columns.
- **Typing:** odd numbers, pastes, names in Khmer and other scripts or with control characters, Esc
  together with some 20 other keys, 60 random runs of keys both bunched and apart, and screens from 2 by
  2 to 300 by 100.
- **The file:** cut short, doubled, nested, with unknown fields, reached through links, and replaced or
  removed while in use. Also two programs at once, a folder that goes and comes back, and closing the
  terminal while a save fails, with and without Ctrl-Z.
- **Size:** 100,000 readings on one bed or on as many channels, 20,000 known points, and names of 100,000
  letters. Each opened within half a second, and the slowest change was saved in 1.5 s.

### Bugs
1. **While a save fails, the same keys delete a different row if they're bunched.**
   - Input: at 80 by 24, open a book with a backsight on BM1, 60 intermediates of 2.000 at East 0 m, 1 m
     and so on, and a foresight on BM1. Make its saves fail, by adding a space to the file from outside.
     Then press `t`, `5`, Enter, Page Up and `d`.
   - Right: the same row goes however the keys are timed, by rule 7 in NOTES.md, whose exceptions are
     all about Esc.
   - Seen: with a pause of 0.3 s before Page Up and before `d`, "Row 56 deleted." With all the keys
     together, "Row 55 deleted." If the save works, it's row 55 both ways. It only catches someone who
     types ahead of the screen, and `u` brings the row back.
2. **A file that lists a known point twice, at the same height, is refused.**
   - Input: `{"known_heights_mm": {"BM1": 20000, "BM1": 20000}}`, as when two days' books are joined by
     hand.
   - Right: it opens. NOTES.md says "If the heights agree, the point is known once." It does open if the
     second name is `"BM1 "`.
   - Seen: `can't open the book: "known_heights_mm.*": appears twice`, and exit code 1. The message
     doesn't say which point. The file is left alone.

### For the owner to decide
These keep to the rules as they're written, but could hurt. I saw each one.
1. **The panel doesn't say that readings with no height were left out.** East is 19.500 at 0 m and
   19.520 at 20 m. A second day, from a peg, finds 19.200 at 200 m, and it "Drains →". Unmark the peg, and
   it "Drains ← from 20 m to 0 m". There's no ○ line, as there would be for an open or flagged circuit,
   and nothing in the heading. The only sign is at those rows, which may be off the screen.
2. **A file that's removed or replaced after the last change isn't noticed.** Enter a reading, let it
   save, and put an older copy of the file back. The screen gives no warning, `q` exits with 0, no copy is
   made, and the reading is gone.
3. **Names that look the same can be two channels.** `Préah` with é as one character or as two, and
   `Sra Srang` with a space or a no-break space, each split a bed. The first part drained ←, where the whole
   drains →.
4. **Errors add up along a chain of pegs.** Three circuits in a chain, each closing at 10 mm, made a level
   bed read "Drains → from 0 m to 100 m, falling 15 mm", with no warning.
5. **Nothing checks an intermediate sight on the bed.** One reading of 2.980 for 1.980 turned a channel
   round, in a circuit that closes exactly.
6. **Alt keys in a dialog throw away what was typed.** Alt-Backspace cancels it, Alt-B swaps a foresight
   for a new backsight, and Alt-Q quits. Esc, `[` or `O`, and `f` all together leave the old dialog open, so
   the foresight that's typed next is entered as an intermediate sight.
7. **A kill while the screen says NOT SAVED loses the changes.** The copy in the home folder is only made
   at the end, even if the save has been failing all day.
