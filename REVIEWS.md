# Reviews

## 2027-01-07, at 9aab873
Two small bugs, in neither of which a height, a correction or a flow is wrong.

### What I tried
All of it was on the built program, in a real terminal.
- **Numbers:** 45 generated books with pegs, ties, repeated and negative distances, broken circuits and
  errors at the tolerance. For each of their 792 rows, the corrected height, the flow and the two sides
  on the screen agreed with a model of my own, at 80 and 116 columns.
- **Typing:** odd numbers, pastes, names in Khmer and other scripts or with control characters, Esc
  together with some 20 other keys, 60 random runs of keys both bunched and apart, and screens from 2 by
  2 to 300 by 100.
- **The file:** cut short, doubled, nested, with unknown fields, reached through links, and replaced or
  removed while in use. Also two programs at once, a folder that goes and comes back, and closing the
  terminal while a save fails, with and without Ctrl-Z.
- **Size:** 100,000 readings on one bed or on as many channels, 20,000 known points, and names of 100,000
  letters. Each opened within half a second, and the slowest change was saved in 1.5 s.

### Bugs
1. **While a save fails, the same keys delete a different row if they're bunched.**
   - Input: at 80 by 24, open a book with a backsight on BM1, 60 intermediates of 2.000 at East 0 m, 1 m
     and so on, and a foresight on BM1. Make its saves fail, by adding a space to the file from outside.
     Then press `t`, `5`, Enter, Page Up and `d`.
   - Right: the same row goes however the keys are timed, by rule 7 in NOTES.md, whose exceptions are
     all about Esc.
   - Seen: with a pause of 0.3 s before Page Up and before `d`, "Row 56 deleted." With all the keys
     together, "Row 55 deleted." If the save works, it's row 55 both ways. It only catches someone who
     types ahead of the screen, and `u` brings the row back.
2. **A file that lists a known point twice, at the same height, is refused.**
   - Input: `{"known_heights_mm": {"BM1": 20000, "BM1": 20000}}`, as when two days' books are joined by
     hand.
   - Right: it opens. NOTES.md says "If the heights agree, the point is known once." It does open if the
     second name is `"BM1 "`.
   - Seen: `can't open the book: "known_heights_mm.*": appears twice`, and exit code 1. The message
     doesn't say which point. The file is left alone.

### For the owner to decide
These keep to the rules as they're written, but could hurt. I saw each one.
1. **The panel doesn't say that readings with no height were left out.** East is 19.500 at 0 m and
   19.520 at 20 m. A second day, from a peg, finds 19.200 at 200 m, and it "Drains →". Unmark the peg, and
   it "Drains ← from 20 m to 0 m". There's no ○ line, as there would be for an open or flagged circuit,
   and nothing in the heading. The only sign is at those rows, which may be off the screen.
2. **A file that's removed or replaced after the last change isn't noticed.** Enter a reading, let it
   save, and put an older copy of the file back. The screen gives no warning, `q` exits with 0, no copy is
   made, and the reading is gone.
3. **Names that look the same can be two channels.** `Préah` with é as one character or as two, and
   `Sra Srang` with a space or a no-break space, each split a bed. The first part drained ←, where the whole
   drains →.
4. **Errors add up along a chain of pegs.** Three circuits in a chain, each closing at 10 mm, made a level
   bed read "Drains → from 0 m to 100 m, falling 15 mm", with no warning.
5. **Nothing checks an intermediate sight on the bed.** One reading of 2.980 for 1.980 turned a channel
   round, in a circuit that closes exactly.
6. **Alt keys in a dialog throw away what was typed.** Alt-Backspace cancels it, Alt-B swaps a foresight
   for a new backsight, and Alt-Q quits. Esc, `[` or `O`, and `f` all together leave the old dialog open, so
   the foresight that's typed next is entered as an intermediate sight.
7. **A kill while the screen says NOT SAVED loses the changes.** The copy in the home folder is only made
   at the end, even if the save has been failing all day.

## 2027-01-07, at 7e9e54a
Three small bugs, all in the help and the dialogs. None makes a height or a flow wrong, or loses a
reading that was entered. The code hasn't changed since the review above, so its findings stand.

### What I tried
I looked where that review didn't, on the built program in a real terminal.
- **The mouse, and editing:** clicks, the wheel, resizing with a dialog open, changing a row's kind of
  sight, and emptying the book and undoing that. 200 random runs of clicks, paging, pastes and editing
  keys each made the same book bunched as apart. Alt-D deleted nothing in 2,000 tries on a busy screen.
- **Names:** scrolling through Khmer, Thai, Chinese and emoji left every number right. A name with a tab,
  a line break or a NUL survives an edit of its row.
- **Paths and files:** names of 255 bytes, with a leading dash or not in UTF-8, a pipe, hard and dangling
  links, and a folder or link swapped while in use. Also an empty file, a byte-order mark, UTF-16, and
  limits on file size and open files. After each of eight kills during or just after a save of 100,000
  readings, the file had a whole book.
- **The copy:** HOME relative, empty or a link, and `levelbook-rescue` as a link.
- **Not tried:** a file or folder that the user may not write, since I could only run as root.

### Bugs
1. **The help hides NOT SAVED if the book's path is long.**
   - Input: at 80 by 24, open `media/surveyor/SDCARD/west-baray/2027/site.json`, whose folder is missing,
     as when a card is out. Press `t`, `5`, Enter and `?`.
   - Right: NOT SAVED can still be read, as it can with a path of 43 characters. NOTES.md says "While a
     save is failing, the screen says NOT SAVED".
   - Seen: the warning takes two lines, and the help covers the first. All that's left is `NO` and
     `folder`, for as long as the help is open.
2. **Enter does nothing on a dialog's row of sights.**
   - Input: select a foresight, and press `e`, Shift-Tab, ← and Enter. Or press `i`, click `foresight`,
     and type `BM1`, Enter, `1.500`, Enter and Enter.
   - Right: Enter goes on to Point, or finishes. The dialog says "Enter next or done", and this row is
     the only way to correct a reading's kind of sight.
   - Seen: nothing happens, however often it's pressed. In the second case the fields stay blank, and no
     row is added. Tab does go on.
3. **The help gives `B`, `I` and `F` the meaning of `p`.**
   - Input: `?`.
   - Right: it says that they add a reading above the selected row, which is what they do.
   - Seen: "B I F  The same, but above the selected row and not at the end." comes straight after
     "p  Mark or unmark a foresight as a peg…", so "the same" is marking a peg. Neither README.md nor the
     line of keys names them, so this is the only place to learn how to put in a missed reading.

### For the owner to decide
These keep to the rules as they're written, but could hurt. I saw each one. The tolerance is 10 mm.
1. **A slip in a known height can turn a channel round, with every circuit closing.** BM1 is 20.000, and
   BM2 is entered as 20.300 for 20.030. East at 0 m is read from BM1 and back, and at 100 m from BM2 and
   back. Both say "Closes exactly.", and East "Drains ←" by 200 mm, where it drains → by 70 mm. Nothing
   says that its ends rest on two known points that no circuit joins.
2. **Two readings of one place may disagree by any amount, with no warning.** With 19.500 at 0 m, and both
   19.495 and 19.000 at 100 m, the panel says "the ends differ by 5 mm". And with 19.500, 19.600 and 19.400
   at 0, 50 and 100 m, a second, wrong height of 20.000 at 0 m takes away the warning about 50 m.
3. **A failed check only shows under its own row.** With a check 397 mm out in row 2 of 33, the book opens
   at "Closes exactly." and a direction. The heading counts flagged circuits, but not failed checks.
4. **Keys fall behind on the largest books.** With 99,998 points on one bed, holding ↑ for 3 s left the
   screen 2 s behind at 80 by 24. If the heights also jump about by 300 mm, it was 32 s behind at 200 by
   60. With 2,000 such points it kept up.
5. **The copy of a private book isn't private.** A book with mode 600 keeps that when it's saved, but its
   copy in `levelbook-rescue` has 644.
