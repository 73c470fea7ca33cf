# Excavation Level Book

This is a surveyor's table for the terminal, for archaeologists who need to know which way an ancient
channel drained. You type in staff readings, and it turns them into heights, checks that each circuit
closes, spreads the closing error over the instrument positions, and draws each channel's profile.

Build it, and then name the file that your book is kept in. The file is created at the first change.

    stet build
    tmp/main site.json

To look around a finished book, with three channels and a flagged circuit, open a copy of the example.

    cp examples/baray.json tmp/ && tmp/main tmp/baray.json

The terminal needs 80 columns. From 116, the profile is beside the table and not below it.

## A first circuit
In a new book, press each key below, and then Enter after each of its fields. Lengths are in meters. A
blank Point or Channel takes the suggestion that's shown in it.

| Key | Fields | What it does |
|-|-|-|
| `k` | `BM1`, `20` | BM1 is known to be 20 m high. |
| `b` | `BM1`, `1.500`, blank | The backsight puts the telescope at 21.500. |
| `i` | `A`, `2.100`, `0`, `East` | This intermediate sight is on the bed, 0 m along the channel East. |
| `i` | `B`, `2.200`, `40`, blank | This one is 40 m along it. |
| `f` | `BM1`, `1.497`, blank | A foresight on a known point closes the circuit. |

The table then shows the heights, and the channel's panel says which way it drained.

    # Point  Back Inter  Fore  Scope mm Height Corrected Channel
    1 BM1   1.500             21.500 -3 20.000    20.000
    2 A           2.100                 19.400    19.397 East 0 m
    3 B           2.200                 19.300    19.297 East 40 m
    4 BM1               1.497           20.003    20.000
      └ Closing error +3 mm, spread over 1 position.

    Drains → from 0 m to 40 m, falling 100 mm (1 in 400).

To move the instrument, take a foresight on any firm point, and then a backsight on the same one.
`Scope` is the telescope's height, and `mm` is that position's share of the correction. A corrected
height takes its own position's share and all the earlier ones.

A circuit that closes outside the tolerance is flagged and left unadjusted. An intermediate sight on a
known point is a check. If it's out by more than the tolerance, a warning under its row says so, as in
`Check: 397 mm above the known height.`

A channel's two ends decide its flow, and it has no direction if they differ by less than the tolerance.
If the bed between them rises above the upper end by the tolerance or more, the panel warns of that high
point. Only corrected heights count, and the panel says how many readings were left out. Those of an open
or flagged circuit are drawn as ○. Those with no height, as after a mistyped backsight, can't be drawn.

To put in a missed reading, select the row that should follow it and press `B`, `I` or `F`. They're like
`b`, `i` and `f`, but add it above the selected row and not at the end.

`t` sets the tolerance, `e` edits a row, `d` deletes one, `u` undoes, `c` shows the next channel,
`?` explains the rest and `q` quits. NOTES.md has the finer rules.

## Each side of a point
To read off the parts of a channel, select a row between its ends that has a corrected height. In this
new book, the bed falls for 180 m, and its last point, at 200 m, is on silt.

| Key | Fields | What it does |
|-|-|-|
| `k` | `BM1`, `20` | |
| `b` | blank, `1.500`, blank | |
| `i` | `A`, `2.000`, `0`, `East` | The bed starts at 19.500. |
| `i` | `B`, `2.180`, `180`, blank | It has fallen to 19.320. |
| `i` | `C`, `1.980`, `200`, blank | The silt is at 19.520. |
| `f` | `BM1`, `1.500`, blank | The circuit closes exactly. |
| `↑` `↑` | | This selects the reading at 180 m. |

The two ends say that the channel drained backward, and the two sides show why.

    Drains ← from 200 m to 0 m, falling 20 mm (1 in 10,000).
    Up to 180 m it drains →, falling 180 mm.
    Beyond 180 m it drains ←, falling 200 mm.

Each side is judged as a whole channel is, and its arrow points to its lower end on the plot. So a side
may say `it has no direction`, or end with `but a high point is in the way`.

## A second day, from a peg
A peg is a point that later circuits can start from, close on and check against. Its height is its
row's corrected height, so it follows any change to the readings or the known point behind it. To mark
one, select its foresight and press `p`. Another `p` takes the mark off. This example starts a new book.

| Key | Fields | What it does |
|-|-|-|
| `k` | `BM1`, `20` | |
| `b` | blank, `1.500`, blank | The first day starts from BM1. |
| `f` | `P1`, `1.800`, blank | It goes out to the peg. |
| `p` | | This marks the peg, which has no height until its circuit is corrected. |
| `b` | blank, `1.400`, blank | |
| `f` | `BM1`, `1.096`, blank | Coming back to BM1 fixes the peg. |
| `b` | `P1`, `1.200`, blank | The second day starts from the peg. |
| `i` | `C`, `1.700`, `80`, `East` | |
| `f` | `P1`, `1.203`, blank | It closes on the peg too. |

    # Point  Back Inter  Fore  Scope mm Height Corrected Channel
    1 BM1   1.500             21.500 -2 20.000    20.000
    2 P1                1.800           19.700    19.698
      └ Peg at 19.698.
    3 P1    1.400             21.100 -2 19.700    19.698
    4 BM1               1.096           20.004    20.000
      └ Closing error +4 mm, spread over 2 positions.
    5 P1    1.200             20.898 +3 19.698    19.698
      └ From the peg in row 2.
    6 C           1.700                 19.198    19.201 East 80 m
    7 P1                1.203           19.695    19.698
      └ Closing error -3 mm, spread over 1 position.

A peg only counts below the end of its own circuit, and only while that circuit is adjusted. Otherwise
it's an ordinary point, like any corrected point that isn't marked. Only a foresight can be marked, and a
name can't be both a known point and a peg, or be marked in two rows.

## Saving
The book is saved as you go, and the screen says Saving… until the file has it. If a save fails, as when
another program has changed the file, the screen says NOT SAVED and the save is tried again. A kill or a
power cut loses whatever the file doesn't have at that moment.

The file isn't watched between saves, so if you've changed the book, the program takes a last look at the
file as it ends. If the file has been removed, the book is saved again. If it has anything else, even a
newer book, or can't be read, it's left alone. A run that changed nothing writes nothing.

If the book isn't in its file in the end, however the program was told to stop, it's copied to a new file
in `levelbook-rescue` in your home folder. For `card/site.json` that's `1-site.json`, or the next number
that's free, and it opens like any other book. The book is then printed as JSON, a message names the copy
or says that none could be made, and the exit code is 1. So closing the terminal only loses changes if
the last save fails and no copy can be made.

A disk that's slow or hangs hasn't failed, so the last save, the last look and the copy all wait for it.
Ctrl-C gives that up, and the book is printed with exit code 1 and no copy.

## What's proved, and what's only tested
These are the main things that `stet prove` proves, for every book and every command.
- Each height follows from the readings and a known point, or a peg in an earlier, adjusted circuit. A
  reading that can't be traced back to one has no height.
- A circuit that closes within the tolerance is adjusted by whole millimeters, which are spread evenly and
  exactly cancel its error. One that closes outside it is flagged, and has no corrected heights.
- A check that has a height fails exactly when it's out by more than the tolerance.
- A channel, or a side of a point, has a direction exactly when all the corrected heights at one end are
  above all those at the other by at least the tolerance. Its fall is the least between the two ends, and
  a direction comes with a warning exactly when there's a high point.
- Each of a channel's readings is either in its profile, or counted as having no height.
- A change touches only what it names, leaves no peg where one may not be, and can be undone.
- A changed book only counts as saved once a save of that very book has succeeded, and only ends as saved
  after the last look. Otherwise it's printed with exit code 1, and a copy is tried first unless Ctrl-C
  gave up.

These are only tested, by `stet test --scripts`.
- Keys run the right commands however they're timed, and typed numbers and names are read rightly.
- The screen shows what was worked out, in the right words, and says when a save has failed.
- A mark changes nothing in its own circuit or above, and raising the known points only raises the heights.
- The last save gets its turn, and a save, a look or a copy does the right thing on the disk. The tests try
  kills, power cuts, signals, failing disks and several programs at once.
- Books of 100,000 readings work in the built program.

Overflow, that a row exists, and the limits on lengths and names are checked as the program runs. The
proofs say nothing of a key that fails such a check, which is dropped with a message.

## Limits
- A circuit that closes doesn't vouch for its intermediate sights, which are no part of its error.
- Each circuit is judged by itself, so errors within the tolerance can add up along a chain of pegs.
- Two readings of one place can disagree with no warning, and a wrong one can hide the warning of a high
  point.
- A slip in a known height can turn a channel round, if its ends rest on known points that no circuit joins.
- A failed check shows only under its own row.
- Names that look alike can differ, as with a no-break space or the two forms of é.
- At 80 by 24, the help covers a NOT SAVED that takes two lines.
- The rescue copy doesn't keep a private book's permissions.
- A held arrow key falls behind on a bed of about 100,000 points.
- Alt and a letter are read as Esc and that letter. So Alt keys don't go by words in a field, and Alt-F
  cancels the dialog and starts a foresight.
- If `d`, `p` or `u` arrives together with Esc, only the Esc counts, so that Alt-D can't delete a row. Press
  the letter again. Keys also arrive together if they've waited for a slow disk to rename the saved file.
- If Esc, then `[`, `]`, `_`, `O` or `P`, and then another key all arrive together, they can be taken for one
  of the terminal's own codes, such as an arrow's.
