import ./samples { mistyped, site }
import ./screens { inside_borders }

fn help_lines() -> List<Text> {
  var screen = screens.open(site())
  lines = screen.press("?").lines()
  top = lines.find_where(line => line.contains("Keys and columns")) else panic("there's no help")
  end = lines.find_where(line => line.contains("Esc close")) else panic("the help is cut short")
  lines[top + 1..end].map(line => {
    in_dialog = line.char_list()[2..78].map(c => "{c}").join("")
    copy inside_borders(in_dialog).trim()
  })
}

test "at 80 by 24 the help has all its lines, and says what B, I and F do" {
  expect help_lines() == [
    "k      Add, change or remove a point whose height is known.",
    "b      Backsight: the first reading from an instrument position, on a",
    "known point or on the last foresight's.",
    "i      Intermediate: any other point that's read from there.",
    "f      Foresight: the last reading before the instrument moves. On a",
    "known point, it closes the circuit.",
    "p      Mark or unmark a foresight as a peg that later circuits can use.",
    "B I F  Like b, i and f, but above the selected row and not at the end.",
    "↑ ↓    Select a row. So do Page Up, Page Down, Home and End.",
    "e d u  Edit the row, delete it, or undo the last change.",
    "t      Set the team's tolerance.",
    "c      Show the next channel.",
    "q      Quit. The book is saved as you go.",
    "Scope  The telescope's height at this position.",
    "mm     This position's share of the correction. A corrected height takes",
    "its own position's share and all the earlier ones.",
  ]
}

test "the table's keys do nothing while the help is open, and another ? closes it" {
  var screen = screens.open(mistyped())
  expect screen.press("?dq").contains("Keys and columns") and not screen.session.has_quit()
  expect not screen.press("?").contains("Keys and columns") and screen.app.survey.book == mistyped()
}

const readme: [u8] = embed "../README.md"

test "every letter that does something has its own words in the help, and is in README.md" {
  var screen = screens.open(site())
  _ = screen.press("")
  var letters = List<Text>()
  for event in screen.session.active_events() {
    if event is :key(:char(letter), :plain) and letter != '?' { letters.push("{letter}") }
  }

  expect letters.has("b") and letters.has("B")
  for letter in letters {
    (_, meaning) =
      entries.first_where(entry => entry.0.words().has(letter)) else panic("no help for {letter}")

    // A capital goes with its small letter, wherever that one's line is.
    small = letter.lower_ascii()
    if small != letter {
      expect meaning.words().any(word => word.trim_suffix(",") == small)
    }

    expect readme.contains("`{letter}`")
  }
}
