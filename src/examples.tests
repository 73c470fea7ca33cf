// Follows the examples in README.md.
import server/scenarios { read_file, write_file }
import ./book { Book }
import ./keyboard { up }
import ./machine { book_path, press, screen, start, with_card }
import ./screens { panel_on, table_on }

const readme: [u8] = embed "../README.md"
const baray: [u8] = embed "../examples/baray.json"

test "the finished book has a flagged circuit and three channels, and a look leaves it unchanged"
    with scenarios {
  with_card(() => {
    write_file(book_path, baray)
    program = start()
    page = screen(program)
    expect page.lines()[0].contains("1 circuit flagged") and page.contains("Channel West")
    expect page.contains("No flow direction: it takes corrected heights at two distances.")
    expect page.contains("○ 2 heights not corrected, and left out of the flow.")

    press(program, "c", "Drains → from 0 m to 120 m, falling 256 mm (1 in 469).")
    expect screen(program).contains("Channel North")
    press(program, "c", "No flow direction: the ends differ by 7 mm, under the 10 mm tolerance.")
    expect screen(program).contains("Channel South")

    program.type_text("q")
    expect program.wait_for_exit(5s) == 0 and read_file(book_path)?.bytes == baray
  })
}

fn lines_of_section(title: Str) -> List<Text> {
  text = readme.utf8() else panic("README.md is text")
  rest = text.cut_text("## {title}\n").1 else panic("README.md has no {title}")
  rest.cut_text("\n## ").0.lines().map(line => copy line)
}

// What a row of a table of keys and fields says to type.
fn keys_in(row: Str) -> Text {
  cells = row.replace("`", "").split('|').map(cell => copy cell.trim())
  var keys = cells[1].replace(" ", "").replace("↑", up)
  if cells[2].is_empty() { return keys }
  for field in cells[2].split_text(", ") {
    keys.add(if field == "blank" { "\r" } else { "{field}\r" })
  }

  keys
}

test "each example's keys bring up the lines that are shown for it" {
  lines =
    lines_of_section(each("A first circuit", "Each side of a point", "A second day, from a peg"))
  var example = screens.open(Book {}, (80, 40))
  for line in lines {
    if line.starts_with("| `") { _ = example.press(keys_in(line)) }
  }

  page = example.press("")
  shown = lines.filter_map(line => line.strip_prefix("    "))
  expect shown.size >= 3
  expect (table_on(page) + panel_on(page)).filter(line => shown.has(line)).join("\n")
    == shown.join("\n")
}
