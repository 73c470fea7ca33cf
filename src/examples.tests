// Follows the examples in README.md.
import server/scenarios { read_file, write_file }
import ./machine { book_path, press, screen, start, with_card }

const baray: [u8] = embed "../examples/baray.json"

test "the finished book has a flagged circuit and three channels, and a look leaves it unchanged"
    with scenarios {
  with_card(() => {
    write_file(book_path, baray)
    program = start()
    page = screen(program)
    expect page.lines()[0].contains("1 circuit flagged") and page.contains("Channel West")
    expect page.contains("No flow direction: it takes corrected heights at two distances.")
    expect page.contains("○ 2 heights not corrected, and left out of the flow.")

    press(program, "c", "Drains → from 0 m to 120 m, falling 256 mm (1 in 469).")
    expect screen(program).contains("Channel North")
    press(program, "c", "No flow direction: the ends differ by 7 mm, under the 10 mm tolerance.")
    expect screen(program).contains("Channel South")

    program.type_text("q")
    expect program.wait_for_exit(5s) == 0 and read_file(book_path)?.bytes == baray
  })
}
