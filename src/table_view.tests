import ./book { Book }
import ./samples { back, book_of, channel_circuit, fore, inter }
import ./screens { text_of }

// The table's rows, without the border around them.
fn rows_of(book: Book) -> Text {
  text_of(book, (80, 40))
    .lines()
    .filter_map(line => {
      inside = try line.strip_prefix("│")
      copy inside.trim_suffix("│").trim_end()
    })
    .join("\n")
}

test "an adjusted circuit shows each position's share and the corrected heights" {
  expect rows_of(book_of(channel_circuit(7))).starts_with("""
    # Point  Back Inter  Fore  Scope mm Height Corrected Channel
    1 BM1   1.500             21.500 -2 20.000    20.000
    2 Bed         2.100                 19.400    19.398 East 0 m
    3 T1                0.900           20.600    20.598
    4 T1    1.200             21.800 -3 20.600    20.598
    5 Bed         2.500                 19.300    19.295 East 42.5 m
    6 T2                1.700           20.100    20.095
    7 T2    1.400             21.500 -2 20.100    20.095
    8 BM1               1.493           20.007    20.000
      └ Closing error +7 mm, spread over 3 positions.
    """)
}

test "a circuit that's flagged, broken or open has no corrections, and says why" {
  book = book_of([
    back("BM1", 1500),
    fore("BM1", 1511),
    back("T1", 1000),
    inter("A", 1000),
    back("BM2", 900),
  ])
  expect rows_of(book).starts_with("""
    # Point  Back Inter  Fore  Scope mm Height Corrected Channel
    1 BM1   1.500             21.500    20.000   flagged
    2 BM1               1.511           19.989   flagged
      └ OUTSIDE TOLERANCE: closing error -11 mm. Left unadjusted.
    3 T1    1.000                            ?
      └ No height: a backsight must be on a known point or the last foresight's.
    4 A           1.000                      ?
    5 BM2   0.900             19.900    19.000      open
      └ Open until there's a foresight on a known point.
    """)
}

test "a column grows to fit its numbers" {
  book = Book {
    known_heights: Map.of_pairs([("Peak", 1_813_250)]),
    readings: [back("Peak", -12_000)],
  }

  expect rows_of(book).contains("1 Peak  -12.000            1801.250    1813.250")
}
