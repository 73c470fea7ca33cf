// Books for the other modules' tests.
import unicode
import ./book { Book, Name, Reading, Station }
import ./lengths { Millimeters }

pub fn back(point: Name, staff: Millimeters) -> Reading {
  Reading { sight: :backsight, point, staff }
}

pub fn inter(point: Name, staff: Millimeters) -> Reading {
  Reading { sight: :intermediate, point, staff }
}

pub fn fore(point: Name, staff: Millimeters) -> Reading {
  Reading { sight: :foresight, point, staff }
}

pub fn peg(point: Name, staff: Millimeters) -> Reading {
  Reading { ..fore(point, staff), is_peg: true }
}

// BM1 is known to be at 20 m and BM2 at 19 m, and the tolerance is 10 mm.
pub fn book_of(readings: List<Reading>) -> Book {
  Book { known_heights: Map.of_pairs([("BM1", 20_000), ("BM2", 19_000)]), readings }
}

pub fn on_bed(
  channel: Name,
  distance: Millimeters,
  staff: Millimeters,
  point: Name = "Bed",
) -> Reading {
  Reading { ..inter(point, staff), station: Station { channel, distance } }
}

// Three positions from BM1 and back to it, which close `error` millimeters high.
pub fn channel_circuit(error: Int) -> List<Reading> {
  [
    back("BM1", 1500),
    on_bed("East", 0, 2100),
    fore("T1", 900),
    back("T1", 1200),
    on_bed("East", 42_500, 2500),
    fore("T2", 1700),
    back("T2", 1400),
    fore("BM1", 1500 - error),
  ]
}

// The book that a survey of the channel East has got to before its circuit is closed.
pub fn site() -> Book {
  Book {
    known_heights: Map.of_pairs([("BM1", 20_000)]),
    readings: [
      back("BM1", 1500),
      on_bed("East", 0, 2100, point: "A"),
      on_bed("East", 40_000, 2200, point: "B"),
    ],
  }
}

// Closes the circuit in `site`, with an error of +3 mm.
pub const closing_keys = "fBM1\r1.497\r\r"

pub fn closed_site() -> Book {
  Book { ..site(), readings: site().readings + [fore("BM1", 1497)] }
}

// The first day fixes the peg P2 in row 4, and the second starts from it in row 10.
pub fn two_days() -> Book {
  Book {
    known_heights: Map.of_pairs([("BM1", 20_000)]),
    readings: [
      back("BM1", 1500),
      fore("P1", 1800),
      back("P1", 1400),
      peg("P2", 1594),
      back("P2", 1700),
      fore("BM1", 1200),
      back("BM1", 1300),
      on_bed("East", 0, 2000, point: "A"),
      fore("BM1", 1300),
      back("P2", 1200),
      on_bed("East", 400_000, 1500, point: "B"),
      fore("T1", 1300),
      back("T1", 1450),
      fore("P2", 1346),
    ],
  }
}

// Row 5 has "bm1" for "BM1", so the reading at 200 m has no height.
pub fn mistyped() -> Book {
  Book {
    known_heights: Map.of_pairs([("BM1", 20_000)]),
    readings: [
      back("BM1", 1500),
      on_bed("East", 0, 2000, point: "A"),
      on_bed("East", 20_000, 1980, point: "B"),
      fore("BM1", 1500),
      back("bm1", 1200),
      on_bed("East", 200_000, 2000, point: "C"),
      fore("BM1", 1200),
    ],
  }
}

// `mistyped` without its last row.
pub fn six_rows() -> Book { Book { ..mistyped(), readings: mistyped().readings[..6] } }

// One circuit of 62 rows, which is several pages.
pub fn long_bed() -> Book {
  bed = List.filled_by(60, meters => on_bed("East", 1000 * meters, 2000))
  book_of([back("BM1", 1500)] + bed + [fore("BM1", 1500)])
}

// Spaces of several widths, joiners, direction marks, a soft hyphen and a byte-order mark.
const unseen_chars =
  " \u{a0}\u{2009}\u{3000}\u{200b}\u{200c}\u{200d}\u{2060}\u{200e}\u{200f}\u{ad}\u{feff}"

pub type Padding = List<u8> where it.size <= 3

// Text that leaves no mark on the screen.
pub fn unseen(padding: Padding) -> Text {
  chars = unseen_chars.char_list()
  padding.map(choice => "{chars[choice % chars.size]}").join("")
}

// Each is a place in a name, and a choice among all of Unicode's invisible characters.
pub type Slips = List<(u8, u16)> where it.size <= 4

// Returns the name with invisible characters put into it.
pub fn with_slips(name: Str, slips: Slips) -> Name {
  bounds = unicode.property_ranges("Default_Ignorable_Code_Point") else panic("it's a property")
  ranges = bounds.chunks(2).list()
  var chars = name.char_list()
  for (place, choice) in slips {
    range = ranges[choice % ranges.size]
    code = range[0] + choice / ranges.size % (range[1] - range[0] + 1)
    chars.insert(place % (chars.size + 1), Char.of(u32(code)) else panic("it's a character"))
  }

  chars.map(c => "{c}").join("")
}

// These are all different names.
pub table Word | spelling: Str {
  plain        | "East"
  lowercase    | "east"
  spaced       | "Ea st"
  widely       | "Ea  st"
  no_break     | "Ea\u{a0}st"
  accented     | "Ea\u{301}st"
  khmer        | "ប្រឡាយ"
}
