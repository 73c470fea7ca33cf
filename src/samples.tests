// Books for the other modules' tests.
import ./book { Book, Name, Reading, Station }
import ./lengths { Millimeters }

pub fn back(point: Name, staff: Millimeters) -> Reading {
  Reading { sight: :backsight, point, staff }
}

pub fn inter(point: Name, staff: Millimeters) -> Reading {
  Reading { sight: :intermediate, point, staff }
}

pub fn fore(point: Name, staff: Millimeters) -> Reading {
  Reading { sight: :foresight, point, staff }
}

// BM1 is known to be at 20 m and BM2 at 19 m, and the tolerance is 10 mm.
pub fn book_of(readings: List<Reading>) -> Book {
  Book { known_heights: Map.of_pairs([("BM1", 20_000), ("BM2", 19_000)]), readings }
}

pub fn on_bed(channel: Name, distance: Millimeters, staff: Millimeters) -> Reading {
  Reading { ..inter("Bed", staff), station: Station { channel, distance } }
}
