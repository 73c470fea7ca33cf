// Turns staff readings into heights, before any correction. Throughout, `known` is the height that
// the reading's point is known to have in that row, which may be a peg's.
import ./book { Book, Reading }

pub data Level {
  position: Int,   // which of its circuit's instrument positions it was read from, counting from 1
  telescope: Int,  // the height of the line of sight
  ground: Int,     // the height of the point under the staff
}

// Why a reading doesn't follow on from the one above it.
pub type Gap =
  | unknown_point  // It's a backsight, on neither a known point nor the last foresight's.
  | no_backsight   // Its instrument position has none.

pub fn starts_circuit(reading: Reading, known: Int?) -> Bool {
  reading.sight is :backsight and known is not none
}

pub fn gap_at(book: Book, row: Size, known: Int?) -> Gap? {
  require row < book.readings.size

  reading = book.readings[row]
  if starts_circuit(reading, known) { return none }
  above = book.readings.get(row - 1)
  if reading.sight is :backsight {
    if above is some(last) and last.sight is :foresight and last.point == reading.point {
      return none
    }

    return :unknown_point
  }

  if above is some(last) and last.sight is not :foresight { none } else { :no_backsight }
}

// The rules of leveling, for one reading. `above` is the level of the reading above it.
pub spec fn is_leveled(book: Book, row: Int, known: Int?, above: Level?, level: Level?) -> Bool {
  reading = book.readings.get(row) else return false
  if reading.sight is :backsight and known is some(height) {
    return level is some(own)
      and own.position == 1
      and own.ground == height
      and own.telescope == height + reading.staff
  }

  last = book.readings.get(row - 1) else return level is none
  from = above else return level is none
  if reading.sight is :backsight {
    // The instrument has moved, and the staff has stayed where it was.
    if last.sight is not :foresight or last.point != reading.point { return level is none }
    return level is some(own)
      and own.position == from.position + 1
      and own.ground == from.ground
      and own.telescope == from.ground + reading.staff
  }

  // The staff has moved, and the instrument has stayed where it was.
  if last.sight is :foresight { return level is none }
  level is some(own)
    and own.position == from.position
    and own.telescope == from.telescope
    and own.ground == from.telescope - reading.staff
}

// Returns none if the reading can't be traced back to a known point.
pub fn level_at(book: Book, row: Size, known: Int?, above: Level?) -> Level? {
  require row < book.readings.size
  claim is_leveled(book, row, known, above, result)

  reading = book.readings[row]
  if reading.sight is :backsight and known is some(height) {
    return Level { position: 1, telescope: height + reading.staff, ground: height }
  }

  if gap_at(book, row, known) is not none { return none }
  from = try above
  if reading.sight is :backsight {
    Level { ..from, position: from.position + 1, telescope: from.ground + reading.staff }
  } else {
    Level { ..from, ground: from.telescope - reading.staff }
  }
}
