// What the team has written down, and the changes that they can make to it. Nothing here is worked
// out: heights always come afresh from these readings.
import json { Json }
import unicode
import ./lengths { Millimeters, Tolerance }

pub type Name = Text where not it.is_empty(), "can't be blank"

// A backsight is the first reading from an instrument position, and a foresight is the last.
pub type Sight = backsight | intermediate | foresight

// A place on a channel's bed.
pub data Station { channel: Name, distance: Millimeters }

pub data Reading {
  sight: Sight,
  point: Name,
  staff: Millimeters,
  station: Station? = none,
  is_peg: Bool = false,  // whether later circuits may rest on this row's corrected height
}

pub data Book {
  tolerance: Tolerance = 10,
  known_heights: Map<Name, Millimeters> = Map(),
  readings: List<Reading> = [],  // in the order that they were taken
}

pub Station is Json { distance as "distance_mm" }

pub Reading is Json {
  omits_defaults = true
  staff as "staff_mm"
  is_peg as "peg"
}

pub Book is Json {
  is_saved = true
  tolerance as "tolerance_mm"
  known_heights as "known_heights_mm"
}

pub type BadName = blank | two_heights(point: Name)

BadName is Shown {
  fn text(self) -> LogLine {
    match self {
      :blank => "a name has only spaces or invisible characters"
      :two_heights(point) => "the point {point} is known twice, at different heights"
    }
  }
}

// A book may have been written by hand, and "East " would otherwise be a second channel.
pub fn Book.clean_names(edit self) {
  for name, height in replace(edit @known_heights, Map()) {
    point = cleaned(name)
    if @known_heights.get_or_insert(point, height) != height { fail BadName.two_heights(point) }
  }

  for edit reading in @readings {
    reading.point = cleaned(reading.point)
    if edit reading.station is some(station) { station.channel = cleaned(station.channel) }
  }
}

fn cleaned(name: Name) -> Name { name_in(name) else fail BadName.blank }

// What can be seen of a name, or none if that's nothing. Every name comes through here, whether it
// was typed or is in a file.
pub fn name_in(text: Str) -> Name? {
  var seen = ""
  for c in trim(text).chars {
    if not unicode.is_default_ignorable(c) { seen.push_char(c) }
  }

  Name.of(seen)
}

// Drops what can't be seen at either end. A Khmer keyboard's space bar types a zero-width space,
// which `unicode.trim` would keep.
pub fn trim(text: Str) -> Str {
  unicode.trim_where(text, c => c.is_space() or unicode.is_default_ignorable(c))
}

pub type Change =
  | insert(row: Size, Reading)
  | replace(row: Size, Reading)
  | remove(row: Size)
  | set_known_height(Name, Millimeters?)  // With none, the point is no longer known.
  | set_tolerance(Tolerance)

pub fn Book.can_apply(self, change: Change) -> Bool {
  match change {
    :insert(row, _) => row <= @readings.size
    :replace(row, _) | :remove(row) => row < @readings.size
    :set_known_height(_, _) | :set_tolerance(_) => true
  }
}

// Returns the change that undoes this one.
pub fn Book.apply(edit self, change: Change) -> Change {
  require @can_apply(change)
  claim @can_apply(result)

  // A change touches only what it names.
  claim @readings == match change {
    :insert(row, reading) => (old @readings)[..row] + [reading] + (old @readings)[row..]
    :replace(row, reading) => (old @readings)[..row] + [reading] + (old @readings)[row + 1..]
    :remove(row) => (old @readings)[..row] + (old @readings)[row + 1..]
    :set_known_height(_, _) | :set_tolerance(_) => old @readings
  }

  claim @tolerance == if change is :set_tolerance(tolerance) { tolerance } else { old @tolerance }
  claim every name: Name {
    @known_heights.get(name) == match change {
      :set_known_height(point, height) if point == name => height
      else => (old @known_heights).get(name)
    }
  }

  match change {
    :insert(row, reading) => {
      @readings.insert(row, reading)
      :remove(row)
    }
    :replace(row, reading) => :replace(row, replace(edit @readings[row], reading))
    :remove(row) => :insert(row, @readings.remove(row))
    :set_known_height(point, height) => {
      previous = @known_heights.swap_remove(point)
      if height is some(known) { @known_heights[point] = known }
      :set_known_height(point, previous)
    }
    :set_tolerance(tolerance) => :set_tolerance(replace(edit @tolerance, tolerance))
  }
}

// For claims, which can't call a method that edits.
pub fn Book.after(self, change: Change) -> Book {
  require @can_apply(change)

  var changed = self
  _ = changed.apply(change)
  changed
}

// The order of the known points means nothing.
pub spec fn is_same(one: Book, other: Book) -> Bool {
  one.readings == other.readings
    and one.tolerance == other.tolerance
    and every name: Name { one.known_heights.get(name) == other.known_heights.get(name) }
}

pub proof fn undo_restores_the_book(book: Book, change: Change) {
  require book.can_apply(change)
  claim is_same(after_undo(book, change), book)
}

fn after_undo(book: Book, change: Change) -> Book {
  require book.can_apply(change)

  var changed = book
  undo = changed.apply(change)
  _ = changed.apply(undo)
  changed
}
