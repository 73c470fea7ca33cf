// What's being typed into a dialog, and how it becomes a change to the book.
import ./book { Book, Change, Name, Reading, Sight, Station, name_in, trim }
import ./lengths { Mistake }
import ./pegs

pub table Field | title: Str  | unit: Str {
  sight         | "Sight"     | ""
  point         | "Point"     | ""
  staff         | "Reading"   | "m"
  distance      | "Distance"  | "m"
  channel       | "Channel"   | ""
  height        | "Height"    | "m"
  tolerance     | "Tolerance" | "mm"
}

pub data Complaint { field: Field, message: Text }

pub data KnownPointForm { point: Text = "", height: Text = "" }

pub data ReadingForm {
  row: Size,
  is_new: Bool,
  sight: Sight,
  point: Text = "",
  staff: Text = "",
  distance: Text = "",  // blank unless the point is on a channel's bed
  channel: Text = "",
}

pub fn ReadingForm.to_edit(row: Size, reading: Reading) -> ReadingForm {
  var form = ReadingForm {
    row,
    is_new: false,
    sight: reading.sight,
    point: reading.point,
    staff: lengths.meters(reading.staff),
  }

  if reading.station is some(station) {
    form.distance = lengths.short_meters(station.distance)
    form.channel = station.channel
  }

  form
}

pub type Form = reading(ReadingForm) | known_point(KnownPointForm) | tolerance(Text)

pub fn Form.to_change(self, book: Book) -> Change {
  change: Change = match self {
    :reading(form) => form.to_change(book)
    :known_point(form) => form.to_change(book)
    :tolerance(typed) => :set_tolerance(parse(:tolerance, typed, lengths.parse_tolerance))
  }

  pegs.check_change(book, change) catch e {
    fail Complaint {
      field: if e is :not_foresight(_, _) { :sight } else { :point },
      message: e.reason(),
    }
  }

  change
}

fn ReadingForm.to_change(self, book: Book) -> Change {
  point = parse_name(:point, @point, @suggested_point(book))
  staff = parse(:staff, @staff, lengths.parse_staff_reading)
  is_peg = not @is_new and book.readings[@row].is_peg
  var reading = Reading { sight: @sight, point, staff, is_peg }
  if not is_blank(@distance) {
    distance = parse(:distance, @distance, lengths.parse_meters)
    reading.station = Station {
      channel: parse_name(:channel, @channel, @suggested_channel(book)),
      distance,
    }
  }

  if @is_new { :insert(@row, reading) } else { :replace(@row, reading) }
}

// A backsight is nearly always on the last foresight's point, or else on the only known one.
pub fn ReadingForm.suggested_point(self, book: Book) -> Name? {
  if @sight is not :backsight { return none }
  if book.readings.get(@row - 1) is some(above) and above.sight is :foresight { return above.point }
  if book.known_heights.size == 1 { book.known_heights.keys()[0] } else { none }
}

pub fn ReadingForm.suggested_channel(self, book: Book) -> Name? {
  book.readings[..@row].last_where(reading => reading.station is not none)?.station?.channel
}

// A blank height removes a point that's known.
fn KnownPointForm.to_change(self, book: Book) -> Change {
  point = parse_name(:point, @point)
  if is_blank(@height) and book.known_heights.has(point) { return :set_known_height(point, none) }
  :set_known_height(point, parse(:height, @height, lengths.parse_meters))
}

pub fn is_blank(typed: Str) -> Bool { trim(typed).is_empty() }

fn parse_name(field: Field, typed: Str, suggestion: Name? = none) -> Name {
  name_in(typed) else suggestion else fail missing(field)
}

fn parse<T: Plain>(field: Field, typed: Str, parser: fn(Str) -> T fails Mistake) -> T {
  if is_blank(typed) { fail missing(field) }
  parser(trim(typed)) catch mistake {
    fail Complaint { field, message: "{field.title} {mistake.message}." }
  }
}

fn missing(field: Field) -> Complaint {
  Complaint { field, message: "{field.title} can't be blank." }
}
