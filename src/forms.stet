// What's being typed into a dialog, and how it becomes a change to the book.
import unicode
import ./book { Book, Change, Name }
import ./lengths { Mistake }

pub table Field | title: Str  | unit: Str {
  point         | "Point"     | ""
  height        | "Height"    | "m"
  tolerance     | "Tolerance" | "mm"
}

pub data Complaint { field: Field, message: Text }

pub data KnownPointForm { point: Text = "", height: Text = "" }

pub type Form = known_point(KnownPointForm) | tolerance(Text)

pub fn Form.to_change(self, book: Book) -> Change {
  match self {
    :known_point(form) => form.to_change(book)
    :tolerance(typed) => :set_tolerance(parse(:tolerance, typed, lengths.parse_tolerance))
  }
}

// A blank height removes a point that's known.
fn KnownPointForm.to_change(self, book: Book) -> Change {
  point = parse_name(:point, @point)
  if is_blank(@height) and book.known_heights.has(point) { return :set_known_height(point, none) }
  :set_known_height(point, parse(:height, @height, lengths.parse_meters))
}

pub fn is_blank(typed: Str) -> Bool { unicode.trim(typed).is_empty() }

fn parse_name(field: Field, typed: Str) -> Name {
  Name.of(copy unicode.trim(typed)) else fail missing(field)
}

fn parse<T: Plain>(field: Field, typed: Str, parser: fn(Str) -> T fails Mistake) -> T {
  if is_blank(typed) { fail missing(field) }
  parser(unicode.trim(typed)) catch mistake {
    fail Complaint { field, message: "{field.title} {mistake.message}." }
  }
}

fn missing(field: Field) -> Complaint {
  Complaint { field, message: "{field.title} can't be blank." }
}
