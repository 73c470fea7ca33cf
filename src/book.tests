import ./samples { Padding, Slips, Word, back, book_of, on_bed, with_slips }

fn reading_on(point: Name) -> Reading { Reading { sight: :intermediate, point, staff: 1000 } }

test "readings are inserted, replaced and removed by their row" {
  var book = Book {}
  _ = book.apply(:insert(0, reading_on("A")))
  _ = book.apply(:insert(1, reading_on("C")))
  _ = book.apply(:insert(1, reading_on("B")))
  expect book.apply(:replace(2, reading_on("D"))) == :replace(2, reading_on("C"))
  expect book.apply(:remove(0)) == :insert(0, reading_on("A"))
  expect book.readings == [reading_on("B"), reading_on("D")]
}

test "a point has one known height at most" {
  var book = Book {}
  _ = book.apply(:set_known_height("BM1", 20_000))
  _ = book.apply(:set_known_height("BM1", 21_000))
  expect book.known_heights.size == 1 and book.known_heights.get("BM1") == 21_000
  _ = book.apply(:set_known_height("BM1", none))
  expect book.known_heights.is_empty()
}

test "any run of changes can be undone" (original: Book, changes: List<Change>) {
  var book = original, undos = List<Change>()
  for change in changes {
    if book.can_apply(change) { undos.push(book.apply(change)) }
  }

  for undo in reverse undos { _ = book.apply(undo) }
  expect book == original
}

test "nothing unseen around a file's name changes it" (before: Padding, after: Padding) {
  (start, end) = (samples.unseen(before), samples.unseen(after))
  var book = Book {
    known_heights: Map.of_pairs([("{start}BM1{end}", 20_000), ("BM2", 19_000)]),
    readings: [back("{end}BM1{start}", 1500), on_bed("{start}East{end}", 0, 2100)],
  }

  book.clean_names()
  expect book == book_of([back("BM1", 1500), on_bed("East", 0, 2100)])
}

test "a file's names are what can be seen of them" (
  word: Word,
  known: Slips,
  point: Slips,
  bed: Slips,
) {
  name = word.spelling
  var book = Book {
    known_heights: Map.of_pairs([(with_slips(name, known), 20_000)]),
    readings: [back(with_slips(name, point), 1500), on_bed(with_slips(name, bed), 0, 2100)],
  }

  book.clean_names()
  expect book == Book {
    known_heights: Map.of_pairs([(name, 20_000)]),
    readings: [back(name, 1500), on_bed(name, 0, 2100)],
  }
}

test "a file is refused exactly when it gives one point two heights" (
  entries: List<(Word, Slips, Bool)>,
) {
  var book = Book {}, meant = Map<Name, Word>()
  for (word, slips, is_higher) in entries {
    name = with_slips(word.spelling, slips)
    book.known_heights[name] = if is_higher { 20_001 } else { 20_000 }
    meant[name] = word
  }

  var seen = Book {}, clashes = List<Name>()
  for name, height in book.known_heights {
    point: Name = meant[name].spelling
    if seen.known_heights.get_or_insert(point, height) != height { clashes.push(point) }
  }

  book.clean_names() catch e {
    expect e is :two_heights(point) and clashes.has(point)
    return
  }

  expect clashes.is_empty() and book == seen
}
