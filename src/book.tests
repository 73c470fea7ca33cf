fn reading_on(point: Name) -> Reading { Reading { sight: :intermediate, point, staff: 1000 } }

test "readings are inserted, replaced and removed by their row" {
  var book = Book {}
  _ = book.apply(:insert(0, reading_on("A")))
  _ = book.apply(:insert(1, reading_on("C")))
  _ = book.apply(:insert(1, reading_on("B")))
  expect book.apply(:replace(2, reading_on("D"))) == :replace(2, reading_on("C"))
  expect book.apply(:remove(0)) == :insert(0, reading_on("A"))
  expect book.readings == [reading_on("B"), reading_on("D")]
}

test "a point has one known height at most" {
  var book = Book {}
  _ = book.apply(:set_known_height("BM1", 20_000))
  _ = book.apply(:set_known_height("BM1", 21_000))
  expect book.known_heights.size == 1 and book.known_heights.get("BM1") == 21_000
  _ = book.apply(:set_known_height("BM1", none))
  expect book.known_heights.is_empty()
}

test "any run of changes can be undone" (original: Book, changes: List<Change>) {
  var book = original, undos = List<Change>()
  for change in changes {
    if book.can_apply(change) { undos.push(book.apply(change)) }
  }

  for undo in reverse undos { _ = book.apply(undo) }
  expect book == original
}
