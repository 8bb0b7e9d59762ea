fn open_nights(book: Book) -> List<Night> { Night.all.filter(night => book.is_open(night)) }

test "a best of 30 opens the next evening and no other, and a worse evening doesn't shut it" {
  var book = Book()
  expect open_nights(book) == [:wednesday] and book.best(:wednesday) is none
  for count, night in Night.all[..3] {
    book.enter(night, 29)
    expect open_nights(book) == Night.all[..count + 1]
    book.enter(night, 30)
    book.enter(night, 0)
    expect open_nights(book) == Night.all[..count + 2] and book.best(night) == 30
  }
}

type Entries = List<(Night, Total)> where it.size <= 8

fn book_of(entries: [(Night, Total)]) -> Book {
  var book = Book()
  for (night, total) in entries { book.enter(night, total) }
  book
}

test "two tabs' books, saved and merged, have the best that either tab earned" (
  mine: Entries,
  theirs: Entries,
) {
  var book = json.decode<Book>(json.encode(book_of(theirs)))
  book.merge(book_of(mine))
  for night in Night.all {
    expect book.best(night)
      == (mine + theirs).filter(entry => entry.0 == night).map(entry => entry.1).max()
  }
}
