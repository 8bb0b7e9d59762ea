// Where the book is kept between visits, for all of this browser's tabs.
import storage
import ./book { Book }

live slot = storage.slot("book", Book(), shows_notice: false)

pub live saved = @slot.value

pub live trouble: Str? = if @slot.has_failed {
  "The book wasn't saved. What's new in it lasts only for this visit."
} else if @slot.is_unreadable {
  "The saved book couldn't be read, so you have a new one."
} else {
  none
}

// Adds to what's saved, so that one tab never lowers another's best. Even an empty book is saved on
// a first visit, since that's the only way to learn that the browser keeps nothing.
pub fn save(book: Book) {
  has_news = if @slot.is_unreadable { book != Book() } else { @slot.found != book }
  if has_news or @slot.has_failed { @slot.change(it => it.merge(book)) }
}
