// The holdings in the order that they stand, and the shelf that each belongs on.
import unicode
import ./call_number { CallNumber }
import ./collections { Collection }
import ./filing { Position, Rank }
import ./folding
import ./shelves { Shelves }

// `away` is for a book that isn't lent but isn't on its shelf either, such as one in transit.
pub table Status | label: Str {
  checked_in     | "in"
  on_loan        | "on loan"
  away           | "away"
}

// One copy of a book.
pub type Book {
  pub readonly call: CallNumber,
  pub readonly title: Text,
  pub readonly author: Text,
  pub readonly status: Status,
  pub readonly rank: Rank,  // worked out once, and not at every comparison
}

pub fn Book.new(
  take call: CallNumber,
  take title: Text,
  take author: Text,
  status: Status,
) -> Book {
  Book { rank: Rank.of(author, title), call, title, author, status }
}

pub fn Book.position(self) -> Position { Position { call: @call, rank: @rank } }

// Where it would stand if its label were read as `call`. It keeps its own author and title.
pub fn Book.position_as(self, call: CallNumber) -> Position { Position { call, rank: @rank } }

pub fn Book.is_before(self, other: Book) -> Bool { @position().is_before(other.position()) }

// A book's index in `Library.books`.
pub type BookId = Size

pub type Library {
  pub readonly books: List<Book>,
  pub readonly shelves: Shelves,
  pub readonly homes: List<Size?>,  // each book's shelf, or none if no range covers it
  pub readonly shelved: List<BookId>,  // the books that are in and have a shelf
  search_texts: List<Text>,  // each book's title and author, folded once and not at every key
}
  // The books are in order of call number, then of author, and then of title.
  claim every i in 0..@books.size {
    every j in i + 1..@books.size { not @books[j].is_before(@books[i]) }
  }

  claim @homes.size == @books.size
  claim every id in 0..@books.size { @homes[id] == @shelves.find(@books[id].position()) }
  claim lists_shelved(@shelved, @books, @homes)

// Whether `ids` has each book that's in and has a shelf, in order, and nothing else.
spec fn lists_shelved(ids: [BookId], books: [Book], homes: [Size?]) -> Bool {
  homes.size == books.size
    and (every id in ids {
      id < books.size and books[id].status is :checked_in and homes[id] is not none
    })
    and (every id, book in books {
      if book.status is :checked_in and homes[id] is not none { ids.has(id) }
    })
    and (every i in 0..ids.size {
      every j in i + 1..ids.size { ids[i] < ids[j] }
    })
}

pub fn Library.new(take books: List<Book>, take shelves: Shelves) -> Library {
  // No book is lost or repeated, and identical copies keep their order.
  claim is_permutation(result.books, old books)
  claim keeps_ties(result.books, old books, (a, b) => a.is_before(b))
  claim result.shelves == old shelves

  prove is_strict_weak_order(books, (a, b) => a.is_before(b))
  books.sort_with((a, b) => a.is_before(b))
  homes = books.map(book => shelves.find(book.position()))
  search_texts = books.map(book => folding.folded("{book.title} {book.author}"))
  Library { shelved: shelved_of(books, homes), books, shelves, homes, search_texts }
}

fn shelved_of(books: [Book], homes: [Size?]) -> List<BookId> {
  require homes.size == books.size
  claim lists_shelved(result, books, homes)

  var ids = List<BookId>()
  for id, book in books {
    if book.status is :checked_in and homes[id] is not none { ids.push(id) }
  }

  ids
}

pub fn Library.collection_of(self, id: BookId) -> Collection {
  collections.of(@books[id].position(), @shelves)
}

// The books that should be standing on the shelves now, in order.
pub fn Library.standing(self) -> List<BookId> {
  claim every id in result { id < @books.size and @books[id].status is :checked_in }

  // No book that's in is left out.
  claim every id, book in @books {
    if book.status is :checked_in { result.has(id) }
  }

  // Each is listed once, in call number order.
  claim every i in 0..result.size {
    every j in i + 1..result.size {
      result[i] < result[j] and not @books[result[j]].call.is_before(@books[result[i]].call)
    }
  }

  var ids = List<BookId>()
  for id, book in @books {
    if book.status is :checked_in { ids.push(id) }
  }

  ids
}

// The books that have every word of the query in their title or author, whether or not they're in.
pub fn Library.search(self, query: Str) -> List<BookId> {
  folded = folding.folded(query)
  words = unicode.split_where(folded, is_word_break).filter(word => not word.is_empty())
  var ids = List<BookId>()
  for id, text in @search_texts {
    if words.all(word => text.contains(word)) { ids.push(id) }
  }

  ids
}

fn is_word_break(char: Char) -> Bool { char.is_space() or char is ',' | '.' | ':' | ';' | '-' }
