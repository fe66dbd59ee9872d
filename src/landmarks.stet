// The books to look for on either side of a place on a shelf.
import ./library { BookId, Library }

// A place just before the book at `index` in `Library.books`, or after the last book. Where no
// shelf covers the place, `shelf` is none, and the books of every shelf count as its neighbors.
pub data Spot { shelf: Size?, index: Size }

pub table Side | word: Str {
  after        | "after"
  before       | "before"
}

// The place just after a book, or just before it.
pub data Beside { side: Side, book: BookId }

// Both lists are in shelf order.
pub data Landmarks { left: List<BookId>, right: List<BookId> }

pub fn proper_spot(library: Library, id: BookId) -> Spot {
  claim result.shelf == library.shelves.find(library.books[id].position())

  Spot { shelf: library.homes[id], index: id }
}

// The books that should be standing around `spot`, apart from the one that's being sought.
pub fn around(library: Library, spot: Spot, sought: BookId) -> Landmarks {
  // Nobody is told to look for a book that's on loan.
  claim every id in result.left + result.right {
    id < library.books.size and library.books[id].status is not :on_loan
  }

  // Each side has just the books that should be there, in order.
  claim lists_landmarks(result.left, library, spot.shelf, sought, 0, spot.index)
  claim lists_landmarks(result.right, library, spot.shelf, sought, spot.index, library.books.size)

  Landmarks {
    left: between(library, spot.shelf, sought, 0, spot.index),
    right: between(library, spot.shelf, sought, spot.index, library.books.size),
  }
}

// Nobody is told to look for a book on the wrong side of a landmark.
pub proof fn neighbors_are_on_their_own_sides(library: Library, id: BookId) {
  require id < library.books.size

  spec book = library.books[id]
  claim if around(library, proper_spot(library, id), id) returns near {
    near.left.all(other => not book.is_before(library.books[other]))
      and near.right.all(other => not library.books[other].is_before(book))
  }
}

fn between(library: Library, shelf: Size?, sought: BookId, start: Size, end: Size) -> List<BookId> {
  require start <= end <= library.books.size
  claim lists_landmarks(result, library, shelf, sought, start, end)

  var ids = List<BookId>()
  for id in start..end {
    is_near = shelf is none or library.homes[id] == shelf
    if is_near and id != sought and library.books[id].status is :checked_in { ids.push(id) }
  }

  ids
}

// Whether `ids` has each landmark from `start` up to `end`, in order, and nothing else.
spec fn lists_landmarks(
  ids: [BookId],
  library: Library,
  shelf: Size?,
  sought: Int,
  start: Int,
  end: Int,
) -> Bool {
  (every id in ids {
    start <= id < end and is_landmark(library, id, shelf, sought)
  })
    and (every id in start..end {
      if is_landmark(library, id, shelf, sought) { ids.has(id) }
    })
    and (every i in 1..ids.size { ids[i - 1] < ids[i] })
}

spec fn is_landmark(library: Library, id: Int, shelf: Size?, sought: Int) -> Bool {
  0 <= id < library.books.size
    and id != sought
    and library.books[id].status is :checked_in
    and (shelf is none or library.shelves.find(library.books[id].position()) == shelf)
}
