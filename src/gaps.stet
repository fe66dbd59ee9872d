// Where a shelver puts a book down when no range covers the call number that they read.
import ./call_number { CallNumber }
import ./collections { Collection }
import ./landmarks { Beside }
import ./library { BookId, Library }

// The edges of the gap that `call` is in, where the book `sought` could have been put by a shelver
// who took it to be in `collection`. An edge is just after the last book ahead of the gap, or just
// before the first one beyond it.
pub fn edges(
  library: Library,
  call: CallNumber,
  collection: Collection,
  sought: BookId,
) -> List<Beside> {
  claim every edge: Beside {
    result.has(edge) == is_edge(edge, library, call, collection, sought)
  }

  // The earlier one comes first.
  claim result.size <= 2
  claim if result.size == 2 { result[0].side is :after and result[1].side is :before }

  nearest(library, call, sought).filter(edge => library.collection_of(edge.book) == collection)
}

fn nearest(library: Library, call: CallNumber, sought: BookId) -> List<Beside> {
  claim every edge: Beside { result.has(edge) == is_nearest(edge, library, call, sought) }
  claim result.size <= 2
  claim if result.size == 2 { result[0].side is :after and result[1].side is :before }

  shelved = library.shelved
  prove every i in 0..shelved.size {
    every j in i + 1..shelved.size {
      if library.books[shelved[j]].call.is_before(call) {
        library.books[shelved[i]].call.is_before(call)
      }
    }
  } by {
    call_number.order_is_consistent(
      library.books[shelved[j]].call,
      library.books[shelved[i]].call,
      call,
    )
  }

  at = shelved.partition_point(id => library.books[id].call.is_before(call))
  prove every i in 0..shelved.size { library.books[shelved[i]].call.is_before(call) == (i < at) }
  var found = List<Beside>()
  if shelved[..at].last_where(id => id != sought) is some(book) {
    found.push(Beside { side: :after, book })
  }

  if shelved[at..].first_where(id => id != sought) is some(book) {
    found.push(Beside { side: :before, book })
  }

  found
}

// A side counts only if its book is in the same collection.
pub spec fn is_edge(
  edge: Beside,
  library: Library,
  call: CallNumber,
  collection: Collection,
  sought: BookId,
) -> Bool {
  is_nearest(edge, library, call, sought) and library.collection_of(edge.book) == collection
}

// Its book is the nearest on that side that the shelver would see.
spec fn is_nearest(edge: Beside, library: Library, call: CallNumber, sought: BookId) -> Bool {
  books = library.books
  is_seen(library, edge.book, sought) and match edge.side {
    :after => books[edge.book].call.is_before(call) and every later in edge.book + 1..books.size {
      if is_seen(library, later, sought) { not books[later].call.is_before(call) }
    }
    :before => not books[edge.book].call.is_before(call) and every earlier in 0..edge.book {
      if is_seen(library, earlier, sought) { books[earlier].call.is_before(call) }
    }
  }
}

// It's another book, which is in and has a shelf.
spec fn is_seen(library: Library, id: Int, sought: BookId) -> Bool {
  0 <= id < library.books.size
    and id != sought
    and library.books[id].status is :checked_in
    and library.homes[id] is not none
}
