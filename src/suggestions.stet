// The other shelves to check for a missing book.
import ./gaps { Edge }
import ./landmarks { Spot }
import ./library { BookId, Library }
import ./slips { Slip }

// `shelf` is a position in `Shelves.all`. There's an `edge` if the slip falls in a gap beside it.
pub data Suggestion { shelf: Size, slip: Slip, edge: Edge? = none }

// The slip leads straight to the shelf, or into a gap with one of that shelf's books at an edge.
spec fn leads_there(found: Suggestion, library: Library, id: BookId) -> Bool {
  edge = found.edge else return found.slip.shelf(library, id) == found.shelf
  is_put_down_at(edge, found.slip, library, id) and library.homes[edge.book] == found.shelf
}

// The slip is a misread call number that no range covers, and this is an edge of its gap.
spec fn is_put_down_at(edge: Edge, slip: Slip, library: Library, id: BookId) -> Bool {
  slip.neighbor is none
    and library.shelves.all.all(shelf => not shelf.covers(slip.filed_as))
    and gaps.is_edge(edge, library, slip.filed_as, id)
}

// Returns the likeliest first.
pub fn for_book(library: Library, id: BookId) -> List<Suggestion> {
  spec candidates = slips.for_book(library, id)
  spec home = library.shelves.find(library.books[id].position())

  // Nobody is sent back to the shelf where the book belongs, or to another shelf twice.
  claim every found in result { found.shelf != home }
  claim every i in 0..result.size {
    every j in 0..i { result[j].shelf != result[i].shelf }
  }

  // Each shelf comes with one of the book's slips, which really leads there.
  claim every found in result {
    candidates.has(found.slip) and leads_there(found, library, id)
  }

  // Every other shelf that a slip leads to is listed, under a slip that's at least as likely.
  claim every slip in candidates {
    if slip.shelf(library, id) is some(shelf) and shelf != home {
      result.any(found => found.shelf == shelf and Int(found.slip.kind) <= Int(slip.kind))
    }
  }

  // So is the shelf at each edge of a gap that a misreading leaves the book in.
  claim every slip in candidates {
    every edge: Edge {
      if is_put_down_at(edge, slip, library, id) {
        library.homes[edge.book] is some(shelf)
          and (shelf == home
            or result.any(found => found.shelf == shelf and Int(found.slip.kind) <= Int(slip.kind)))
      }
    }
  }

  // Wherever the book was put among those with its call number, that shelf is its own or is listed.
  claim every other, book in library.books {
    if book.call.parts == library.books[id].call.parts and library.homes[other] is some(shelf) {
      shelf == home
        or result.any(found => found.shelf == shelf and found.slip.kind is :only_the_label)
    }
  }

  claim every found in result { slips.has_no_absent_neighbor(found.slip, library.books) }

  // The likeliest shelves come first.
  claim every i in 0..result.size {
    every j in 0..i { Int(result[j].slip.kind) <= Int(result[i].slip.kind) }
  }

  // Those for reading only the label are in shelf order.
  claim every i in 0..result.size {
    every j in 0..i {
      if result[i].slip.kind is :only_the_label { result[j].shelf < result[i].shelf }
    }
  }

  one_per_shelf(slips.for_book(library, id), library, id)
}

// Keeps the first slip that leads to each shelf other than the book's own.
fn one_per_shelf(candidates: [Slip], library: Library, id: BookId) -> List<Suggestion> {
  spec home = library.homes[id]
  proved require slips.are_likeliest_first(candidates)
  proved require slips.parts_are_in_order(candidates, library)
  claim every found in result { found.shelf != home }
  claim every i in 0..result.size {
    every j in 0..i {
      result[j].shelf != result[i].shelf and Int(result[j].slip.kind) <= Int(result[i].slip.kind)
    }
  }

  // Each shelf comes with one of the slips, which really leads there.
  claim every found in result {
    candidates.has(found.slip) and leads_there(found, library, id)
  }

  // No other shelf that a slip leads to is left out, or given a less likely slip.
  claim every slip in candidates {
    if slip.shelf(library, id) is some(shelf) and shelf != home {
      result.any(found => found.shelf == shelf and Int(found.slip.kind) <= Int(slip.kind))
    }
  }

  claim every slip in candidates {
    every edge: Edge {
      if is_put_down_at(edge, slip, library, id) {
        library.homes[edge.book] is some(shelf)
          and (shelf == home
            or result.any(found => found.shelf == shelf and Int(found.slip.kind) <= Int(slip.kind)))
      }
    }
  }

  claim every i in 0..result.size {
    every j in 0..i {
      if result[i].slip.kind is :only_the_label { result[j].shelf < result[i].shelf }
    }
  }

  var kept = List<Suggestion>()
  for slip in candidates {
    for place in places_after(slip, library, id) {
      if place.shelf != library.homes[id] and not kept.any(found => found.shelf == place.shelf) {
        kept.push(place)
      }
    }
  }

  kept
}

// Where one slip could leave the book `id`, in shelf order.
fn places_after(slip: Slip, library: Library, id: BookId) -> List<Suggestion> {
  if slip.shelf(library, id) is some(shelf) { return [Suggestion { shelf, slip }] }
  if slip.neighbor is not none { return [] }
  gaps.edges(library, slip.filed_as, id).map(edge => Suggestion {
    shelf: library.homes[edge.book] else panic("a book at an edge has a shelf"),
    slip,
    edge,
  })
}

// Where on the suggested shelf the book `sought` would have been put.
pub fn Suggestion.spot(self, library: Library, sought: BookId) -> Spot {
  require sought < library.books.size
  require if @slip.neighbor is some(other) { other < library.books.size }
  require if @edge is some(edge) { edge.book < library.books.size }
  claim result.shelf == @shelf and result.gap <= library.books.size

  // The books ahead of the place are just those that the shelver would have passed.
  claim every id, book in library.books {
    (id < result.gap) == match (@edge, @slip.neighbor) {
      (some(edge), _) => id < edge.book or (id == edge.book and edge.side is :after)
      (none, some(other)) => id < other or (id == other and @slip.kind is not :missed_point_early)
      (none, none) => not @slip.position_of(library.books[sought]).is_before(book.position())
    }
  }

  gap = match (@edge, @slip.neighbor) {
    (some(edge), _) => if edge.side is :before { edge.book } else { edge.book + 1 }
    (none, some(other)) => if @slip.kind is :missed_point_early { other } else { other + 1 }
    (none, none) => {
      misread = @slip.position_of(library.books[sought])
      library.books.partition_point(book => not misread.is_before(book.position()))
    }
  }

  Spot { shelf: @shelf, gap }
}
