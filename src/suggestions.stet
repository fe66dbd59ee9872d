// The other shelves to check for a missing book.
import ./landmarks { Spot }
import ./library { BookId, Library }
import ./shelves { Shelves }
import ./slips { Slip }

// `shelf` is a position in `Shelves.all`.
pub data Suggestion { shelf: Size, slip: Slip }

// Returns the likeliest first.
pub fn for_book(library: Library, id: BookId) -> List<Suggestion> {
  spec candidates = slips.for_book(library, id)
  spec home = library.shelves.find(library.books[id].call)

  // Nobody is sent back to the shelf where the book belongs, or to another shelf twice.
  claim every found in result { found.shelf != home }
  claim every i in 0..result.size {
    every j in 0..i { result[j].shelf != result[i].shelf }
  }

  // Each shelf comes with one of the book's slips, which really leads there.
  claim every found in result {
    candidates.has(found.slip) and library.shelves.find(found.slip.filed_as) == found.shelf
  }

  // Every other shelf that a slip leads to is listed, under a slip that's at least as likely.
  claim every slip in candidates {
    if library.shelves.find(slip.filed_as) is some(shelf) and shelf != home {
      result.any(found => found.shelf == shelf and Int(found.slip.kind) <= Int(slip.kind))
    }
  }

  claim every found in result { slips.has_no_absent_neighbor(found.slip, library.books) }

  // The likeliest shelves come first.
  claim every i in 0..result.size {
    every j in 0..i { Int(result[j].slip.kind) <= Int(result[i].slip.kind) }
  }

  one_per_shelf(slips.for_book(library, id), library.shelves, library.homes[id])
}

// Keeps the first slip that leads to each shelf other than `home`.
fn one_per_shelf(candidates: [Slip], shelves: Shelves, home: Size?) -> List<Suggestion> {
  proved require slips.are_likeliest_first(candidates)
  claim every found in result { found.shelf != home }
  claim every i in 0..result.size {
    every j in 0..i {
      result[j].shelf != result[i].shelf and Int(result[j].slip.kind) <= Int(result[i].slip.kind)
    }
  }

  // Each shelf comes with one of the slips, which really leads there.
  claim every found in result {
    candidates.has(found.slip) and shelves.find(found.slip.filed_as) == found.shelf
  }

  // No other shelf that a slip leads to is left out, or given a less likely slip.
  claim every slip in candidates {
    if shelves.find(slip.filed_as) is some(shelf) and shelf != home {
      result.any(found => found.shelf == shelf and Int(found.slip.kind) <= Int(slip.kind))
    }
  }

  var kept = List<Suggestion>()
  for slip in candidates {
    shelf = shelves.find(slip.filed_as) else continue
    if shelf != home and not kept.any(found => found.shelf == shelf) {
      kept.push(Suggestion { shelf, slip })
    }
  }

  kept
}

// Where on the suggested shelf the book would have been put.
pub fn Suggestion.spot(self, library: Library) -> Spot {
  claim result.shelf == @shelf and result.gap <= library.books.size

  // The books ahead of the place are just those that the shelver would have passed.
  claim every id, book in library.books {
    (id < result.gap)
      == if @slip.kind is :missed_point_early {
        book.call.is_before(@slip.filed_as)
      } else {
        not @slip.filed_as.is_before(book.call)
      }
  }

  gap = if @slip.kind is :missed_point_early {
    library.books.partition_point(book => book.call.is_before(@slip.filed_as))
  } else {
    library.books.partition_point(book => not @slip.filed_as.is_before(book.call))
  }

  Spot { shelf: @shelf, gap }
}
