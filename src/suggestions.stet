// The other shelves to check for a missing book.
import ./landmarks { Spot }
import ./library { BookId, Library }
import ./slips { Slip }

// `shelf` is a position in `Shelves.all`.
pub data Suggestion { shelf: Size, slip: Slip }

// Returns the likeliest first.
pub fn for_book(library: Library, id: BookId) -> List<Suggestion> {
  spec candidates = slips.for_book(library, id)
  spec home = library.shelves.find(library.books[id].position())

  // Nobody is sent back to the shelf where the book belongs, or to another shelf twice.
  claim every found in result { found.shelf != home }
  claim every i in 0..result.size {
    every j in 0..i { result[j].shelf != result[i].shelf }
  }

  // Each shelf comes with one of the book's slips, which really leads there.
  claim every found in result {
    candidates.has(found.slip) and found.slip.shelf(library, id) == found.shelf
  }

  // Every other shelf that a slip leads to is listed, under a slip that's at least as likely.
  claim every slip in candidates {
    if slip.shelf(library, id) is some(shelf) and shelf != home {
      result.any(found => found.shelf == shelf and Int(found.slip.kind) <= Int(slip.kind))
    }
  }

  // Wherever the book was put among those with its call number, that shelf is its own or is listed.
  claim every other, book in library.books {
    if book.call.parts == library.books[id].call.parts and library.homes[other] is some(shelf) {
      shelf == home
        or result.any(found => found.shelf == shelf and found.slip.kind is :only_the_label)
    }
  }

  claim every found in result { slips.has_no_absent_neighbor(found.slip, library.books) }

  // The likeliest shelves come first.
  claim every i in 0..result.size {
    every j in 0..i { Int(result[j].slip.kind) <= Int(result[i].slip.kind) }
  }

  // Those for reading only the label are in shelf order.
  claim every i in 0..result.size {
    every j in 0..i {
      if result[i].slip.kind is :only_the_label { result[j].shelf < result[i].shelf }
    }
  }

  one_per_shelf(slips.for_book(library, id), library, id)
}

// Keeps the first slip that leads to each shelf other than the book's own.
fn one_per_shelf(candidates: [Slip], library: Library, id: BookId) -> List<Suggestion> {
  spec home = library.homes[id]
  proved require slips.are_likeliest_first(candidates)
  proved require slips.parts_are_in_order(candidates, library)
  claim every found in result { found.shelf != home }
  claim every i in 0..result.size {
    every j in 0..i {
      result[j].shelf != result[i].shelf and Int(result[j].slip.kind) <= Int(result[i].slip.kind)
    }
  }

  // Each shelf comes with one of the slips, which really leads there.
  claim every found in result {
    candidates.has(found.slip) and found.slip.shelf(library, id) == found.shelf
  }

  // No other shelf that a slip leads to is left out, or given a less likely slip.
  claim every slip in candidates {
    if slip.shelf(library, id) is some(shelf) and shelf != home {
      result.any(found => found.shelf == shelf and Int(found.slip.kind) <= Int(slip.kind))
    }
  }

  claim every i in 0..result.size {
    every j in 0..i {
      if result[i].slip.kind is :only_the_label { result[j].shelf < result[i].shelf }
    }
  }

  var kept = List<Suggestion>()
  for slip in candidates {
    shelf = slip.shelf(library, id) else continue
    if shelf != library.homes[id] and not kept.any(found => found.shelf == shelf) {
      kept.push(Suggestion { shelf, slip })
    }
  }

  kept
}

// Where on the suggested shelf the book `sought` would have been put.
pub fn Suggestion.spot(self, library: Library, sought: BookId) -> Spot {
  require sought < library.books.size
  require if @slip.neighbor is some(other) { other < library.books.size }
  claim result.shelf == @shelf and result.gap <= library.books.size

  // The books ahead of the place are just those that the shelver would have passed.
  claim every id, book in library.books {
    (id < result.gap) == match @slip.neighbor {
      some(other) => id < other or (id == other and @slip.kind is not :missed_point_early)
      none => not @slip.position_of(library.books[sought]).is_before(book.position())
    }
  }

  gap = match @slip.neighbor {
    some(other) => if @slip.kind is :missed_point_early { other } else { other + 1 }
    none => {
      misread = @slip.position_of(library.books[sought])
      library.books.partition_point(book => not misread.is_before(book.position()))
    }
  }

  Spot { shelf: @shelf, gap }
}
