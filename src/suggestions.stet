// The other shelves to check for a missing book.
import ./gaps
import ./landmarks { Beside, Spot }
import ./library { BookId, Library }
import ./misread_labels
import ./missed_points
import ./only_the_label
import ./slips { Outcome, Slip }

// `shelf` is an index in `Shelves.all`. There's an `edge` if the slip falls in a gap beside it.
pub data Suggestion { shelf: Size, slip: Slip, edge: Beside? = none }

// The slip leads straight to the shelf, or into a gap with one of that shelf's books at an edge.
spec fn leads_there(found: Suggestion, library: Library, id: BookId) -> Bool {
  edge = found.edge else return found.slip.shelf(library, id) == found.shelf
  is_put_down_at(edge, found.slip, library, id) and library.homes[edge.book] == found.shelf
}

// The slip is a misread call number that no range covers, and this is an edge of its gap.
spec fn is_put_down_at(edge: Beside, slip: Slip, library: Library, id: BookId) -> Bool {
  :read_as(misread) = slip.outcome else return false
  collection = misread_labels.collection_of(library, id, slip.kind, misread)
  library.shelves.all.all(shelf => not shelf.covers(misread))
    and gaps.is_edge(edge, library, misread, collection, id)
}

// Returns the likeliest first.
pub fn for_book(library: Library, id: BookId) -> List<Suggestion> {
  spec candidates = slips.for_book(library, id)
  spec home = library.shelves.find(library.books[id].position())

  // Nobody is sent back to the shelf where the book belongs, or to another shelf twice.
  claim every found in result { found.shelf != home }
  claim every i in 0..result.size {
    every j in 0..i { result[j].shelf != result[i].shelf }
  }

  // Each shelf comes with one of the book's slips, which really leads there.
  claim every found in result {
    candidates.has(found.slip) and leads_there(found, library, id)
  }

  // Every other shelf that a slip leads to is listed, under a slip that's at least as likely.
  claim every slip in candidates {
    if slip.shelf(library, id) is some(shelf) and shelf != home {
      result.any(found => found.shelf == shelf and Int(found.slip.kind) <= Int(slip.kind))
    }
  }

  // So is the shelf at each edge of a gap that a misreading leaves the book in.
  claim every slip in candidates {
    every edge: Beside {
      if is_put_down_at(edge, slip, library, id) {
        library.homes[edge.book] is some(shelf)
          and (shelf == home
            or result.any(found => found.shelf == shelf and Int(found.slip.kind) <= Int(slip.kind)))
      }
    }
  }

  // Wherever the book was put among those with its call number, that shelf is its own or is listed.
  claim every other, book in library.books {
    if book.call.parts == library.books[id].call.parts and library.homes[other] is some(shelf) {
      shelf == home
        or result.any(found => found.shelf == shelf and found.slip.kind is :only_the_label)
    }
  }

  // Nobody is told to look beside a book that isn't there, or beside the missing book itself.
  claim every found in result {
    missed_points.has_no_absent_neighbor(found.slip, library.books)
  }

  claim every found in result {
    if found.edge is some(edge) {
      edge.book != id
        and edge.book < library.books.size
        and library.books[edge.book].status is :checked_in
    }
  }

  // The likeliest shelves come first.
  claim every i in 0..result.size {
    every j in 0..i { Int(result[j].slip.kind) <= Int(result[i].slip.kind) }
  }

  // Those for reading only the label are in shelf order.
  claim every i in 0..result.size {
    every j in 0..i {
      if result[i].slip.kind is :only_the_label { result[j].shelf < result[i].shelf }
    }
  }

  places = places_after_each(slips.for_book(library, id), library, id)
  prove every slip in candidates {
    if slip.shelf(library, id) is some(shelf) { places.has(Suggestion { shelf, slip }) }
  }

  prove every slip in candidates {
    every edge: Beside {
      if is_put_down_at(edge, slip, library, id) {
        library.homes[edge.book] is some(shelf) and places.has(Suggestion { shelf, slip, edge })
      }
    }
  }

  one_per_shelf(places, library.homes[id])
}

// Keeps the first place on each shelf other than `home`.
fn one_per_shelf(places: [Suggestion], home: Size?) -> List<Suggestion> {
  proved require are_in_order(places)
  claim every found in result { found.shelf != home and places.has(found) }
  claim every i in 0..result.size {
    every j in 0..i { result[j].shelf != result[i].shelf }
  }

  claim are_in_order(result)

  // No other shelf is left out, or given a less likely slip.
  claim every place in places {
    if place.shelf != home {
      result.any(
        found => found.shelf == place.shelf and Int(found.slip.kind) <= Int(place.slip.kind)
      )
    }
  }

  var kept = List<Suggestion>()
  for place in places {
    if place.shelf != home and not kept.any(found => found.shelf == place.shelf) {
      kept.push(place)
    }
  }

  kept
}

// The likeliest come first, and those for reading only the label are in shelf order.
spec fn are_in_order(places: [Suggestion]) -> Bool {
  every i in 0..places.size {
    every j in 0..i {
      Int(places[j].slip.kind) <= Int(places[i].slip.kind)
        and if places[i].slip.kind is :only_the_label { places[j].shelf <= places[i].shelf }
    }
  }
}

fn places_after_each(candidates: [Slip], library: Library, id: BookId) -> List<Suggestion> {
  proved require slips.are_likeliest_first(candidates)
  proved require only_the_label.shares_are_in_order(candidates, library)
  claim every place: Suggestion {
    result.has(place) == (candidates.has(place.slip) and leads_there(place, library, id))
  }

  claim are_in_order(result)

  var places = List<Suggestion>()
  for slip in candidates { places += places_after(slip, library, id) }

  places
}

// Where one slip could leave the book `id`, in shelf order.
fn places_after(slip: Slip, library: Library, id: BookId) -> List<Suggestion> {
  claim every place: Suggestion {
    result.has(place) == (place.slip == slip and leads_there(place, library, id))
  }

  if slip.shelf(library, id) is some(shelf) { return [Suggestion { shelf, slip }] }
  :read_as(misread) = slip.outcome else return []
  collection = misread_labels.collection_of(library, id, slip.kind, misread)
  gaps.edges(library, misread, collection, id).map(edge => Suggestion {
    shelf: library.homes[edge.book] else panic("a book at an edge has a shelf"),
    slip,
    edge,
  })
}

// How the book came to be on the shelf. After a slip into a gap, it was put beside another.
fn Suggestion.outcome(self) -> Outcome {
  if @edge is some(edge) { :beside(edge) } else { @slip.outcome }
}

// Where on the suggested shelf the book `sought` would have been put.
pub fn Suggestion.spot(self, library: Library, sought: BookId) -> Spot {
  require sought < library.books.size
  require if @outcome() is :beside(place) { place.book < library.books.size }
  claim result.shelf == @shelf and result.index <= library.books.size

  // The books ahead of the place are just those that the shelver would have passed.
  claim every id, book in library.books {
    (id < result.index) == match (@edge, @slip.outcome) {
      (some(place), _) | (none, :beside(place)) =>
        id < place.book or (id == place.book and place.side is :after)
      (none, :read_as(misread)) =>
        not library.books[sought].position_as(misread).is_before(book.position())
    }
  }

  index = match @outcome() {
    :beside(place) => if place.side is :after { place.book + 1 } else { place.book }
    :read_as(misread) => {
      position = library.books[sought].position_as(misread)
      library.books.partition_point(book => not position.is_before(book.position()))
    }
  }

  Spot { shelf: @shelf, index }
}
