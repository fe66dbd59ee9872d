import ./filing { Position }
import ./helpers { book_titled, library_of }

fn edges_after(library: Library, misread: Str, sought: BookId) -> List<Edge> {
  call = helpers.call(misread)
  position = Position { call, rank: library.books[sought].rank }
  edges(library, call, collections.of(position, library.shelves), sought)
}

// The edges of the gap at `misread`, when the first of these books is the one that's sought.
fn edges_at(misread: Str, labels: [Str]) -> List<Text> {
  library = library_of(labels, ["400-419", "420-425", "430-439", "490-499", "FIC A-FIC M"])
  sought = book_titled(library, labels[0])
  edges_after(library, misread, sought)
    .map(edge => "{edge.side.word} {library.books[edge.book].title}")
}

test "a gap's edges are the nearest books on each side, the earlier first" {
  expect edges_at("429", ["492", "421", "425", "430", "431"]) == ["after 425", "before 430"]
}

test "a book with no shelf is passed over" {
  expect edges_at("428", ["482", "425", "427", "428", "429", "430"]) == ["after 425", "before 430"]
}

test "a book on loan is passed over, even if that leaves its shelf empty" {
  expect edges_at("429", ["492", "410", "425*", "430*", "431"]) == ["after 410", "before 431"]
}

test "the sought book is passed over" {
  expect edges_at("429", ["425", "421", "430"]) == ["after 421", "before 430"]
  expect edges_at("429", ["430", "421", "431"]) == ["after 421", "before 431"]
  expect edges_at("429", ["430"]).is_empty()
}

test "another copy of the sought book is an edge like any other" {
  expect edges_at("429", ["430", "430"]) == ["before 430"]
}

test "a side counts only if its book is in the same collection" {
  labels = ["400", "499", "FIC ADA", "FIC LEE"]
  expect edges_at("942", labels) == ["after 499"]
  expect edges_at("FIC ZOE", labels) == ["after FIC LEE"]
  expect edges_at(each("DAH", "J 429"), labels).is_empty()
}

test "another collection isn't passed over" {
  library = library_of(["HILL", "ADAMS", "FIC LEE", "SMITH"], ["A-D", "FIC A-FIC Z", "S-Z"])
  expect edges_after(library, "IHLL", 2) == [Edge { side: :before, book: 3 }]
}
