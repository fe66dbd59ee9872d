import ./helpers { book_titled, library_of }

const ranges: [Str; 2] = ["100-199", "200-299"]

// The titles around a book, with _ in its place.
fn row_around(title: Str, labels: [Str]) -> Text {
  library = library_of(labels, ranges)
  sought = book_titled(library, title)
  found = around(library, proper_spot(library, sought), sought)
  left = found.left.map(id => library.books[id].title)
  right = found.right.map(id => library.books[id].title)
  (left + ["_"] + right).join(" ")
}

test "the landmarks are the books that are in, on the same shelf" {
  labels = ["200", "150.6", "150.59*", "150.5", "150.45", "150.4*", "110", "099"]
  expect row_around("150.5", labels) == "110 150.45 _ 150.6"
  expect row_around("150.59*", labels) == "110 150.45 150.5 _ 150.6"
  expect row_around("200", labels) == "_"
}

test "a copy that's in is a landmark for a copy that's out, but not the other way round" {
  expect row_around("150*", ["150", "150*"]) == "150 _"
  expect row_around("150", ["150", "150*"]) == "_"
}

test "a book that no shelf covers is shown among its nearest neighbors" {
  expect row_around("099", ["200", "110*", "099", "050"]) == "050 _ 200"
}
