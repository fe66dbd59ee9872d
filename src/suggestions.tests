import ./helpers { book_titled, library_in, library_of }
import ./library { Book }
import ./model { Holdings, Place, Sides }
import ./screens { list_to_check, spines_after }
import ./slips { Kind }

// The suggestions for the first of these books.
fn suggested(labels: [Str], ranges: [Str]) -> List<Text> {
  library = library_of(labels, ranges)
  id = book_titled(library, labels[0])
  for_book(library, id).map(found => {
    named = found.slip.named_call(library, id)
    "{library.shelves.all[found.shelf].name}: {found.slip.kind} {named.label}"
  })
}

test "each shelf is listed once, under the likeliest slip that leads there" {
  // 614.5 is a swap and 541.5 a look-alike, and both lead to the first shelf for children.
  expect suggested(["J 641.5"], ["000-999", "J 500-J 619", "J 620-J 699", "J 700-J 999"]) == [
    "000-999: overlooked_prefix 641.5",
    "J 500-J 619: swapped_digits J 614.5",
    "J 700-J 999: look_alike_digit J 841.5",
  ]
}

test "a slip that leads home, or to no shelf, isn't listed" {
  expect suggested(["J 641.5"], ["J 000-J 999"]).is_empty()
  expect suggested(["641.5"], []).is_empty()
}

test "a book with no shelf of its own still has suggestions" {
  expect suggested(["YA 641.5"], ["600-699"]) == ["600-699: overlooked_prefix 641.5"]
}

test "a slip into a gap doesn't lead home, or on to the shelf beyond" {
  expect suggested(["421", "405", "420", "400"], ["400-400", "405-405", "420-429"])
    == ["405-405: swapped_digits 412", "400-400: swapped_digits 241"]
}

test "a slip into a gap takes a shelf from a less likely slip that leads straight there" {
  ranges = ["500-599", "630-699"]
  expect suggested(["641"], ranges) == ["500-599: look_alike_digit 541"]
  expect suggested(["641", "550"], ranges) == ["500-599: swapped_digits 614"]
}

test "a missed decimal point that stops at a book with no shelf isn't listed" {
  expect suggested(["222.2222", "222.9", "223"], ["222.2-222.2", "223-223"])
    .all(row => not row.contains("missed_point"))
}

test "after a missed decimal point, the book is on the right side of its neighbor" {
  labels = ["641.55", "641.333", "641.444", "641.6", "641.7", "641.777"]
  library = library_of(labels, ["641.3-641.4", "641.5-641.5", "641.6-641.9"])
  id = book_titled(library, labels[0])
  spots = for_book(library, id).map(found => found.spot(library, id))
  expect spots == [Spot { shelf: 2, index: 5 }, Spot { shelf: 0, index: 0 }]
}

test "a missed decimal point leads to the shelf of the very book at which it stops" {
  (status, shelf, neighbor) = each(("in", "C", "Tarts"), ("on loan", "B", "Cakes"))
  holdings = """
    call number,title,author,status
    641.5945 HAZ,Pasta,,in
    641.86 LEE,Cakes,Ann Lee,in
    641.86 LEE,Tarts,Ann Lee,{status}
    """
  shelves = """
    shelf,first,last,first author,first title
    A,641,641.7,,
    B,641.8,641.86 LEE,,
    C,641.86 LEE,641.89,Ann Lee,Pies
    """
  library = library_in(holdings, shelves)
  rows = list_to_check(library, "pasta")
  expect rows[0] == "{shelf} Missed decimal point as a whole number, it follows 641.86 LEE"

  // No range covers 614.5945, and the first other book after it is Cakes.
  from_gap = "B Swapped digits read as 614.5945 HAZ, before 641.86 LEE"
  expect rows[1..].join("\n") == if shelf == "C" { from_gap } else { "" }
  expect spines_after(library, "/pasta\r\r") == [neighbor, "_"]
}

// A model that works on plain numbers. A book is a prefix and five digits, of which the last two
// follow the point, and in each collection there's a shelf for each half of a whole number.
type Digit = Int where 0 <= it <= 9
data ModelBook { is_junior: Bool, digits: [Digit; 5] }

fn ModelBook.label(self) -> Text {
  [a, b, c, d, e] = @digits
  "{if @is_junior { "J " } else { "" }}{a}{b}{c}.{d}{e}"
}

fn ModelBook.shelf(self) -> Int {
  [a, b, c, d, _] = @digits
  (if @is_junior { 2000 } else { 0 }) + (a * 100 + b * 10 + c) * 2 + d / 5
}

// The shelves that one slip of this kind leads to. A book that's alone has no neighbors to be
// compared with, and these have no letters.
fn ModelBook.shelves_after(self, kind: Kind) -> List<Int> {
  [a, b, c, d, e] = @digits
  var changed = List<[Digit; 5]>()
  match kind {
    :overlooked_prefix => return [ModelBook { ..self, is_junior: false }.shelf()]
    :swapped_digits =>
      changed = [[b, a, c, d, e], [a, c, b, d, e], [a, b, d, c, e], [a, b, c, e, d]]
    :ignored_decimals => changed = [[a, b, c, 0, 0]]
    :skipped_digit => changed = [[a, b, c, e, 0], [a, b, c, d, 0]]
    :look_alike_digit => for place in 0..5 {
      for other in 0..=9 {
        pair = (min(other, @digits[place]), max(other, @digits[place]))
        if pair is (0, 8) | (1, 7) | (3, 8) | (5, 6) | (6, 8) {
          var digits = @digits
          digits[place] = other
          changed.push(digits)
        }
      }
    }
    :only_the_label | :missed_point_late | :missed_point_early | :swapped_letters => {}
  }

  changed.map(digits => ModelBook { ..self, digits }.shelf())
}

fn half_number_ranges() -> List<Text> {
  var ranges = List<Text>()
  for prefix in ["", "J "] {
    for whole in 0..1000 {
      class = "{prefix}{whole.zero_pad(3)}"
      ranges += ["{class}-{class}.4", "{class}.5-{class}.9"]
    }
  }

  ranges
}

test "the suggestions agree with a model" (books: List<ModelBook>) {
  shelves = helpers.shelves_of(half_number_ranges().map(range => range[..]))
  for book in books.first_items(10) {
    var expected = Map<Int, Kind>()
    for kind in Kind.all {
      for shelf in book.shelves_after(kind) {
        if shelf != book.shelf() and not expected.has(shelf) { expected[shelf] = kind }
      }
    }

    found = for_book(Library.new(library_of([book.label()], []).books, shelves), 0)
    expect found.size == expected.size
    expect Map.of(found, one => (Int(one.shelf), one.slip.kind)) == expected
    expect found.map(one => Int(one.slip.kind)).is_sorted()
  }
}

fn sides_of(library: Library, spot: Spot, id: BookId) -> Sides {
  near = landmarks.around(library, spot, id)
  Sides {
    left: near.left.map(other => library.books[other].title),
    right: near.right.map(other => library.books[other].title),
  }
}

test "each book's places and landmarks agree with a model of a whole library" (holdings: Holdings) {
  (library, copies) = (model.real_library(holdings), model.in_shelf_order(holdings))
  expect library.books.map(book => book.title) == copies.map(one => one.title)
  for id, sought in copies {
    expect sides_of(library, landmarks.proper_spot(library, id), id)
      == model.proper_sides(copies, sought)
    places = for_book(library, id).map(found => Place {
      shelf: library.shelves.all[found.shelf].name,
      kind: found.slip.kind,
      named_label: found.slip.named_call(library, id).label,
      edge: found.edge.map(edge => "{edge.side.word} {library.books[edge.book].title}") else "",
      sides: sides_of(library, found.spot(library, id), id),
    })

    expect places == model.places(copies, sought)
  }
}

// Each book in order, with its shelf and the places to check for it.
fn all_places(library: Library) -> List<(Text, Spot, List<(Kind, Spot)>)> {
  List.filled_by(
    library.books.size,
    id => (
      library.books[id].title,
      landmarks.proper_spot(library, id),
      for_book(library, id).map(found => (found.slip.kind, found.spot(library, id))),
    ),
  )
}

test "a comma for a decimal point changes no book's place or shelves to check" (
  holdings: Holdings,
  has_comma: [Bool; 12],
) {
  library = model.real_library(holdings)
  var books = copy library.books
  for id, edit book in books {
    label = if has_comma[id] { book.call.label.replace(".", ",") } else { book.call.label }
    book = Book(helpers.call(label), book.title, book.author, book.status)
  }

  point = each(".", ",")
  ranges = library.shelves.all.map(shelf => shelf.name.replace(".", point))
  rewritten = Library.new(books, helpers.shelves_of(ranges.map(range => range[..])))
  expect all_places(rewritten) == all_places(library)
}

test "a book that's put beside any with its call number is at home, or on a shelf to check" (
  holdings: Holdings,
) {
  library = model.real_library(holdings)
  for id, book in library.books {
    checked = for_book(library, id).map(found => found.shelf)
    for other, beside in library.books {
      shelf = library.homes[other] else continue
      if beside.call == book.call { expect library.homes[id] == shelf or checked.has(shelf) }
    }
  }
}

test "a shelf that has no book with the call number isn't listed for reading only the label" {
  expect suggested(["555"], ["555-555", "555-555;Lee"]).is_empty()
}
