// The slip of missing a decimal point. A shelver who takes the digits after the point for a whole
// number sees .5945 as more than .86.
import ./call_number { CallNumber }
import ./landmarks { Beside }
import ./library { Book }
import ./slips { Slip }

// Coming from the right, the shelver puts the book after the first one that seems smaller, and
// coming from the left, before the first one that seems larger. It's a slip if that book is on the
// wrong side. `at` is the number's index in `call`.
pub spec fn is_missed_point(slip: Slip, books: [Book], call: CallNumber, at: Size) -> Bool {
  :beside(place) = slip.outcome else return false
  id = place.book
  book = books.get(id) else return false
  match (slip.kind, place.side) {
    (:missed_point_late, :after) => call.is_before(book.call)
      and stops_from_right(book, call, at)
      and every later in id + 1..books.size { not stops_from_right(books[later], call, at) }
    (:missed_point_early, :before) => book.call.is_before(call)
      and stops_from_left(book, call, at)
      and every earlier in 0..id { not stops_from_left(books[earlier], call, at) }
    else => false
  }
}

// The book at which a missed decimal point stops is one that's in.
pub spec fn has_no_absent_neighbor(slip: Slip, books: [Book]) -> Bool {
  slip.kind is not :missed_point_late | :missed_point_early
    or (slip.outcome is :beside(place)
      and place.book < books.size
      and books[place.book].status is :checked_in)
}

pub fn for_number(books: [Book], call: CallNumber, at: Size) -> List<Slip> {
  claim every slip: Slip { result.has(slip) == is_missed_point(slip, books, call, at) }

  // The book that's named as a neighbor is one that's in.
  claim every slip in result { has_no_absent_neighbor(slip, books) }

  var slips = List<Slip>()
  if books.find_last_where(book => stops_from_right(book, call, at)) is some(last)
      and call.is_before(books[last].call) {
    place = Beside { side: :after, book: last }
    slips.push(Slip { kind: :missed_point_late, outcome: :beside(place) })
  }

  if books.find_where(book => stops_from_left(book, call, at)) is some(first)
      and books[first].call.is_before(call) {
    place = Beside { side: :before, book: first }
    slips.push(Slip { kind: :missed_point_early, outcome: :beside(place) })
  }

  slips
}

fn stops_from_right(book: Book, call: CallNumber, at: Size) -> Bool {
  book.status is :checked_in
    and agree_to_point(book.call, call, at)
    and seems_smaller(book.call, call, at)
}

fn stops_from_left(book: Book, call: CallNumber, at: Size) -> Bool {
  book.status is :checked_in
    and agree_to_point(book.call, call, at)
    and seems_smaller(call, book.call, at)
}

fn agree_to_point(other: CallNumber, call: CallNumber, at: Size) -> Bool {
  part = other.parts.get(at) else return false
  part.is_number() and part.whole == call.parts[at].whole and other.parts[..at] == call.parts[..at]
}

// Compares the digits after the points as whole numbers, which may be too long for an Int.
fn seems_smaller(a: CallNumber, b: CallNumber, at: Size) -> Bool {
  (first, second) = (decimals_as_whole(a, at), decimals_as_whole(b, at))
  (first.size, first) < (second.size, second)
}

// This goes by the label, since a zero at the end makes the number seem larger.
fn decimals_as_whole(call: CallNumber, at: Size) -> Text {
  words = call.words()
  decimals = words[at].cut('.').1 else ""
  decimals[decimals.skip(0, "0")..]
}
