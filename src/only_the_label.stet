// The slip of reading only the label. If a call number fills several shelves, each has a share of
// its books, and a shelver who doesn't read the author and the title may add to any of them.
import ./landmarks { Beside }
import ./library { BookId, Library }
import ./shelves
import ./slips { Slip }

// The book that the slip leaves the missing one just after.
spec fn follows(slip: Slip) -> BookId? {
  if slip.outcome is :beside(place) and place.side is :after { place.book } else { none }
}

// The slip follows the last book of another shelf's share, whether or not that's in.
pub spec fn is_other_share(slip: Slip, library: Library, id: BookId) -> Bool {
  own = library.books.get(id) else return false
  last = follows(slip) else return false
  slip.kind is :only_the_label
    and last < library.books.size
    and library.books[last].call.parts == own.call.parts
    and library.homes[last] != library.homes[id]
    and (last + 1 == library.books.size
      or library.books[last + 1].call.parts != own.call.parts
      or library.homes[last + 1] != library.homes[last])
}

// Each other shelf where a book with the same call number belongs has a slip that leads there.
pub spec fn lead_to_every_share(slips: [Slip], library: Library, id: BookId) -> Bool {
  id < library.books.size and every other, book in library.books {
    if book.call.parts == library.books[id].call.parts
        and library.homes[other] != library.homes[id] {
      has_share(slips, library, library.homes[other])
    }
  }
}

spec fn has_share(slips: [Slip], library: Library, shelf: Size?) -> Bool {
  any slip in slips {
    slip.kind is :only_the_label
      and follows(slip) is some(last)
      and last < library.books.size
      and library.homes[last] == shelf
  }
}

// The slips for reading only the label come in shelf order.
pub spec fn shares_are_in_order(slips: [Slip], library: Library) -> Bool {
  every i in 0..slips.size {
    if slips[i].kind is :only_the_label {
      follows(slips[i]) is not none and every j in 0..i {
        share_shelf(slips[j], library) <= share_shelf(slips[i], library)
      }
    }
  }
}

// The shelf of the book that the slip follows, or -1 if there's none.
spec fn share_shelf(slip: Slip, library: Library) -> Int {
  last = follows(slip) else return -1
  home = library.homes.get(last) else return -1
  home else -1
}

pub fn other_shares(library: Library, id: BookId) -> List<Slip> {
  claim every slip: Slip { result.has(slip) == is_other_share(slip, library, id) }
  claim lead_to_every_share(result, library, id)
  claim shares_are_in_order(result, library)

  call = library.books[id].call
  start = library.books.partition_point(book => book.call.is_before(call))
  end = library.books.partition_point(book => not call.is_before(book.call))
  prove every i in start..end { library.books[i].call.parts == call.parts }
  prove every i in start..end {
    every j in start..i { (library.homes[j] else -1) <= (library.homes[i] else -1) }
  } by {
    shelves.shares_are_in_shelf_order(
      library.shelves,
      library.books[j].position(),
      library.books[i].position(),
    )
  }

  var slips = List<Slip>()
  for other in start..end {
    invariant every slip: Slip {
      slips.has(slip)
        == (is_other_share(slip, library, id) and follows(slip) is some(last) and last < other)
    }

    // They follow books that are in order, which is why their shelves are in order.
    invariant every i in 0..slips.size {
      follows(slips[i]) is some(last)
        and start <= last < other
        and every j in 0..i { follows(slips[j]) is some(earlier) and earlier < last }
    }

    invariant every earlier in start..other {
      library.homes[earlier] == library.homes[id]
        or has_share(slips, library, library.homes[earlier])
        or (other < end and library.homes[earlier] == library.homes[other])
    }

    home = library.homes[other]
    ends_share = other + 1 == end or library.homes[other + 1] != home
    if ends_share and home != library.homes[id] {
      place = Beside { side: :after, book: other }
      slips.push(Slip { kind: :only_the_label, outcome: :beside(place) })
    }
  }

  slips
}
