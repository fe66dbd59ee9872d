// The slips that a shelver could make with one book, and how each would have them file it.
import ./call_number { CallNumber }
import ./collections
import ./landmarks { Beside }
import ./library { BookId, Library }
import ./misread_labels { Misreading }
import ./missed_points
import ./only_the_label

// From the likeliest to the least likely. `wording` goes before the slip's `named_call`.
pub table Kind       | title: Str             | wording: Str {
  only_the_label     | "Read only the label"  | "anywhere among"
  overlooked_prefix  | "Overlooked prefix"    | "read as"
  missed_point_late  | "Missed decimal point" | "as a whole number, it follows"
  missed_point_early | "Missed decimal point" | "as a whole number, it precedes"
  swapped_digits     | "Swapped digits"       | "read as"
  ignored_decimals   | "Ignored decimals"     | "read as"
  skipped_digit      | "Skipped digit"        | "read as"
  swapped_letters    | "Swapped letters"      | "read as"
  look_alike_digit   | "Look-alike digit"     | "read as"
}

// A slip either has the book filed by a misread call number, or leaves it beside another book.
pub type Outcome = read_as(CallNumber) | beside(Beside)

pub data Slip { kind: Kind, outcome: Outcome }

// The shelf that the book `id` ends up on.
pub fn Slip.shelf(self, library: Library, id: BookId) -> Size? {
  match @outcome {
    :read_as(misread) => library.shelves.find(library.books[id].position_as(misread))
    :beside(place) => library.homes[place.book]
  }
}

// The call number that tells the librarian what happened to the book `id`.
pub fn Slip.named_call(self, library: Library, id: BookId) -> read CallNumber {
  // Reading only the label names the book's own, however its neighbor's is spelled.
  claim result == match (@kind, @outcome) {
    (:only_the_label, _) => library.books[id].call
    (_, :read_as(misread)) => misread
    (_, :beside(place)) => library.books[place.book].call
  }

  if @kind is :only_the_label { return library.books[id].call }
  match @outcome {
    :read_as(misread) => misread
    :beside(place) => library.books[place.book].call
  }
}

pub spec fn are_likeliest_first(slips: [Slip]) -> Bool {
  every i in 0..slips.size {
    every j in 0..i { Int(slips[j].kind) <= Int(slips[i].kind) }
  }
}

pub fn for_book(library: Library, id: BookId) -> List<Slip> {
  spec own = library.books[id].call
  spec own_words = own.words()
  spec prefixes = library.collection_of(id).prefixes.size
  spec is_numbered = library.collection_of(id).has_number
  spec is_prefix_alone = collections.is_prefix_alone(library.books[id].position(), library.shelves)
  claim are_likeliest_first(result)

  // Each slip is the book's own call number with one word misread in the way that it names, or a
  // missed decimal point, or another shelf's share of the call number. None is left out.
  claim every slip: Slip {
    result.has(slip)
      == ((not is_prefix_alone
          and misread_labels.is_misread_label(slip, own_words, prefixes, is_numbered))
        or (is_numbered and missed_points.is_missed_point(slip, library.books, own, prefixes))
        or only_the_label.is_other_share(slip, library, id))
  }

  // With no Dewey number, an overlooked prefix is ahead of the word that names the author, however
  // the ranges are written.
  claim if collections.find_author(library.books[id].position()) is some(author_at)
      and not collections.has_dewey_number(own) {
    every slip in result {
      if slip.kind is :overlooked_prefix {
        any dropped: Misreading {
          dropped.at < author_at and misread_labels.apply(dropped, own_words) == slip
        }
      }
    }
  }

  claim if is_prefix_alone { result.all(slip => slip.kind is :only_the_label) }
  claim every slip in result { missed_points.has_no_absent_neighbor(slip, library.books) }
  claim only_the_label.lead_to_every_share(result, library, id)
  claim only_the_label.shares_are_in_order(result, library)

  call = library.books[id].call
  shape = collections.shape_of(library.books[id].position(), library.shelves)
  var slips = misread_labels.for_label(call.words(), shape)
  if shape is :number_at(at) { slips += missed_points.for_number(library.books, call, at) }
  only_the_label.other_shares(library, id) + slips.sorted_by(slip => Int(slip.kind))
}
