// The slips that a shelver could make with one book, and how each would have them file it.
import ./call_number { CallNumber }
import ./collections { Collection }
import ./filing { Position }
import ./library { Book, BookId, Library }
import ./misread_labels { Misreading }
import ./missed_points
import ./only_the_label

// From the likeliest to the least likely. `outcome` goes before the slip's `filed_as`.
pub table Kind       | title: Str             | outcome: Str {
  only_the_label     | "Read only the label"  | "anywhere among"
  overlooked_prefix  | "Overlooked prefix"    | "read as"
  missed_point_late  | "Missed decimal point" | "as a whole number, it follows"
  missed_point_early | "Missed decimal point" | "as a whole number, it precedes"
  swapped_digits     | "Swapped digits"       | "read as"
  ignored_decimals   | "Ignored decimals"     | "read as"
  skipped_digit      | "Skipped digit"        | "read as"
  swapped_letters    | "Swapped letters"      | "read as"
  look_alike_digit   | "Look-alike digit"     | "read as"
}

// A slip either misreads the call number as `filed_as`, or leaves the book beside a `neighbor`,
// whose call number that is.
pub data Slip { kind: Kind, filed_as: CallNumber, neighbor: BookId? = none }

// The shelf that the book `id` ends up on.
pub fn Slip.shelf(self, library: Library, id: BookId) -> Size? {
  if @neighbor is some(other) { return library.homes[other] }
  library.shelves.find(@position_of(library.books[id]))
}

// A book whose call number is misread keeps its own author and title.
pub fn Slip.position_of(self, book: Book) -> Position {
  Position { call: @filed_as, rank: book.rank }
}

// The collection that the book `id` is taken to be in. Swapped letters never change its prefixes,
// even if they happen to spell one.
pub fn Slip.collection(self, library: Library, id: BookId) -> Collection {
  claim if @kind is :swapped_letters { result == library.collection_of(id) }

  if @kind is :swapped_letters { return library.collection_of(id) }
  collections.of(@position_of(library.books[id]), library.shelves)
}

pub spec fn are_likeliest_first(slips: [Slip]) -> Bool {
  every i in 0..slips.size {
    every j in 0..i { Int(slips[j].kind) <= Int(slips[i].kind) }
  }
}

pub fn for_book(library: Library, id: BookId) -> List<Slip> {
  spec own = library.books[id].call
  spec own_words = own.words()
  spec prefixes = library.collection_of(id).prefixes.size
  spec is_numbered = library.collection_of(id).has_number
  spec is_prefix_alone = collections.is_prefix_alone(library.books[id].position(), library.shelves)
  claim are_likeliest_first(result)

  // Each slip is the book's own call number with one word misread in the way that it names, or a
  // missed decimal point, or another shelf's share of the call number. None is left out.
  claim every slip: Slip {
    result.has(slip)
      == ((not is_prefix_alone and any misreading: Misreading {
        misread_labels.is_one_slip(misreading, own_words, prefixes, is_numbered)
          and misread_labels.apply(misreading, own_words) == slip
      })
        or (is_numbered and missed_points.is_missed_point(slip, library.books, own, prefixes))
        or only_the_label.is_other_share(slip, library, id))
  }

  // With no Dewey number, an overlooked prefix is ahead of the word that names the author, however
  // the ranges are written.
  claim if collections.find_author(library.books[id].position()) is some(author_at)
      and not collections.has_dewey_number(own) {
    every slip in result {
      if slip.kind is :overlooked_prefix {
        any dropped: Misreading {
          dropped.at < author_at and misread_labels.apply(dropped, own_words) == slip
        }
      }
    }
  }

  claim if is_prefix_alone { result.all(slip => slip.kind is :only_the_label) }
  claim every slip in result { missed_points.has_no_absent_neighbor(slip, library.books) }
  claim only_the_label.lead_to_every_share(result, library, id)
  claim only_the_label.shares_are_in_order(result, library)

  call = library.books[id].call
  words = call.words()
  shape = collections.shape_of(library.books[id].position(), library.shelves)
  var slips = misread_labels.all_misreadings(words, shape)
    .filter_map(found => misread_labels.apply(found, words))
  if shape is :number_at(at) { slips += missed_points.for_number(library.books, call, at) }
  only_the_label.other_shares(library, id) + slips.sorted_by(slip => Int(slip.kind))
}
