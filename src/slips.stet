// The slips that a shelver could make with one book, and how each would have them file it.
import ./call_number { CallNumber }
import ./library { Book, BookId, Library }
import ./misreadings { Spelling }
import ./shelves { Shelves }

// From the likeliest to the least likely. `outcome` goes before the slip's `filed_as`.
pub table Kind       | title: Str             | outcome: Str {
  overlooked_prefix  | "Overlooked prefix"    | "read as"
  missed_point_late  | "Missed decimal point" | "as a whole number, it follows"
  missed_point_early | "Missed decimal point" | "as a whole number, it precedes"
  swapped_digits     | "Swapped digits"       | "read as"
  ignored_decimals   | "Ignored decimals"     | "read as"
  skipped_digit      | "Skipped digit"        | "read as"
  swapped_letters    | "Swapped letters"      | "read as"
  look_alike_digit   | "Look-alike digit"     | "read as"
}

// For a missed decimal point, `filed_as` is the call number of the book that it ends up beside.
pub data Slip { kind: Kind, filed_as: CallNumber }

// A wrong spelling of the word at position `at` in a call number. It's empty if it was overlooked.
data Misreading { kind: Kind, at: Size, word: Text }

pub spec fn are_likeliest_first(slips: [Slip]) -> Bool {
  every i in 0..slips.size {
    every j in 0..i { Int(slips[j].kind) <= Int(slips[i].kind) }
  }
}

pub fn for_book(library: Library, id: BookId) -> List<Slip> {
  claim are_likeliest_first(result)

  call = library.books[id].call
  words = call.words()
  start = prefix_size(call, library.shelves)
  has_number = call.parts[start].is_number()
  author_at = if has_number { start + 1 } else { start }

  var found = List<Misreading>()
  for at in 0..start {
    found.push(Misreading { kind: :overlooked_prefix, at, word: "" })
  }

  if has_number {
    number = words[start].char_list()
    found += of_word(:swapped_digits, start, misreadings.swapped_digits(number))
    found += of_word(:ignored_decimals, start, misreadings.ignored_decimals(number))
    found += of_word(:skipped_digit, start, misreadings.skipped_digits(number))
    found += of_word(:look_alike_digit, start, misreadings.look_alike_digits(number))
  }

  if words.get(author_at) is some(author) {
    found += of_word(:swapped_letters, author_at, misreadings.swapped_letters(author.char_list()))
  }

  var slips = found.filter_map(misreading => apply(misreading, words))
  if has_number { slips += missed_points(library.books, call, start) }
  slips.sorted_by(slip => Int(slip.kind))
}

// How many words name the collection. That's all those before a Dewey number. Without one, only the
// shelves can tell the collection in "J FIC DAHL" from the author in "FIC LE GUIN".
fn prefix_size(call: CallNumber, shelves: Shelves) -> Size {
  claim result < call.parts.size

  if call.parts.find_where(part => part.is_number()) is some(at) and is_dewey(call.words(), at) {
    return at
  }

  call.parts.find_where(part => part.is_number() or not shelves.has_prefix(part.letters))
    else call.parts.size - 1
}

// A number is a volume or a year unless it comes first, or has three digits and doesn't follow V.
fn is_dewey(words: [Text], at: Size) -> Bool {
  at == 0 or (words[at].cut('.').0.size == 3 and words[at - 1] is not "V" | "VOL")
}

fn of_word(kind: Kind, at: Size, spellings: [Spelling]) -> List<Misreading> {
  spellings.map(spelling => Misreading { kind, at, word: text_of(spelling) })
}

fn text_of(chars: [Char]) -> Text { chars.map(char => "{char}").join("") }

// Returns none if the slip makes a number too large to be a call number.
fn apply(misreading: Misreading, words: [Text]) -> Slip? {
  var misread = copy words
  misread[misreading.at] = misreading.word
  misread.retain(word => not word.is_empty())
  Slip { kind: misreading.kind, filed_as: try CallNumber.read(misread.join(" ")) }
}

// A shelver who takes the digits after the point for a whole number sees .5945 as more than .86.
// Coming from the right, they put the book after the first one that seems smaller, and coming from
// the left, before the first one that seems larger. `at` is the number's position in `call`.
fn missed_points(books: [Book], call: CallNumber, at: Size) -> List<Slip> {
  // The book that's named as a neighbor is one that's in.
  claim every slip in result {
    any book in books { book.call == slip.filed_as and book.status is :checked_in }
  }

  peers = books.filter(book => book.status is :checked_in and agree_to_point(book.call, call, at))
  var slips = List<Slip>()
  if peers.last_where(book => seems_smaller(book.call, call, at)) is some(last)
      and call.is_before(last.call) {
    slips.push(Slip { kind: :missed_point_late, filed_as: last.call })
  }

  if peers.first_where(book => seems_smaller(call, book.call, at)) is some(first)
      and first.call.is_before(call) {
    slips.push(Slip { kind: :missed_point_early, filed_as: first.call })
  }

  slips
}

fn agree_to_point(other: CallNumber, call: CallNumber, at: Size) -> Bool {
  part = other.parts.get(at) else return false
  part.is_number() and part.whole == call.parts[at].whole and other.parts[..at] == call.parts[..at]
}

// Compares the digits after the points as whole numbers, which may be too long for an Int.
fn seems_smaller(a: CallNumber, b: CallNumber, at: Size) -> Bool {
  (first, second) = (decimals_as_whole(a, at), decimals_as_whole(b, at))
  (first.size, first) < (second.size, second)
}

// This goes by the label, since a zero at the end makes the number seem larger.
fn decimals_as_whole(call: CallNumber, at: Size) -> Text {
  words = call.words()
  decimals = words[at].cut('.').1 else ""
  decimals[decimals.skip(0, "0")..]
}
