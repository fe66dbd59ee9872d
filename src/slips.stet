// The slips that a shelver could make with one book, and how each would have them file it.
import ./call_number { CallNumber }
import ./collections { Collection, Shape }
import ./filing { Position }
import ./library { Book, BookId, Library }
import ./misreadings { Spelling }
import ./only_the_label

// From the likeliest to the least likely. `outcome` goes before the slip's `filed_as`.
pub table Kind       | title: Str             | outcome: Str {
  only_the_label     | "Read only the label"  | "anywhere among"
  overlooked_prefix  | "Overlooked prefix"    | "read as"
  missed_point_late  | "Missed decimal point" | "as a whole number, it follows"
  missed_point_early | "Missed decimal point" | "as a whole number, it precedes"
  swapped_digits     | "Swapped digits"       | "read as"
  ignored_decimals   | "Ignored decimals"     | "read as"
  skipped_digit      | "Skipped digit"        | "read as"
  swapped_letters    | "Swapped letters"      | "read as"
  look_alike_digit   | "Look-alike digit"     | "read as"
}

// A slip either misreads the call number as `filed_as`, or leaves the book beside a `neighbor`,
// whose call number that is.
pub data Slip { kind: Kind, filed_as: CallNumber, neighbor: BookId? = none }

// The shelf that the book `id` ends up on.
pub fn Slip.shelf(self, library: Library, id: BookId) -> Size? {
  if @neighbor is some(other) { return library.homes[other] }
  library.shelves.find(@position_of(library.books[id]))
}

// A book whose call number is misread keeps its own author and title.
pub fn Slip.position_of(self, book: Book) -> Position {
  Position { call: @filed_as, rank: book.rank }
}

// The collection that the book `id` is taken to be in. Swapped letters never change its prefixes,
// even if they happen to spell one.
pub fn Slip.collection(self, library: Library, id: BookId) -> Collection {
  claim if @kind is :swapped_letters { result == library.collection_of(id) }

  if @kind is :swapped_letters { return library.collection_of(id) }
  collections.of(@position_of(library.books[id]), library.shelves)
}

// A wrong spelling of the word at index `at` in a call number. It's empty if it was overlooked.
data Misreading { kind: Kind, at: Size, word: Spelling }

pub spec fn are_likeliest_first(slips: [Slip]) -> Bool {
  every i in 0..slips.size {
    every j in 0..i { Int(slips[j].kind) <= Int(slips[i].kind) }
  }
}

// The book at which a missed decimal point stops is one that's in.
pub spec fn has_no_absent_neighbor(slip: Slip, books: [Book]) -> Bool {
  slip.kind is not :missed_point_late | :missed_point_early
    or (slip.neighbor is some(id)
      and id < books.size
      and books[id].call == slip.filed_as
      and books[id].status is :checked_in)
}

pub fn for_book(library: Library, id: BookId) -> List<Slip> {
  spec own = library.books[id].call
  spec own_words = own.words()
  spec prefixes = library.collection_of(id).prefixes.size
  spec is_numbered = library.collection_of(id).has_number
  spec is_prefix_alone = collections.is_prefix_alone(library.books[id].position(), library.shelves)
  claim are_likeliest_first(result)

  // Each slip is the book's own call number with one word misread in the way that it names, or a
  // missed decimal point, or another shelf's share of the call number. None is left out.
  claim every slip: Slip {
    result.has(slip)
      == ((not is_prefix_alone and any misreading: Misreading {
        is_one_slip(misreading, own_words, prefixes, is_numbered)
          and apply(misreading, own_words) == slip
      })
        or (is_numbered and is_missed_point(slip, library.books, own, prefixes))
        or only_the_label.is_other_share(slip, library, id))
  }

  // With no Dewey number, an overlooked prefix is ahead of the word that names the author, however
  // the ranges are written.
  claim if collections.find_author(library.books[id].position()) is some(author_at)
      and not collections.has_dewey_number(own) {
    every slip in result {
      if slip.kind is :overlooked_prefix {
        any dropped: Misreading { dropped.at < author_at and apply(dropped, own_words) == slip }
      }
    }
  }

  claim if is_prefix_alone { result.all(slip => slip.kind is :only_the_label) }
  claim every slip in result { has_no_absent_neighbor(slip, library.books) }
  claim only_the_label.lead_to_every_share(result, library, id)
  claim only_the_label.shares_are_in_order(result, library)

  call = library.books[id].call
  words = call.words()
  shape = collections.shape_of(library.books[id].position(), library.shelves)
  var slips = all_misreadings(words, shape).filter_map(found => apply(found, words))
  if shape is :number_at(at) { slips += missed_points(library.books, call, at) }
  only_the_label.other_shares(library, id) + slips.sorted_by(slip => Int(slip.kind))
}

// The words are `start` prefixes, and then perhaps a number. Letters are swapped in the next one,
// which needn't be the word that names the author.
spec fn is_one_slip(misreading: Misreading, words: [Text], start: Int, has_number: Bool) -> Bool {
  is_overlooked(misreading, words, start)
    or (has_number and has_wrong_digits(misreading, words, start))
    or has_wrong_letters(misreading, words, if has_number { start + 1 } else { start })
}

spec fn is_overlooked(misreading: Misreading, words: [Text], prefixes: Int) -> Bool {
  misreading.kind is :overlooked_prefix
    and misreading.at < min(prefixes, words.size)
    and misreading.word.size == 0
}

spec fn has_wrong_digits(misreading: Misreading, words: [Text], at: Int) -> Bool {
  if misreading.at != at or at >= words.size { return false }
  (right, wrong) = (words[at].chars.remaining(), misreading.word)
  match misreading.kind {
    :swapped_digits => misreadings.is_digit_swap(right, wrong)
    :ignored_decimals => misreadings.is_without_decimals(right, wrong)
    :skipped_digit => misreadings.is_digit_skip(right, wrong)
    :look_alike_digit => misreadings.is_look_alike(right, wrong)
    else => false
  }
}

spec fn has_wrong_letters(misreading: Misreading, words: [Text], at: Int) -> Bool {
  misreading.kind is :swapped_letters
    and misreading.at == at
    and at < words.size
    and misreadings.is_letter_swap(words[at].chars.remaining(), misreading.word)
}

fn all_misreadings(words: [Text], shape: Shape) -> List<Misreading> {
  claim every misreading: Misreading {
    result.has(misreading) == match shape {
      :prefix_alone => false
      :number_at(at) => is_one_slip(misreading, words, at, true)
      :word_at(at) => is_one_slip(misreading, words, at, false)
    }
  }

  match shape {
    :prefix_alone => []
    :number_at(at) => of_prefixes(words, at) + of_digits(words, at) + of_letters(words, at + 1)
    :word_at(at) => of_prefixes(words, at) + of_letters(words, at)
  }
}

fn of_prefixes(words: [Text], count: Size) -> List<Misreading> {
  require count < words.size
  claim every found: Misreading { result.has(found) == is_overlooked(found, words, count) }

  List.filled_by(count, at => Misreading { kind: :overlooked_prefix, at, word: [] })
}

fn of_digits(words: [Text], at: Size) -> List<Misreading> {
  claim every found: Misreading { result.has(found) == has_wrong_digits(found, words, at) }

  number = words[at].char_list()
  of_word(:swapped_digits, at, misreadings.swapped_digits(number))
    + of_word(:ignored_decimals, at, misreadings.ignored_decimals(number))
    + of_word(:skipped_digit, at, misreadings.skipped_digits(number))
    + of_word(:look_alike_digit, at, misreadings.look_alike_digits(number))
}

// A label may end at its number, and then it has no letters to swap.
fn of_letters(words: [Text], at: Size) -> List<Misreading> {
  claim every found: Misreading { result.has(found) == has_wrong_letters(found, words, at) }

  word = words.get(at) else return []
  of_word(:swapped_letters, at, misreadings.swapped_letters(word.char_list()))
}

fn of_word(kind: Kind, at: Size, spellings: [Spelling]) -> List<Misreading> {
  claim every found: Misreading {
    result.has(found) == (found.kind == kind and found.at == at and spellings.has(found.word))
  }

  spellings.map(word => Misreading { kind, at, word })
}

// Returns none if the slip makes a number too large to be a call number.
fn apply(misreading: Misreading, words: [Text]) -> Slip? {
  claim if result is some(slip) { slip.kind == misreading.kind and slip.neighbor is none }
  claim result?.filed_as == CallNumber.read(misread_words(misreading, words).join(" "))

  label = misread_words(misreading, words).join(" ")
  Slip { kind: misreading.kind, filed_as: try CallNumber.read(label) }
}

fn misread_words(misreading: Misreading, words: [Text]) -> List<Text> {
  spec at = misreading.at
  require misreading.at < words.size

  // The other words stay as they are.
  claim if misreading.word.is_empty() {
    result == words.without(at)
  } else {
    result == words.with_item_at(at, result[at]) and result[at].char_list() == misreading.word
  }

  var misread = copy words
  if misreading.word.is_empty() {
    misread.remove(misreading.at)
  } else {
    misread[misreading.at] = text_of(misreading.word)
  }

  misread
}

fn text_of(chars: [Char]) -> Text {
  claim result.chars.remaining() == chars

  var text = ""
  for char in chars { text.push_char(char) }

  text
}

// A shelver who takes the digits after the point for a whole number sees .5945 as more than .86.
// Coming from the right, they put the book after the first one that seems smaller, and coming from
// the left, before the first one that seems larger. It's a slip if that book is on the wrong side.
// `at` is the number's index in `call`.
spec fn is_missed_point(slip: Slip, books: [Book], call: CallNumber, at: Size) -> Bool {
  id = slip.neighbor else return false
  book = books.get(id) else return false
  book.call == slip.filed_as and match slip.kind {
    :missed_point_late => call.is_before(book.call)
      and stops_from_right(book, call, at)
      and every later in id + 1..books.size { not stops_from_right(books[later], call, at) }
    :missed_point_early => book.call.is_before(call)
      and stops_from_left(book, call, at)
      and every earlier in 0..id { not stops_from_left(books[earlier], call, at) }
    else => false
  }
}

fn missed_points(books: [Book], call: CallNumber, at: Size) -> List<Slip> {
  claim every slip: Slip { result.has(slip) == is_missed_point(slip, books, call, at) }

  // The book that's named as a neighbor is one that's in.
  claim every slip in result { has_no_absent_neighbor(slip, books) }

  var slips = List<Slip>()
  if books.find_last_where(book => stops_from_right(book, call, at)) is some(last)
      and call.is_before(books[last].call) {
    slips.push(Slip { kind: :missed_point_late, filed_as: books[last].call, neighbor: last })
  }

  if books.find_where(book => stops_from_left(book, call, at)) is some(first)
      and books[first].call.is_before(call) {
    slips.push(Slip { kind: :missed_point_early, filed_as: books[first].call, neighbor: first })
  }

  slips
}

fn stops_from_right(book: Book, call: CallNumber, at: Size) -> Bool {
  book.status is :checked_in
    and agree_to_point(book.call, call, at)
    and seems_smaller(book.call, call, at)
}

fn stops_from_left(book: Book, call: CallNumber, at: Size) -> Bool {
  book.status is :checked_in
    and agree_to_point(book.call, call, at)
    and seems_smaller(call, book.call, at)
}

fn agree_to_point(other: CallNumber, call: CallNumber, at: Size) -> Bool {
  part = other.parts.get(at) else return false
  part.is_number() and part.whole == call.parts[at].whole and other.parts[..at] == call.parts[..at]
}

// Compares the digits after the points as whole numbers, which may be too long for an Int.
fn seems_smaller(a: CallNumber, b: CallNumber, at: Size) -> Bool {
  (first, second) = (decimals_as_whole(a, at), decimals_as_whole(b, at))
  (first.size, first) < (second.size, second)
}

// This goes by the label, since a zero at the end makes the number seem larger.
fn decimals_as_whole(call: CallNumber, at: Size) -> Text {
  words = call.words()
  decimals = words[at].cut('.').1 else ""
  decimals[decimals.skip(0, "0")..]
}
