// The slips that a shelver could make with one book, and how each would have them file it.
import ./call_number { CallNumber }
import ./collections { Collection, Shape }
import ./filing { Position }
import ./library { Book, BookId, Library }
import ./misreadings { Spelling }
import ./missed_points
import ./only_the_label

// From the likeliest to the least likely. `outcome` goes before the slip's `filed_as`.
pub table Kind       | title: Str             | outcome: Str {
  only_the_label     | "Read only the label"  | "anywhere among"
  overlooked_prefix  | "Overlooked prefix"    | "read as"
  missed_point_late  | "Missed decimal point" | "as a whole number, it follows"
  missed_point_early | "Missed decimal point" | "as a whole number, it precedes"
  swapped_digits     | "Swapped digits"       | "read as"
  ignored_decimals   | "Ignored decimals"     | "read as"
  skipped_digit      | "Skipped digit"        | "read as"
  swapped_letters    | "Swapped letters"      | "read as"
  look_alike_digit   | "Look-alike digit"     | "read as"
}

// A slip either misreads the call number as `filed_as`, or leaves the book beside a `neighbor`,
// whose call number that is.
pub data Slip { kind: Kind, filed_as: CallNumber, neighbor: BookId? = none }

// The shelf that the book `id` ends up on.
pub fn Slip.shelf(self, library: Library, id: BookId) -> Size? {
  if @neighbor is some(other) { return library.homes[other] }
  library.shelves.find(@position_of(library.books[id]))
}

// A book whose call number is misread keeps its own author and title.
pub fn Slip.position_of(self, book: Book) -> Position {
  Position { call: @filed_as, rank: book.rank }
}

// The collection that the book `id` is taken to be in. Swapped letters never change its prefixes,
// even if they happen to spell one.
pub fn Slip.collection(self, library: Library, id: BookId) -> Collection {
  claim if @kind is :swapped_letters { result == library.collection_of(id) }

  if @kind is :swapped_letters { return library.collection_of(id) }
  collections.of(@position_of(library.books[id]), library.shelves)
}

// A wrong spelling of the word at index `at` in a call number. It's empty if it was overlooked.
data Misreading { kind: Kind, at: Size, word: Spelling }

pub spec fn are_likeliest_first(slips: [Slip]) -> Bool {
  every i in 0..slips.size {
    every j in 0..i { Int(slips[j].kind) <= Int(slips[i].kind) }
  }
}

pub fn for_book(library: Library, id: BookId) -> List<Slip> {
  spec own = library.books[id].call
  spec own_words = own.words()
  spec prefixes = library.collection_of(id).prefixes.size
  spec is_numbered = library.collection_of(id).has_number
  spec is_prefix_alone = collections.is_prefix_alone(library.books[id].position(), library.shelves)
  claim are_likeliest_first(result)

  // Each slip is the book's own call number with one word misread in the way that it names, or a
  // missed decimal point, or another shelf's share of the call number. None is left out.
  claim every slip: Slip {
    result.has(slip)
      == ((not is_prefix_alone and any misreading: Misreading {
        is_one_slip(misreading, own_words, prefixes, is_numbered)
          and apply(misreading, own_words) == slip
      })
        or (is_numbered and missed_points.is_missed_point(slip, library.books, own, prefixes))
        or only_the_label.is_other_share(slip, library, id))
  }

  // With no Dewey number, an overlooked prefix is ahead of the word that names the author, however
  // the ranges are written.
  claim if collections.find_author(library.books[id].position()) is some(author_at)
      and not collections.has_dewey_number(own) {
    every slip in result {
      if slip.kind is :overlooked_prefix {
        any dropped: Misreading { dropped.at < author_at and apply(dropped, own_words) == slip }
      }
    }
  }

  claim if is_prefix_alone { result.all(slip => slip.kind is :only_the_label) }
  claim every slip in result { missed_points.has_no_absent_neighbor(slip, library.books) }
  claim only_the_label.lead_to_every_share(result, library, id)
  claim only_the_label.shares_are_in_order(result, library)

  call = library.books[id].call
  words = call.words()
  shape = collections.shape_of(library.books[id].position(), library.shelves)
  var slips = all_misreadings(words, shape).filter_map(found => apply(found, words))
  if shape is :number_at(at) { slips += missed_points.for_number(library.books, call, at) }
  only_the_label.other_shares(library, id) + slips.sorted_by(slip => Int(slip.kind))
}

// The words are `start` prefixes, and then perhaps a number. Letters are swapped in the next one,
// which needn't be the word that names the author.
spec fn is_one_slip(misreading: Misreading, words: [Text], start: Int, has_number: Bool) -> Bool {
  is_overlooked(misreading, words, start)
    or (has_number and has_wrong_digits(misreading, words, start))
    or has_wrong_letters(misreading, words, if has_number { start + 1 } else { start })
}

spec fn is_overlooked(misreading: Misreading, words: [Text], prefixes: Int) -> Bool {
  misreading.kind is :overlooked_prefix
    and misreading.at < min(prefixes, words.size)
    and misreading.word.size == 0
}

spec fn has_wrong_digits(misreading: Misreading, words: [Text], at: Int) -> Bool {
  if misreading.at != at or at >= words.size { return false }
  (right, wrong) = (words[at].chars.remaining(), misreading.word)
  match misreading.kind {
    :swapped_digits => misreadings.is_digit_swap(right, wrong)
    :ignored_decimals => misreadings.is_without_decimals(right, wrong)
    :skipped_digit => misreadings.is_digit_skip(right, wrong)
    :look_alike_digit => misreadings.is_look_alike(right, wrong)
    else => false
  }
}

spec fn has_wrong_letters(misreading: Misreading, words: [Text], at: Int) -> Bool {
  misreading.kind is :swapped_letters
    and misreading.at == at
    and at < words.size
    and misreadings.is_letter_swap(words[at].chars.remaining(), misreading.word)
}

fn all_misreadings(words: [Text], shape: Shape) -> List<Misreading> {
  claim every misreading: Misreading {
    result.has(misreading) == match shape {
      :prefix_alone => false
      :number_at(at) => is_one_slip(misreading, words, at, true)
      :word_at(at) => is_one_slip(misreading, words, at, false)
    }
  }

  match shape {
    :prefix_alone => []
    :number_at(at) => of_prefixes(words, at) + of_digits(words, at) + of_letters(words, at + 1)
    :word_at(at) => of_prefixes(words, at) + of_letters(words, at)
  }
}

fn of_prefixes(words: [Text], count: Size) -> List<Misreading> {
  require count < words.size
  claim every found: Misreading { result.has(found) == is_overlooked(found, words, count) }

  List.filled_by(count, at => Misreading { kind: :overlooked_prefix, at, word: [] })
}

fn of_digits(words: [Text], at: Size) -> List<Misreading> {
  claim every found: Misreading { result.has(found) == has_wrong_digits(found, words, at) }

  number = words[at].char_list()
  of_word(:swapped_digits, at, misreadings.swapped_digits(number))
    + of_word(:ignored_decimals, at, misreadings.ignored_decimals(number))
    + of_word(:skipped_digit, at, misreadings.skipped_digits(number))
    + of_word(:look_alike_digit, at, misreadings.look_alike_digits(number))
}

// A label may end at its number, and then it has no letters to swap.
fn of_letters(words: [Text], at: Size) -> List<Misreading> {
  claim every found: Misreading { result.has(found) == has_wrong_letters(found, words, at) }

  word = words.get(at) else return []
  of_word(:swapped_letters, at, misreadings.swapped_letters(word.char_list()))
}

fn of_word(kind: Kind, at: Size, spellings: [Spelling]) -> List<Misreading> {
  claim every found: Misreading {
    result.has(found) == (found.kind == kind and found.at == at and spellings.has(found.word))
  }

  spellings.map(word => Misreading { kind, at, word })
}

// Returns none if the slip makes a number too large to be a call number.
fn apply(misreading: Misreading, words: [Text]) -> Slip? {
  claim if result is some(slip) { slip.kind == misreading.kind and slip.neighbor is none }
  claim result?.filed_as == CallNumber.read(misread_words(misreading, words).join(" "))

  label = misread_words(misreading, words).join(" ")
  Slip { kind: misreading.kind, filed_as: try CallNumber.read(label) }
}

fn misread_words(misreading: Misreading, words: [Text]) -> List<Text> {
  spec at = misreading.at
  require misreading.at < words.size

  // The other words stay as they are.
  claim if misreading.word.is_empty() {
    result == words.without(at)
  } else {
    result == words.with_item_at(at, result[at]) and result[at].char_list() == misreading.word
  }

  var misread = copy words
  if misreading.word.is_empty() {
    misread.remove(misreading.at)
  } else {
    misread[misreading.at] = text_of(misreading.word)
  }

  misread
}

fn text_of(chars: [Char]) -> Text {
  claim result.chars.remaining() == chars

  var text = ""
  for char in chars { text.push_char(char) }

  text
}
