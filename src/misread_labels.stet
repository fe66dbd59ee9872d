// The slips of misreading a label: one of its words is overlooked, or is read wrongly.
import ./call_number { CallNumber }
import ./collections { Collection, Shape }
import ./library { BookId, Library }
import ./misreadings { Spelling }
import ./slips { Kind, Slip }

// A wrong spelling of the word at index `at` in a call number. It's empty if it was overlooked.
pub data Misreading { kind: Kind, at: Size, word: Spelling }

pub fn for_label(words: [Text], shape: Shape) -> List<Slip> {
  claim every slip: Slip {
    result.has(slip) == match shape {
      :prefix_alone => false
      :number_at(at) => is_misread_label(slip, words, at, true)
      :word_at(at) => is_misread_label(slip, words, at, false)
    }
  }

  all_misreadings(words, shape).filter_map(found => apply(found, words))
}

// The collection that the book `id` is taken to be in, when a slip of this kind has it read as
// `misread`. Swapped letters never change its prefixes, even if they happen to spell one.
pub fn collection_of(library: Library, id: BookId, kind: Kind, misread: CallNumber) -> Collection {
  claim if kind is :swapped_letters { result == library.collection_of(id) }

  if kind is :swapped_letters { return library.collection_of(id) }
  collections.of(library.books[id].position_as(misread), library.shelves)
}

// The slip is this label, with one word misread in the way that it names.
pub spec fn is_misread_label(slip: Slip, words: [Text], start: Int, has_number: Bool) -> Bool {
  any misreading: Misreading {
    is_one_slip(misreading, words, start, has_number) and apply(misreading, words) == slip
  }
}

// The words are `start` prefixes, and then perhaps a number. Letters are swapped in the next one,
// which needn't be the word that names the author.
spec fn is_one_slip(misreading: Misreading, words: [Text], start: Int, has_number: Bool) -> Bool {
  is_overlooked(misreading, words, start)
    or (has_number and has_wrong_digits(misreading, words, start))
    or has_wrong_letters(misreading, words, if has_number { start + 1 } else { start })
}

spec fn is_overlooked(misreading: Misreading, words: [Text], prefixes: Int) -> Bool {
  misreading.kind is :overlooked_prefix
    and misreading.at < min(prefixes, words.size)
    and misreading.word.size == 0
}

spec fn has_wrong_digits(misreading: Misreading, words: [Text], at: Int) -> Bool {
  if misreading.at != at or at >= words.size { return false }
  (right, wrong) = (words[at].chars.remaining(), misreading.word)
  match misreading.kind {
    :swapped_digits => misreadings.is_digit_swap(right, wrong)
    :ignored_decimals => misreadings.is_without_decimals(right, wrong)
    :skipped_digit => misreadings.is_digit_skip(right, wrong)
    :look_alike_digit => misreadings.is_look_alike(right, wrong)
    else => false
  }
}

spec fn has_wrong_letters(misreading: Misreading, words: [Text], at: Int) -> Bool {
  misreading.kind is :swapped_letters
    and misreading.at == at
    and at < words.size
    and misreadings.is_letter_swap(words[at].chars.remaining(), misreading.word)
}

fn all_misreadings(words: [Text], shape: Shape) -> List<Misreading> {
  claim every misreading: Misreading {
    result.has(misreading) == match shape {
      :prefix_alone => false
      :number_at(at) => is_one_slip(misreading, words, at, true)
      :word_at(at) => is_one_slip(misreading, words, at, false)
    }
  }

  match shape {
    :prefix_alone => []
    :number_at(at) => of_prefixes(words, at) + of_digits(words, at) + of_letters(words, at + 1)
    :word_at(at) => of_prefixes(words, at) + of_letters(words, at)
  }
}

fn of_prefixes(words: [Text], count: Size) -> List<Misreading> {
  require count < words.size
  claim every found: Misreading { result.has(found) == is_overlooked(found, words, count) }

  List.filled_by(count, at => Misreading { kind: :overlooked_prefix, at, word: [] })
}

fn of_digits(words: [Text], at: Size) -> List<Misreading> {
  claim every found: Misreading { result.has(found) == has_wrong_digits(found, words, at) }

  number = words[at].char_list()
  of_word(:swapped_digits, at, misreadings.swapped_digits(number))
    + of_word(:ignored_decimals, at, misreadings.ignored_decimals(number))
    + of_word(:skipped_digit, at, misreadings.skipped_digits(number))
    + of_word(:look_alike_digit, at, misreadings.look_alike_digits(number))
}

// A label may end at its number, and then it has no letters to swap.
fn of_letters(words: [Text], at: Size) -> List<Misreading> {
  claim every found: Misreading { result.has(found) == has_wrong_letters(found, words, at) }

  word = words.get(at) else return []
  of_word(:swapped_letters, at, misreadings.swapped_letters(word.char_list()))
}

fn of_word(kind: Kind, at: Size, spellings: [Spelling]) -> List<Misreading> {
  claim every found: Misreading {
    result.has(found) == (found.kind == kind and found.at == at and spellings.has(found.word))
  }

  spellings.map(word => Misreading { kind, at, word })
}

// Returns none if the slip makes a number too large to be a call number.
pub fn apply(misreading: Misreading, words: [Text]) -> Slip? {
  spec misread = CallNumber.read(misread_words(misreading, words).join(" "))
  claim (result is none) == (misread is none)
  claim if result is some(slip) {
    slip.kind == misreading.kind and slip.outcome is :read_as(call) and call == misread
  }

  label = misread_words(misreading, words).join(" ")
  Slip { kind: misreading.kind, outcome: :read_as(try CallNumber.read(label)) }
}

fn misread_words(misreading: Misreading, words: [Text]) -> List<Text> {
  spec at = misreading.at
  require misreading.at < words.size

  // The other words stay as they are.
  claim if misreading.word.is_empty() {
    result == words.without(at)
  } else {
    result == words.with_item_at(at, result[at]) and result[at].char_list() == misreading.word
  }

  var misread = copy words
  if misreading.word.is_empty() {
    misread.remove(misreading.at)
  } else {
    misread[misreading.at] = text_of(misreading.word)
  }

  misread
}

fn text_of(chars: [Char]) -> Text {
  claim result.chars.remaining() == chars

  var text = ""
  for char in chars { text.push_char(char) }

  text
}
